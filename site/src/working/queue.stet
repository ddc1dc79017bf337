// Explains the queue at one tub: what each turn gets, and what a bowl's turns come to.
import ../rules/additions/turns { Spot, Turn, asked_of, given_to, is_from, is_queue_of, is_turn_of }
import ../rules/amounts { Amount }
import ../rules/book { Kind }
import ../rules/bowls { Bowl, Row, rows_drawn }
import ../rules/fields { cell_of }
import ../rules/promises/queueing { are_given_their_turns }
import ./entered { shows_extras, shows_weights, shows_writing }
import ./figures { Figure }
import ./ledger { Ledger, Step, at_most, constant, minus, not_below_zero, over, plus, times }
import ./row_figures { spoken_for }
import ./sums { later_entries_change_no_sum, value_in }

pub fn enter_queue(edit ledger: Ledger, bowls: [Bowl], queue: [Turn], kind: Kind) {
  spec spare = (old ledger).shown(:spare(kind)) else 0
  proved require ledger.shown(:spare(kind)) is not none and is_queue_of(bowls, queue)
  proved require every bowl in bowls { shows_weights(ledger, bowl) and shows_writing(ledger, bowl) }
  claim ledger.keeps(old ledger) and shows_turns(ledger, bowls, queue, kind, spare, queue.size)

  var left: List<Step> = [plus(:spare(kind))]
  for at, turn in queue {
    invariant ledger.keeps(old ledger) and shows_turns(ledger, bowls, queue, kind, spare, at)
    invariant ledger.comes_to(left, spare - min(asked_of(queue[..at], kind), max(spare, 0)))

    if turn.kind != kind { continue }
    bowl = bowls[turn.spot.bowl]
    spec before = ledger
    enter_turn(edit ledger, bowl, turn, left)
    proof later_entries_change_no_sum(ledger.entries, before.entries, left)
    left.push(minus(ration_of(bowl, turn)))
  }
}

// The first `count` turns have been entered.
spec fn shows_turns(
  ledger: Ledger,
  bowls: [Bowl],
  queue: [Turn],
  kind: Kind,
  spare: Int,
  count: Int,
) -> Bool {
  every at, turn in queue {
    if at < count and turn.kind == kind {
      0 <= turn.spot.bowl < bowls.size
        and 0 <= turn.spot.row < bowls[turn.spot.bowl].rows.size
        and ledger.shown(ration_of(bowls[turn.spot.bowl], turn))
          == min(turn.grams, max(0, spare - asked_of(queue[..at], kind)))
    }
  }
}

fn ration_of(bowl: Bowl, turn: Turn) -> Figure {
  :ration(cell_of(bowl, bowl.rows[turn.spot.row]), turn.since)
}

// `left` has a line for what's spare, and one for each turn before this.
fn enter_turn(edit ledger: Ledger, bowl: Bowl, turn: Turn, left: [Step]) {
  spec spare = value_in((old ledger).entries, left).top
  proved require ledger.comes_to(left, spare) and is_turn_of(bowl, turn)
  proved require shows_weights(ledger, bowl) and shows_writing(ledger, bowl)
  claim ledger.keeps(old ledger)
  claim ledger.shown(ration_of(bowl, turn)) == min(turn.grams, max(0, spare))

  row = bowl.rows[turn.spot.row]
  (cell, name, when) = (cell_of(bowl, row), row.line.name, "turn {left.size}")
  available = Figure.available(cell, turn.since)
  ledger.turn_to_bowl(bowl.id)
  ledger.work(available, "{name} to be had at {when}", left + [not_below_zero()])

  (before, after) = (Figure.wanted_before(cell, turn.since), Figure.wanted_after(cell, turn.since))
  from = enter_match(edit ledger, before, "before {when}", bowl, row, turn.former_lead)
  to = enter_match(edit ledger, after, "at {when}", bowl, row, turn.lead)
  steps = [plus(to), minus(from), at_most(available)]
  prove ledger.comes_to(steps, min(turn.grams, max(0, spare)))
  ledger.work(ration_of(bowl, turn), "{name} given at {when}", steps)
}

// Returns a figure for what the row had to come to, when that was the worst overpour. If the sheet
// has none yet, it's entered as `figure`.
fn enter_match(
  edit ledger: Ledger,
  figure: Figure,
  when: Str,
  bowl: Bowl,
  row: Row,
  overpour: Row?,
) -> Figure {
  proved require shows_weights(ledger, bowl) and shows_writing(ledger, bowl)
  proved require bowl.rows.has(row)
    and row.needs_ration()
    and is_from(bowl, overpour)
    and figure.unit() == :grams
  claim ledger.keeps(old ledger) and ledger.shown(result) == row.to_match(overpour)
  claim result.unit() == :grams

  (cell, grams) = (cell_of(bowl, row), row.to_match(overpour))
  lead = overpour else return spoken_for(cell, row)
  if grams == row.spoken_for() { return spoken_for(cell, row) }
  if grams == row.wanted { return :wanted(cell) }
  steps = [
    as_written(bowl, lead),
    times(:typed(:percent(row.line.id))),
    over(:typed(:percent(lead.line.id))),
  ]
  ledger.record(figure, "{row.line.name} to match {when}", grams, steps, :down)
  figure
}

// A weight that has since been written over has no box to point to.
fn as_written(bowl: Bowl, lead: Row) -> Step {
  if bowl.rows.any(row => row.line.id == lead.line.id and row.written == lead.written) {
    return plus(:typed(:written(cell_of(bowl, lead))))
  }

  poured = Amount { number: lead.in_bowl(), unit: :grams }
  constant(:plus, "{lead.line.name}, as you had written it", poured)
}

// Enters what the bowl at `position` gets from all its turns, and takes that off what's `left`.
pub fn enter_extras(
  edit ledger: Ledger,
  bowls: [Bowl],
  position: Int,
  queue: [Turn],
  kind: Kind,
  edit left: List<Step>,
) {
  spec spare = (old ledger).shown(:spare(kind)) else 0
  spec unspent = value_in((old ledger).entries, old left).top
  proved require ledger.shown(:spare(kind)) is not none
  proved require 0 <= position < bowls.size and ledger.comes_to(left, unspent)
  proved require shows_turns(ledger, bowls, queue, kind, spare, queue.size)
  proved require are_given_their_turns(bowls, queue, kind, spare)
  claim ledger.keeps(old ledger) and shows_extras(ledger, bowls[position], kind)
  claim ledger.comes_to(left, unspent - rows_drawn(bowls[position].rows, kind, :extra))

  bowl = bowls[position]
  for at, row in bowl.rows {
    invariant ledger.comes_to(left, unspent - rows_drawn(bowl.rows[..at], kind, :extra))

    if row.line.kind != kind or row.wanted == row.spoken_for() { continue }
    spec before = ledger
    extra = Figure.extra(cell_of(bowl, row))
    ledger.turn_to_bowl(bowl.id)
    steps = rations_of(ledger, bowls, Spot { bowl: position, row: at }, queue, kind)
    ledger.record(extra, "{row.line.name} for the rescue", row.extra(), steps)
    proof later_entries_change_no_sum(ledger.entries, before.entries, left)
    left.push(minus(extra))
  }
}

// Adds up one row's turns. Only the claims read `ledger`.
fn rations_of(ledger: Ledger, bowls: [Bowl], spot: Spot, queue: [Turn], kind: Kind) -> List<Step> {
  spec spare = ledger.shown(:spare(kind)) else 0
  proved require shows_turns(ledger, bowls, queue, kind, spare, queue.size)
  claim ledger.comes_to(result, given_to(queue, spot, kind, spare))

  var steps = List<Step>()
  for at, turn in queue {
    invariant ledger.comes_to(steps, given_to(queue[..at], spot, kind, spare))

    if turn.spot == spot and turn.kind == kind {
      steps.push(plus(ration_of(bowls[spot.bowl], turn)))
    }
  }

  steps
}
