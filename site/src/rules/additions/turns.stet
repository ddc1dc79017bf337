// The queue for what's spare, in which each overpour takes a turn for whatever more it calls for.
import ../book { Kind, Line }
import ../bowls { Bowl, Row, no_row_draws_any }
import ../promises/queueing { are_served_in_turn, calls_for_more, has_needed_more }
import ../promises/rescues { asks_for_its_formula }
import ../promises/supplies { is_served, spare_of }
import ../weighings { Weighing, written_in }
import ./rations { differ_only_in_targets, differs_only_in_targets }
import ./rescue { furthest_leads_the_rescue, furthest_over, is_furthest, rescue, worst_overpour }

part proofs/turns

// Where a row is, in a list of bowls.
pub data Spot { bowl: Int, row: Int }

// Part of what a row still needs, which it has needed ever since the weighing at `since`. That's
// the `grams` from matching `former_lead` to matching `lead`, each as its box stood at the time.
pub data Turn { since: Int, spot: Spot, kind: Kind, grams: Int, former_lead: Row?, lead: Row? }
  where grams > 0

// The weighings are all held against today's plan, as if the book had never been changed.
pub fn queue_up(bowls: [Bowl], weighings: [Weighing]) -> List<Turn> {
  proved require every bowl in bowls { is_rescued_by(bowl, weighings) }
  claim is_queue_of(bowls, result) and is_in_order_of_need(bowls, result, weighings)

  var turns = List<Turn>()
  for at, bowl in bowls {
    invariant every turn in turns {
      0 <= turn.spot.bowl < at and is_turn_of(bowls[turn.spot.bowl], turn)
    }

    invariant every done in 0..at { has_its_turns(bowls[done], done, turns, weighings) }

    more = turns_of_bowl(bowl, at, weighings)
    proof joining_keeps_each_rows_turns(turns, more)
    turns.append(more)
  }

  turns.sort_by(turn => turn.since)
  turns
}

fn turns_of_bowl(bowl: Bowl, position: Int, weighings: [Weighing]) -> List<Turn> {
  proved require is_rescued_by(bowl, weighings)
  claim every turn in result { turn.spot.bowl == position and is_turn_of(bowl, turn) }
  claim has_its_turns(bowl, position, result, weighings)

  var turns = List<Turn>()
  for at in 0..bowl.rows.size {
    invariant every turn in turns {
      turn.spot.bowl == position and turn.spot.row < at and is_turn_of(bowl, turn)
    }

    invariant every done in 0..at {
      follows_need(bowl, Spot { bowl: position, row: done }, turns, weighings)
    }

    more = turns_of_row(bowl, Spot { bowl: position, row: at }, weighings)
    proof joining_keeps_each_rows_turns(turns, more)
    turns.append(more)
  }

  turns
}

// Goes back from what the row needs now, so a need that was given up along the way holds no turn.
fn turns_of_row(bowl: Bowl, spot: Spot, weighings: [Weighing]) -> List<Turn> {
  proved require is_rescued_by(bowl, weighings) and 0 <= spot.row < bowl.rows.size
  claim every turn in result { turn.spot == spot and is_turn_of(bowl, turn) }
  claim follows_need(bowl, spot, result, weighings)

  row = bowl.rows[spot.row]
  proof wants_what_is_called_for(bowl, row, weighings)
  if not row.needs_ration() { return [] }
  var turns = List<Turn>(), lead = lead_after(bowl, weighings)
  prove calls_for_more(bowl, row.line, row.wanted - 1, weighings)
    and not calls_for_more(bowl, row.line, row.wanted, weighings)
  for since, weighing in reverse weighings {
    // The row has needed to match `lead` ever since, and its turns so far make up the rest.
    invariant is_from(bowl, lead) and row.to_match(lead) + asked_by(turns, spot) == row.wanted
    invariant every count in 0..=since { asked_before(turns, spot, count) == 0 }
    invariant every count in since..=weighings.size {
      has_needed(bowl, row, row.to_match(lead) + asked_before(turns, spot, count), weighings, count)
    }

    prove has_needed(bowl, row, row.to_match(lead), weighings, since + 1)
    if weighing.bowl != bowl.id {
      proof other_bowls_change_no_need(bowl, row, row.to_match(lead), weighings, since)
      continue
    }

    former_lead = lead_after(bowl, weighings[..since])
    prove has_needed(
      bowl,
      row,
      min(row.to_match(lead), row.to_match(former_lead)),
      weighings,
      since,
    )
    grams = row.to_match(lead) - row.to_match(former_lead)
    if grams > 0 {
      turns.push(Turn { since, spot, kind: row.line.kind, grams, former_lead, lead })
      lead = former_lead
    }
  }

  // It needed nothing before the first weighing, so every gram has its turn.
  prove not calls_for_more(bowl, row.line, row.spoken_for(), weighings[..0])
  prove not has_needed_more(bowl, row.line, row.spoken_for(), weighings, 0)
  prove row.to_match(lead) == row.spoken_for()
  turns
}

fn lead_after(bowl: Bowl, weighings: [Weighing]) -> Row? {
  claim is_from(bowl, result)
  claim every line: Line, grams: Int {
    calls_for_more(bowl, line, grams, weighings)
      == (result is some(lead) and (lead.written else 0) * line.percent / lead.line.percent > grams)
  }

  rescued = rescue(bowl, weighings)
  worst = try worst_overpour(rescued, weighings)
  prove every line: Line, grams: Int {
    calls_for_more(rescued, line, grams, weighings)
      == ((worst.written else 0) * line.percent / worst.line.percent > grams)
  } by {
    lead_calls_for_most(rescued, weighings, worst, line, grams)
  }

  worst
}

pub spec fn is_rescued_by(bowl: Bowl, weighings: [Weighing]) -> Bool {
  asks_for_its_formula(bowl.rows)
    and every row in bowl.rows { row.written == written_in(weighings, bowl.id, row.line.id) }
}

// Each turn is for one of the rows, and a row's turns come to all that its rescue wants.
pub spec fn is_queue_of(bowls: [Bowl], queue: [Turn]) -> Bool {
  opaque
  (every turn in queue {
    0 <= turn.spot.bowl < bowls.size and is_turn_of(bowls[turn.spot.bowl], turn)
  })
    and every at, bowl in bowls {
      every count, row in bowl.rows {
        not row.line.kind.is_from_tub()
          or asked_by(queue, Spot { bowl: at, row: count }) == row.wanted - row.spoken_for()
      }
    }
}

pub spec fn is_turn_of(bowl: Bowl, turn: Turn) -> Bool {
  row = bowl.rows.get(turn.spot.row) else return false
  turn.kind == row.line.kind
    and row.needs_ration()
    and turn.grams == row.to_match(turn.lead) - row.to_match(turn.former_lead)
    and is_from(bowl, turn.lead)
    and is_from(bowl, turn.former_lead)
}

pub spec fn is_from(bowl: Bowl, overpour: Row?) -> Bool {
  lead = overpour else return true
  any row in bowl.rows { row.line == lead.line }
}

pub spec fn is_in_order_of_need(bowls: [Bowl], queue: [Turn], weighings: [Weighing]) -> Bool {
  opaque
  is_oldest_first(queue) and every at, bowl in bowls { has_its_turns(bowl, at, queue, weighings) }
}

spec fn is_oldest_first(queue: [Turn]) -> Bool {
  every later in 0..queue.size {
    every earlier in 0..later { queue[earlier].since <= queue[later].since }
  }
}

spec fn has_its_turns(bowl: Bowl, position: Int, queue: [Turn], weighings: [Weighing]) -> Bool {
  every at in 0..bowl.rows.size {
    follows_need(bowl, Spot { bowl: position, row: at }, queue, weighings)
  }
}

// A row's turns from before any weighing come to just what it has needed ever since.
spec fn follows_need(bowl: Bowl, spot: Spot, queue: [Turn], weighings: [Weighing]) -> Bool {
  row = bowl.rows.get(spot.row) else return false
  if not row.line.kind.is_from_tub() { return true }
  asked_by(queue, spot) == row.wanted - row.spoken_for() and every count in 0..=weighings.size {
    has_needed(bowl, row, row.spoken_for() + asked_before(queue, spot, count), weighings, count)
  }
}

// Whether `least` is the least that the row has had to come to, since the first `count` weighings.
spec fn has_needed(bowl: Bowl, row: Row, least: Int, weighings: [Weighing], count: Int) -> Bool {
  opaque
  every grams: Int {
    grams < row.spoken_for()
      or has_needed_more(bowl, row.line, grams, weighings, count) == (grams < least)
  }
}

spec fn asked_before(queue: [Turn], spot: Spot, count: Int) -> Int {
  claim result >= 0

  queue.sum(turn => if turn.spot == spot and turn.since < count { turn.grams } else { 0 })
}

pub spec fn asked_by(queue: [Turn], spot: Spot) -> Int {
  claim result >= 0

  queue.sum(turn => if turn.spot == spot { turn.grams } else { 0 })
}

pub spec fn asked_of(queue: [Turn], kind: Kind) -> Int {
  claim result >= 0

  queue.sum(turn => if turn.kind == kind { turn.grams } else { 0 })
}

// What a row gets in all, when each turn gets what it asks for or else all that's left of `spare`.
pub spec fn given_to(queue: [Turn], spot: Spot, kind: Kind, spare: Int) -> Int {
  claim 0 <= result <= asked_by(queue, spot)

  last = queue.last() else return 0
  earlier = queue[..queue.size - 1]
  given = min(last.grams, max(0, spare - asked_of(earlier, kind)))
  given_to(earlier, spot, kind, spare)
    + if last.spot == spot and last.kind == kind { given } else { 0 }
}
