// Generated days on which bowls get marked, against a plain model of the rules in README.md.
import json
import ../rules/book { Kind, Line, SaleWeight, starter_id }
import ../rules/bowls { BowlId, feed_id }
import ../rules/day { Day }
import ../rules/drawn_days {
  Choice, Habits, Move, ScoopingSteps, any_edits, counting, day_after, edits_in, repeated, scooping,
}
import ../rules/plan { plan_bake }
import ../rules/sample { bakery, seeded, white_levain }
import ../rules/sample_days { sample_after }
import ../rules/weighings { written_in }
import ./audit { faults }
import ./figures { Figure }
import ./sheet { Sheet }

// Orders stay near the sample's, so that a tub is as often a little short as spare. One move in
// seven is any edit at all.
const marking = Habits {
  bowls: :all,
  moves: any_edits.moves + repeated(any_edits.moves.size, usual_moves),
}

const usual_moves: List<Move> = [
  [:mark],
  [:unmark],
  [:order(counting(0, 99))],
  [:write(:from_stores, counting(100, 129)), :add, :mark],
  [:set(:kept, counting(0, 2_550, apart: 10))],
  [:set(:to_sell, counting(0, 2_550, apart: 10))],
]

type Steps = List<Choice> where 4 <= it.size <= 16

// Each share is rounded down, and the odd grams go to those that lost most, the earlier first.
fn apportion(total: Int, parts: [Int]) -> List<Int> {
  whole = parts.sum()
  var shares = parts.map(part => total * part / whole)
  neediest = List.filled_by(parts.size, at => at).sorted_by(at => -(total * parts[at] % whole))
  odd = total - shares.sum()
  for at in neediest[..odd] { shares[at] += 1 }

  shares
}

// Each box that holds more than its share keeps what it holds, and the others share the rest.
fn shared_around(left: Int, needs: [Int], boxes: [Int]) -> List<Int> {
  var shares: List<Int> = if needs.sum() <= left { needs } else { apportion(left, needs) }
  places = List.filled_by(needs.size, at => at)
  (over, others) =
    (places.filter(at => boxes[at] > shares[at]), places.filter(at => boxes[at] <= shares[at]))
  if over.is_empty() { return shares }
  rest = max(0, left - over.sum(at => boxes[at]))
  for turn, grams in shared_around(rest, others.map(at => needs[at]), others.map(at => boxes[at])) {
    shares[others[turn]] = grams
  }

  for at in over { shares[at] = min(boxes[at], needs[at]) }

  shares
}

data Batch { id: BowlId, lines: List<Line>, weights: List<Int>, total: Int, is_short: Bool = false }

fn batch_of(id: BowlId, total: Int, lines: [Line]) -> Batch {
  Batch { id, lines, total, weights: apportion(total, lines.map(line => Int(line.percent))) }
}

// The cells that take one kind of thing, as a batch's position and a line's.
fn takers_of(batches: [Batch], kind: Kind) -> List<(Int, Int)> {
  var found = List<(Int, Int)>()
  for at, batch in batches {
    for count, line in batch.lines {
      if line.kind == kind { found.push((at, count)) }
    }
  }

  found
}

fn drawn_by(batches: [Batch], kind: Kind) -> List<Int> {
  takers_of(batches, kind).map(((at, count)) => batches[at].weights[count])
}

// The loads, levains and soakers that are still to make, in the sheet's order.
fn modeled(day: Day) -> List<Batch> {
  book = day.book
  made = book.marks.map(it => Batch {
    id: it.bowl,
    lines: it.lines,
    weights: it.weights.map(grams => Int(grams)),
    total: it.weights.sum(),
  })

  var batches = List<Batch>()
  for bread in book.breads {
    piece = (bread.baked * 100_00).ceil_div(100_00 - bread.loss)
    done = made.filter(it => it.id.formula == bread.id)
    rest = bread.ordered - done.sum(it => max(0, it.total - book.bowl_scrapings) / piece)
    if rest <= 0 { continue }
    loads = rest.ceil_div(max(1, (book.mixer - book.bowl_scrapings) / piece))
    free = List
      .filled_by(loads + done.size, at => at + 1)
      .filter(load => done.all(it => it.id.load != load))
    for at, loaves in apportion(rest, List.filled(loads, 1)) {
      batches.push(
        batch_of(
          BowlId { formula: bread.id, load: free[at] },
          loaves * piece + book.bowl_scrapings,
          bread.lines,
        )
      )
    }
  }

  for prep in book.preps.filter(prep => made.all(it => it.id.formula != prep.id)) {
    need = drawn_by(batches, :prep(prep.id)).sum()
    total = if need == 0 {
      0
    } else {
      need + (need * prep.spare).ceil_div(100_00) + book.tub_scrapings
    }

    batches.push(batch_of(BowlId { formula: prep.id }, total, prep.lines))
  }

  for tub in made {
    (kind, aside): (Kind, Int) = if tub.id == feed_id {
      (:starter, book.starter.kept + book.starter.to_sell)
    } else {
      (:prep(tub.id.formula), 0)
    }

    left = max(0, tub.total - book.tub_scrapings - drawn_by(made, kind).sum() - aside)
    (needs, takers) = (drawn_by(batches, kind), takers_of(batches, kind))
    boxes = takers.map(
      ((at, count)) => Int(
        written_in(day.weighings, batches[at].id, batches[at].lines[count].id) else 0
      )
    )
    shares = shared_around(left, needs, boxes)
    for turn, (at, count) in takers {
      batches[at].weights[count] = shares[turn]
      if shares[turn] < needs[turn] { batches[at].is_short = true }
    }
  }

  for edit batch in batches {
    if not batch.is_short { continue }
    stores = List
      .filled_by(batch.lines.size, at => at)
      .filter(at => batch.lines[at].kind is :flour | :water | :other)
    for at in stores { batch.weights[at] = 0 }

    shares =
      apportion(batch.total - batch.weights.sum(), stores.map(at => Int(batch.lines[at].percent)))
    for turn, at in stores { batch.weights[at] = shares[turn] }
  }

  batches
}

test "the bowls that are still to make are planned as the model has them" (steps: Steps) {
  set_time_limit(120s)
  expect_as_modeled(day_after(steps, marking))
}

test "a made tub is shared as the model has it, whatever is written in the boxes" (
  steps: ScoopingSteps,
  tub: u8,
) {
  set_time_limit(120s)
  first = [feed_id, BowlId { formula: white_levain }, BowlId { formula: seeded }][tub % 3]
  expect_as_modeled(day_after(steps, scooping, start: sample_after([:mark(first)])))
}

fn expect_as_modeled(day: Day) {
  sheet = Sheet(day.book, day.weighings)
  unmade = sheet.bake.bowls.filter(bowl => not day.book.is_marked(bowl.id))
  expect Map.of(unmade, bowl => (bowl.id, bowl.rows.map(row => row.planned)))
    == Map.of(modeled(day), batch => (batch.id, batch.weights))
  expect faults(sheet.ledger) == [] and Day.read(json.encode(day)) == day

  // Each made tub is short by just what its bowls are.
  for tub in day.book.made_tubs() {
    kind: Kind = if tub.bowl.formula == starter_id { :starter } else { :prep(tub.bowl.formula) }
    short = unmade.sum(
      bowl => bowl.rows.filter(row => row.line.kind == kind).sum(row => row.short_in_plan())
    )
    expect (sheet.ledger.entries.get(:tub_short(kind))?.amount.number else 0) == short
  }
}

// What a bowl holds in the end, and its flour, water and hydration.
fn contents_of(sheet: Sheet, id: BowlId) -> (List<(Line, Int)>, List<Int?>) {
  bowl = sheet.bake.bowl(id) else panic("a made bowl has left the sheet")
  figures: List<Figure> = [
    :held(:bowl(id), :flour),
    :held(:bowl(id), :water),
    :poured_hydration(:bowl(id)),
    :true_hydration(:bowl(id)),
  ]
  (
    bowl.rows.map(row => (row.line, row.target)),
    figures.map(it => sheet.ledger.entries.get(it)?.amount.number),
  )
}

test "marking a bowl changes nothing in it, and nor does anything after that" (steps: Steps) {
  set_time_limit(120s)
  var day = Day { book: bakery() }, before = Sheet(bakery(), [])
  for change in edits_in(steps, marking) {
    marks = copy day.book.marks
    day.apply(change)
    after = Sheet(day.book, day.weighings)
    expect change is :unmark(_) or marks.all(mark => day.book.marks.has(mark))
    for mark in day.book.marks {
      bowl = after.bake.bowl(mark.bowl) else panic("a made bowl has left the sheet")
      expect not bowl.has_additions() and not bowl.has_writing()
      for row in bowl.rows.filter(it => it.planned > 0) {
        if row.line.kind is :prep(formula) { expect day.book.is_marked(BowlId { formula }) }
        if row.line.kind == :starter { expect day.book.is_marked(feed_id) }
      }

      expect contents_of(after, mark.bowl) == contents_of(before, mark.bowl)
    }

    before = after
  }
}

test "the shop gets what it can of its order, and never what's kept back or given to a levain" (
  steps: Steps,
  tens: u8,
) {
  set_time_limit(120s)
  day = day_after(steps, marking).after([:set(:to_sell, Int(tens) * 10)])
  Sheet { bake, ledger } = Sheet(day.book, day.weighings)
  (kept, ordered) = (day.book.starter.kept, day.book.starter.to_sell)
  var in_tub = max(0, bake.feed.target_total() - day.book.tub_scrapings)
  var to_come = 0
  var is_over = false
  for bowl in bake.bowls {
    for row in bowl.rows.filter(it => it.line.kind == :starter) {
      gone = if day.book.is_marked(bowl.id) { row.planned } else { row.written else 0 }
      in_tub -= gone
      to_come += row.target - gone
      if gone > row.planned { is_over = true }
    }
  }

  // She sets aside what's kept back, and then pots up a gram at a time.
  var potted = 0
  while potted < ordered and in_tub - potted > kept { potted += 1 }

  expect ledger.entries.get(:to_pot)?.amount.number == if ordered > 0 { potted } else { none }
  expect ledger.entries.get(:shop_short)?.amount.number
    == if potted < ordered { ordered - potted } else { none }
  expect to_come <= max(0, in_tub - kept - ordered)
    or (is_over and not day.book.is_marked(feed_id) and ledger.number(:spare(:starter)) < 0)

  tomorrow = day.after([:new_day]).book.starter
  expect tomorrow.to_sell == ordered
  if potted > 0 and kept > 0 { expect tomorrow.in_jar == kept }
}

test "until the feed is made, a sale moves no planned weight but the feed's" (
  steps: Steps,
  grams: SaleWeight,
) {
  set_time_limit(120s)
  day = day_after(steps, marking)
  unmade = day.without_marks()
  before = plan_bake(unmade.after([:set(:to_sell, 0)]).book, day.weighings)
  after = plan_bake(unmade.after([:set(:to_sell, grams)]).book, day.weighings)
  expect after.bowls == before.bowls and after.feed.total == before.feed.total + grams
}
