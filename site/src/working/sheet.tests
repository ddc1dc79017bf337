import json
import ../rules/book { Grams, Id, Kind, starter_id }
import ../rules/bowls { BowlId }
import ../rules/day { Day }
import ../rules/sample { baguette, bakery, country, white_levain }
import ./any_day { Choice, day_after }
import ./audit { faults }

test "every figure of the plan is what its steps come to" {
  var book = bakery()
  book.breads[3].ordered = each(0, 1, 16, 999)
  book.starter.in_jar = each(1, 250)
  expect faults(Sheet(book, []).ledger) == []
}

test "the day's totals" {
  ledger = Sheet(bakery(), []).ledger
  expect ledger.number(:all_loaves) == 47 + 80 + 24 + 16 + 20
  expect ledger.number(:all_dough) == 133_961 and ledger.number(:all_loads) == 6
  expect ledger.number(:all_levain) == 12_522 + 5_104
  expect ledger.number(:all_soaker) == 3_604 + 3_315
}

fn poured(formula: Id, line: Id, grams: Grams) -> Weighing {
  Weighing { bowl: BowlId { formula }, line, grams }
}

test "a rescue's figures, for 10,000 g of water where 9,195 g was planned" {
  ledger = Sheet(bakery(), [poured(country, 22, 10_000)]).ledger
  load = BowlId { formula: country }
  expect ledger.number(:made(load)) == 11_805 + 2_083 + 10_000 + 2_777 + 305
  expect ledger.number(:surplus(load)) == 26_970 - 24_802
  expect ledger.number(:spare_loaves(load)) == 2
  expect ledger.number(:left(:prep(white_levain))) == 364 - 223
}

test "every figure is what its steps come to, with a rescue at each stage" (
  water: Grams,
  levain: Grams,
  flour: Grams,
  feed: Grams,
) {
  weighings = [
    poured(baguette, 31, water), poured(country, 23, levain), poured(country, 24, 300),
    poured(white_levain, 70, flour), poured(starter_id, 11, feed),
  ]
  expect faults(Sheet(bakery(), weighings).ledger) == []
}

test "after any edits, the day can be saved and every figure is what its steps come to" (
  choices: List<Choice>,
) {
  set_time_limit(120s)
  today = day_after(choices)
  expect Day.read(json.encode(today)) == today
  expect faults(Sheet(today.book, today.weighings).ledger) == []
}

test "after any edits, no rescue overdraws a tub, or goes short while it has some" (
  choices: List<Choice>,
) {
  set_time_limit(120s)
  today = day_after(choices)
  sheet = Sheet(today.book, today.weighings)
  rows = sheet.bake.feed.rows + sheet.bake.bowls.flat_map(bowl => bowl.rows)
  for kind in today.book.preps.map(prep => Kind.prep(prep.id)) + [Kind.starter, :jar] {
    left = sheet.ledger.number(:left(kind))
    takers = rows.filter(row => row.line.kind == kind)
    if left > 0 { expect takers.all(row => row.shortfall() == 0) }
    if left < 0 {
      expect takers.all(row => row.extra() == 0) and takers.any(row => row.is_overpoured())
    }
  }
}

test "the stores take no notice of capitals" {
  var book = bakery()
  book.breads[1].lines[3].name = "SALT"
  expect Sheet(book, []).ledger.number(:stores("salt")) == 1_492
}
