import ../rules/book { Book, Id }
import ../rules/plan { plan_bake }
import ../rules/sample { baguette, bakery, country, rye_sour, seed_soaker, seeded, white_levain }
import ../rules/sample_days { poured }
import ./audit { faults }
import ./sheet { Sheet }

// The feed is made too.
fn with_made(book: Book, formulas: [Id]) -> Book {
  plan = plan_bake(book, [])
  Book { ..book, marks: [Mark(plan.feed)] + formulas.map(id => Mark(plan.bowls_of(id)[0])) }
}

fn weights(sheet: Sheet, formula: Id) -> List<List<Int>> {
  sheet.bake.bowls_of(formula).map(bowl => bowl.rows.map(row => row.planned))
}

test "doughs share a made levain by their needs, and the stores make up their weight" {
  var book = with_made(bakery(), [white_levain])
  book.breads[1].ordered = 90
  sheet = Sheet(book, [])
  expect weights(sheet, baguette)
    == [[8_272, 5_460, 2_045, 182, 41], [8_272, 5_460, 2_045, 182, 41]]
  expect weights(sheet, country)[0] == [10_868, 1_918, 9_205, 2_530, 281]
  expect sheet.ledger.number(:tub_short(:prep(white_levain))) == 120 and faults(sheet.ledger) == []
}

test "a dough can go short of two tubs at once" {
  var book = with_made(bakery(), [white_levain, seed_soaker])
  book.breads[2].ordered = 30
  sheet = Sheet(book, [])
  expect weights(sheet, seeded) == [[7_557, 5_038, 8_060, 2_399, 3_564, 302]]
  expect faults(sheet.ledger) == []
}

test "what a short dough takes from another tub doesn't grow" {
  var book = with_made(bakery(), [seed_soaker])
  book.breads[2].ordered = 30
  expect weights(Sheet(book, []), seeded)[0][3..5] == [2_399 + 22, 3_564]
}

test "of two equal needs, the earlier on the sheet gets the odd gram" {
  var book = bakery()
  for edit bread in book.breads { bread.ordered = 0 }

  book.breads[1].ordered = 80
  book = with_made(book, [white_levain])
  book.breads[1].ordered = 90
  book.tub_scrapings = 41

  // The tub holds 3,646 + 110 + 40 g.
  expect weights(Sheet(book, []), baguette).map(load => load[2]) == [1_878, 1_877]
}

test "if made bowls took more than the feed can give, the other levains get none" {
  var book = with_made(bakery(), [white_levain])
  book.starter.kept = 600
  sheet = Sheet(book, [])
  expect weights(sheet, rye_sour) == [[2_686, 2_418, 0]] and faults(sheet.ledger) == []
  expect sheet.ledger.number(:remainder(:starter)) == 1_725 - 40 - 600 - 1_138
  expect sheet.ledger.number(:tub_short(:starter)) == 255
}

test "a rescue gets nothing from a tub that's short" {
  var book = with_made(bakery(), [white_levain])
  book.breads[1].ordered = 90
  sheet = Sheet(book, [poured(baguette, "Water", 6_600)])
  levain = sheet.bake.bowls_of(baguette)[0].rows[2]
  expect (levain.to_add(), levain.short_in_additions()) == (0, 2_500 - 2_045)
    and faults(sheet.ledger) == []
}

test "a book isn't sound if something is made while a dough has no flour" {
  var book = bakery()
  book.breads[1].lines = book.breads[1].lines.filter(it => it.name == "White levain")
  expect book.is_sound() and not with_made(book, []).is_sound()
}
