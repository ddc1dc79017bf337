import ../rules/book { Id }
import ../rules/bowls { BowlId, feed_id }
import ../rules/marks { Mark }
import ../rules/plan { plan_bake }
import ../rules/sample { baguette, bakery, country, white_levain }
import ../rules/sample_days { line_in }
import ./audit { faults }
import ./sheet { Sheet }

// The sample bakery, with one load made as planned, and the levain and the feed behind it.
fn bakery_with(load: BowlId) -> Book {
  plan = plan_bake(bakery(), [])
  made = [load, BowlId { formula: white_levain }, feed_id]
  Book { ..bakery(), marks: made.map(id => Mark(plan.bowl(id) else panic("it's in the sample"))) }
}

// Each load's number, and its loaves.
fn loads_of(sheet: Sheet, bread: Id) -> List<(Int, Int)> {
  sheet.bake.bowls_of(bread).map(load => (load.id.load, sheet.ledger.number(:loaves(load.id))))
}

test "a made load keeps its number, and the rest of the order takes the lowest free ones" {
  var book = bakery_with(BowlId { formula: country, load: 2 })
  book.breads[0].ordered = 70
  sheet = Sheet(book, [])
  expect sheet.bake.bowls_of(country).map(load => load.rows[3].planned) == [2_114, 2_449, 2_028]
  expect loads_of(sheet, country) == [(1, 24), (2, 23), (3, 23)]
  expect sheet.ledger.number(:loads(country)) == 3 and not sheet.ledger.has(:loaves_over(country))
  expect faults(sheet.ledger) == []
}

test "made loads that exceed the order are all that's left of it" {
  var book = bakery_with(BowlId { formula: country, load: 2 })
  book.breads[0].ordered = 20
  sheet = Sheet(book, [])
  expect loads_of(sheet, country) == [(2, 23)] and sheet.ledger.number(:loaves_over(country)) == 3
  expect sheet.ledger.number(:left(:prep(white_levain))) == 2_918
  expect sheet.ledger.name_of(BowlId { formula: country, load: 2 }) == "Country loaf, load 2"
  expect faults(sheet.ledger) == []
}

test "a made load counts for whole loaves at today's settings, which may be none" {
  var book = bakery_with(BowlId { formula: country })
  book.breads[0].baked = 800
  expect loads_of(Sheet(book, []), country) == [(1, 26), (2, 21)]
  book.bowl_scrapings = 1_000
  book.marks[0].weights = [500, 50, 300, 100, 10]
  sheet = Sheet(book, [])
  expect loads_of(sheet, country) == [(1, 0), (2, 24), (3, 23)] and faults(sheet.ledger) == []
}

test "a book isn't sound if a mark is there twice, or has no place on the sheet" {
  var book = bakery_with(BowlId { formula: baguette })
  expect book.is_sound()
  match each(0..7) {
    0 => book.marks.push(copy book.marks[0])
    1 => book.marks[0].bowl.formula = 77
    2 => book.marks[0].lines[2].kind = :prep(77)
    3 => book.marks[0].lines[1].id = line_in(baguette, "White flour")
    4 => book.marks[1].bowl.load = 2
    5 => book.marks[1].lines[0].kind = :jar
    else => book.marks[2].lines[0].kind = :flour
  }

  expect not book.is_sound()
}
