import ./book { Grams, Id, starter_id }
import ./sample { baguette, bakery, country, rye_sour, white_levain }

fn poured(formula: Id, line: Id, grams: Grams) -> Weighing {
  Weighing { bowl: BowlId { formula }, line, grams }
}

// What a row is told to add, and what it goes short.
fn outcome(bake: Bake, formula: Id, line: Id) -> (Int, Int) {
  row = bake.bowls_of(formula)[0].rows.first_where(it => it.line.id == line) else panic("no row")
  (row.to_add(), row.short_in_additions())
}

test "the spare levain covers a small overpour" {
  // 10,000 g of water at 72% takes 2,777 g of levain at 20%, where 2,554 g was planned.
  expect outcome(work_out(bakery(), [poured(country, 22, 10_000)]), country, 23) == (223, 0)
}

test "two rescues share the 364 g that's spare in the order that they were written" {
  (first, second) = (poured(country, 22, 10_000), poured(baguette, 31, 10_560))
  bake = work_out(bakery(), [first, second])
  expect outcome(bake, country, 23) == (223, 0) and outcome(bake, baguette, 32) == (141, 213)
  swapped = work_out(bakery(), [poured(country, 20, 10_856), second, first])
  expect outcome(swapped, baguette, 32) == (354, 0) and outcome(swapped, country, 23) == (10, 213)
}

test "levain that another bowl has yet to weigh isn't spare" {
  bake = work_out(bakery(), [poured(baguette, 32, 100), poured(country, 22, 14_400)])
  expect outcome(bake, country, 23) == (364, 4_000 - 2_554 - 364)
  expect outcome(bake, baguette, 32) == (3_546, 0)
}

test "a levain's rescue stops at the starter that's kept back" {
  // It wants 262 g more starter. The feed has 42 g spare, beside the 250 g that's kept.
  expect outcome(work_out(bakery(), [poured(white_levain, 70, 7_000)]), white_levain, 72)
    == (42, 220)
}

test "a levain that grew in a rescue stretches further" {
  bake = work_out(bakery(), [poured(country, 22, 14_400), poured(white_levain, 70, 7_000)])
  expect outcome(bake, country, 23) == (4_000 - 2_554, 0)
}

test "starter that was overpoured leaves none for a rescue" {
  bake = work_out(bakery(), [poured(white_levain, 70, 7_000), poured(rye_sour, 82, 400)])
  expect outcome(bake, white_levain, 72) == (0, 262)
}

test "the feed's rescue takes no more than the jar holds" {
  expect outcome(work_out(bakery(), [poured(starter_id, 11, 1_500)]), starter_id, 10) == (93, 50)
}
