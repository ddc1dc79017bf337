import ./book { Id, starter_id }
import ./sample { baguette, bakery, country, rye_sour, white_levain }
import ./sample_days { poured }

// What a row is told to add, and what it goes short.
fn outcome(bake: Bake, formula: Id, ingredient: Str) -> (Int, Int) {
  row = bake.bowls_of(formula)[0].rows.first_where(it => it.line.name == ingredient)
    else panic("no row")
  (row.to_add(), row.short_in_additions())
}

test "the spare levain covers a small overpour" {
  // 10,000 g of water at 72% takes 2,777 g of levain at 20%, where 2,554 g was planned.
  expect outcome(work_out(bakery(), [poured(country, "Water", 10_000)]), country, "White levain")
    == (223, 0)
}

test "two rescues share the 364 g that's spare in the order that they were written" {
  (first, second) = (poured(country, "Water", 10_000), poured(baguette, "Water", 10_560))
  bake = work_out(bakery(), [first, second])
  expect outcome(bake, country, "White levain") == (223, 0)
    and outcome(bake, baguette, "White levain") == (141, 213)
  swapped = work_out(bakery(), [poured(country, "White flour", 10_856), second, first])
  expect outcome(swapped, baguette, "White levain") == (354, 0)
    and outcome(swapped, country, "White levain") == (10, 213)
}

test "levain that another bowl has yet to weigh isn't spare" {
  bake =
    work_out(bakery(), [poured(baguette, "White levain", 100), poured(country, "Water", 14_400)])
  expect outcome(bake, country, "White levain") == (364, 4_000 - 2_554 - 364)
  expect outcome(bake, baguette, "White levain") == (3_546, 0)
}

test "a levain's rescue stops at the starter that's kept back" {
  // It wants 262 g more starter. The feed has 42 g spare, beside the 250 g that's kept.
  expect outcome(
    work_out(bakery(), [poured(white_levain, "White flour", 7_000)]),
    white_levain,
    "Starter",
  ) == (42, 220)
}

test "a levain that grew in a rescue stretches further" {
  bake = work_out(bakery(), [
    poured(country, "Water", 14_400),
    poured(white_levain, "White flour", 7_000),
  ])
  expect outcome(bake, country, "White levain") == (4_000 - 2_554, 0)
}

test "starter that was overpoured leaves none for a rescue" {
  bake = work_out(bakery(), [
    poured(white_levain, "White flour", 7_000),
    poured(rye_sour, "Starter", 400),
  ])
  expect outcome(bake, white_levain, "Starter") == (0, 262)
}

test "the feed's rescue takes no more than the jar holds" {
  expect outcome(
    work_out(bakery(), [poured(starter_id, "White flour", 1_500)]),
    starter_id,
    "Starter from the jar",
  ) == (93, 50)
}
