// The expected weights were worked out apart from this code, in exact fractions.
import ./sample

fn weights(bowl: Bowl) -> List<Int> { bowl.rows.map(row => row.planned) }

test "47 country loaves are mixed as 24 and 23, each with its own scrapings" {
  loads = plan_bake(sample.bakery(), []).bowls_of(sample.country)

  // 900 g baked at a 12% loss is 1,022.7 g of dough.
  expect loads.map(load => load.total) == [24 * 1_023 + 250, 23 * 1_023 + 250]
  expect weights(loads[0]) == [10_856, 1_916, 9_195, 2_554, 281]
  expect weights(loads[1]) == [10_408, 1_837, 8_816, 2_449, 269]
}

test "one levain is built for all the doughs that share it" {
  levain = plan_bake(sample.bakery(), []).bowls_of(sample.white_levain)[0]
  expect levain.total == (2_554 + 2_449 + 3_646 + 1_941 + 1_528) + 364 + 40
  expect weights(levain) == [5_692, 5_692, 1_138]
}

test "tonight's feed seeds both levains and leaves what's kept back" {
  feed = plan_bake(sample.bakery(), []).feed
  expect feed.total == (1_138 + 255) + 42 + 40 + 250
  expect weights(feed) == [157, 784, 784]
}

test "a jar that's low makes the same feed from more flour and water" {
  var book = sample.bakery()
  book.starter.in_jar = 100
  expect weights(plan_bake(book, []).feed) == [100, 813, 812]
}

test "with no orders, only the starter is fed" {
  var book = sample.bakery()
  for edit bread in book.breads { bread.ordered = 0 }

  bake = plan_bake(book, [])
  expect bake.bowls.all(bowl => bowl.total == 0)
  expect bake.feed.total == 250 + 40
}

test "a load may fill the mixer to the gram, and no further" {
  var book = sample.bakery()
  book.mixer = 80 * 350 + 250
  expect loaves_by_load(book, book.breads[1]) == [80]
  book.mixer -= 1
  expect loaves_by_load(book, book.breads[1]) == [40, 40]
}

test "a loaf that's too large for the mixer is a load by itself" {
  book = Book { ..sample.bakery(), mixer: 2_000 }
  miche = Bread { ..book.breads[0], baked: 4_000, ordered: 2 }
  expect not fits_mixer(book, miche) and loaves_by_load(book, miche) == [1, 1]
}
