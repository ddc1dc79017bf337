import ../book { Grams }
import ../bowls { BowlId }
import ../sample { line }

const id = BowlId { formula: 1 }

fn dough() -> Bowl {
  Bowl(id, 1_920, [
    Row(line(0, "Flour", :flour, 100_00), 1_000),
    Row(line(1, "Water", :water, 70_00), 700),
    Row(line(2, "Levain", :prep(9), 20_00), 200),
    Row(line(3, "Salt", :other, 2_00), 20),
  ])
}

fn rescued(poured: [(Int, Grams)]) -> Bowl {
  rescue(dough(), poured.map(it => Weighing { bowl: id, line: it.0, grams: it.1 }))
}

fn additions(poured: [(Int, Grams)]) -> List<Int> { rescued(poured).rows.map(row => row.to_add()) }

test "a tenth too much water takes a tenth more of everything else" {
  expect additions([(1, 770)]) == [100, 0, 20, 2]
}

test "the worse of two overpours leads, by proportion and not by weight" {
  expect additions([(0, 1_100), (3, 30)]) == [400, 350, 100, 0]
}

test "a short pour is only topped up" {
  expect additions([(1, 650)]) == [0, 50, 0, 0]
  expect additions([(1, 650), (0, 1_100)]) == [0, 120, 20, 2]
}

test "a weight that's written again replaces the first" {
  expect additions([(1, 7_700), (1, 770)]) == [100, 0, 20, 2]
}

test "doing what a rescue says leaves nothing more to add" (flour: Grams, water: Grams, salt: u8) {
  first = rescued([(0, flour), (1, water), (3, salt)])
  var followed = List<(Int, Grams)>()
  for row in first.rows {
    followed.push((row.line.id, Grams.of(row.target) else return))
  }

  expect additions(followed) == [0, 0, 0, 0]
}
