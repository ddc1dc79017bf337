import ../rules/book { Loaves }
import ../rules/sample { bakery }
import ./sheet { Sheet }

fn with_baguettes(ordered: Loaves) -> Ledger {
  var book = bakery()
  book.breads[1].ordered = ordered
  Sheet(book, []).ledger
}

fn at(changes: [Change], place: Str) -> List<Text> {
  changes.filter(it => it.place == place).map(it => "{it.name} {it.shift.text()}")
}

test "ten more baguettes reach the feed and the stores, and leave the soakers alone" {
  changes = changes_between(with_baguettes(80), with_baguettes(90))
  expect at(changes, "Whole bake")
    == ["Loaves +10", "Dough +3,750 g", "Mixer loads +1", "Levains +499 g"]
  expect at(changes, "Stores")
    == ["White flour +2,185 g", "Water +1,525 g", "Salt +43 g", "Malt +9 g"]
  expect at(changes, "Starter feed").has("Starter from the jar +5 g")
  expect at(changes, "Baguette, load 2").has("Dough to mix new")
  expect at(changes, "Seed soaker") == [] and at(changes, "Oat porridge") == []
}

test "ten fewer take the second load away" {
  changes = changes_between(with_baguettes(90), with_baguettes(80))
  expect at(changes, "Whole bake").has("Dough −3,750 g")
  expect at(changes, "Baguette, load 2").has("Dough to mix gone")
}

test "a sheet doesn't differ from itself" {
  expect changes_between(with_baguettes(80), with_baguettes(80)) == []
}
