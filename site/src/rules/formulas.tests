import ./sample { baguette, bakery, rye, rye_sour, white_levain }

fn names(book: Book, formula: Id) -> List<Text> {
  (lines_of(book, formula) else return []).map(line => line.name)
}

test "a new bread has a name of its own, and the first levain" {
  var book = bakery()
  add_formula(edit book, :bread)
  add_formula(edit book, :bread)
  expect book.breads[5..].map(bread => bread.name) == ["New bread", "New bread 2"]
  expect names(book, book.breads[6].id) == ["White flour", "Water", "White levain", "Salt"]
}

test "a levain can only go once no dough calls for it" {
  var book = bakery()
  remove_formula(edit book, rye_sour)
  expect book == bakery()
  remove_formula(edit book, rye)
  remove_formula(edit book, rye_sour)
  expect book.prep(rye_sour) is none
}

test "a levain keeps its starter and its last flour" {
  var book = bakery()
  for line in bakery().preps[0].lines { remove_line(edit book, white_levain, line.id) }

  expect names(book, white_levain) == ["White flour", "Starter"]
}

test "only a dough is offered levains, and nothing is offered twice" {
  expect offers(bakery(), baguette, "rye sour")
    == [Ingredient { name: "Rye sour", kind: :prep(rye_sour) }]
  expect offers(bakery(), white_levain, "").all(it => not it.kind.is_from_tub())
  expect offers(bakery(), baguette, " SALT ") == []
  expect offers(bakery(), baguette, "Spelt").map(it => it.kind) == [:flour, :water, :other]
}

test "a feed keeps something to eat, even if none of it counts as flour" {
  var book = bakery()
  book.starter.lines[1].kind = :other
  expect book.is_sound()
  for line in bakery().starter.lines { remove_line(edit book, starter_id, line.id) }

  expect names(book, starter_id) == ["Starter from the jar", "Water"]
}

test "whatever its ingredients count as, a book stays sound when all that can go is taken out" {
  kind = each(Kind.flour, Kind.water, Kind.other)
  var book = bakery()
  book.change_lines(line => if not line.kind.is_from_tub() { line.kind = kind })
  for formula in 0..book.next_id {
    for line in copy (lines_of(book, formula) else continue) {
      remove_line(edit book, formula, line.id)
    }
  }

  expect book.is_sound()
}

// A name in whichever capitals the bits of `capitals` pick.
fn spelled(name: Str, capitals: u16) -> Text {
  var text = ""
  for at in 0..name.size {
    letter = name[at..at + 1]
    text.add(if ((capitals >> at) & 1) == 1 { letter.upper_ascii() } else { letter.lower_ascii() })
  }

  text
}

test "nothing from the stores is offered or added under the name of starter, a levain or a soaker" (
  formula: u8,
  which: u8,
  capitals: u16,
  is_in_the_book: Bool,
) {
  var book = bakery()
  rename(edit book, rye_sour, "Sauerteig")
  (id, name) = (Int(formula) % 10, (book.preps.map(prep => prep.name) + ["Starter"])[which % 5])
  typed = spelled(name, capitals)

  // An earlier version may have let one in.
  if is_in_the_book { book.breads[3].lines[5].name = typed }
  for count in 0..=typed.size {
    for offer in offers(book, id, typed[..count]) + offers(book, id, " {typed} ") {
      expect offer.kind.is_from_tub() or not offer.name.equals_no_case_ascii(name)
    }
  }

  for kind in [Kind.flour, :water, :other] {
    var changed = copy book
    add_line(edit changed, id, Ingredient { name: typed, kind })
    expect changed == book

    // A longer name is fine, and so is one that a levain no longer has.
    for other in [Ingredient { name: "{typed} mix", kind }, Ingredient { name: "Rye sour", kind }] {
      expect offers(changed, id, other.name).has(other)
      add_line(edit changed, id, other)
      expect names(changed, id).has(other.name)
    }
  }
}
