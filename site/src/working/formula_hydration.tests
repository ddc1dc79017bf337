import ../rules/book { Percent, Prep }
import ../rules/drawn_days { Choice, any_edits, day_after }
import ../rules/sample { bakery, line, rye }
import ./audit { hydrations_of }
import ./sheet { Sheet }

fn on_card(ledger: Ledger, id: Id) -> List<Figure> {
  [Figure.poured_hydration(:formula(id)), :true_hydration(:formula(id))].filter(
    it => ledger.has(it)
  )
}

fn rests_on_percentages(ledger: Ledger, figure: Figure) -> Bool {
  if figure is :typed(field) { return field is :percent(_) }
  figure.unit() != :grams and ledger.sources(figure).all(it => rests_on_percentages(ledger, it))
}

fn expect_right_cards(book: Book, ledger: Ledger) {
  for (id, lines) in book.breads.map(it => (it.id, it.lines))
      + book.preps.map(it => (it.id, it.lines)) {
    expect on_card(ledger, id).map(it => ledger.number(it)) == hydrations_of(book, lines)
    expect on_card(ledger, id).all(it => rests_on_percentages(ledger, it))
  }
}

test "after any edits, a formula's hydration is worked from percentages alone" (
  steps: List<Choice>,
) {
  set_time_limit(120s)
  today = day_after(steps, any_edits)
  expect_right_cards(today.book, Sheet(today.book, today.weighings).ledger)
}

test "it's the nearest tenth, however lopsided the formulas" (percents: List<Percent>) {
  set_time_limit(120s)
  var book = bakery()
  if percents.size > 0 {
    book.change_lines(it => it.percent = percents[it.id % percents.size])
  }

  expect_right_cards(book, Sheet(book, []).ledger)
}

test "a dough may draw on any number of tubs" {
  var book = bakery()
  for count in 1..=30 {
    id = 200 + 5 * count
    lines = [
      line(id + 1, "Flour", :flour, 100_00),
      line(id + 2, "Water", :water, 60_00 + 137 * count),
      line(id + 3, "Starter", :starter, 20_00),
    ]
    book.preps.push(Prep { id, name: "Levain {count}", spare: 0, lines })
    book.breads[0].lines.push(line(id + 4, "Levain {count}", :prep(id), 5_00))
  }

  book.next_id = 400
  expect_right_cards(book, Sheet(book, []).ledger)
}

test "rounding the flour and water doesn't tip the tenth" {
  // These come to just 68.75%, and to 70.64998…%.
  (sour_water, sour, water, expected) =
    each((52_00, 24_00, 71_00, 68_8), (56_00, 17_00, 72_00, 70_6))
  var book = bakery()
  book.preps[1].lines[1].percent = sour_water
  book.breads[3].lines[3].percent = sour
  book.breads[3].lines[2].percent = water
  expect Sheet(book, []).ledger.number(:true_hydration(:formula(rye))) == expected
}
