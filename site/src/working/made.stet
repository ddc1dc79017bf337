// Explains the bowls that are made, and how much of an order they leave to mix.
import ../rules/amounts { Amount }
import ../rules/book { Book, Bread }
import ../rules/fields { Cell }
import ../rules/marks { Mark }
import ../rules/plan { loaves_in }
import ./entered { shows_bakehouse, shows_bread, shows_mark, shows_piece }
import ./ledger { Ledger, constant, minus, not_below_zero, over, plus }

pub fn enter_made(edit ledger: Ledger, mark: Mark) {
  claim ledger.keeps(old ledger) and shows_mark(ledger, mark)

  for at, line in mark.lines {
    (cell, grams) = (Cell { bowl: mark.bowl, line: line.id }, mark.weights[at])
    ledger.record(:as_marked(cell), "{line.name}, as made", grams, [])
    ledger.record(:weight(cell), line.name, grams, [plus(:as_marked(cell))])
  }

  weights = mark.lines.map(line => plus(:weight(Cell { bowl: mark.bowl, line: line.id })))
  ledger.record(:total(mark.bowl), "Amount made", mark.total(), weights)
}

pub fn enter_made_load(edit ledger: Ledger, book: Book, bread: Bread, mark: Mark) {
  proved require shows_bakehouse(ledger, book) and shows_piece(ledger, book, bread)
  claim ledger.keeps(old ledger) and shows_mark(ledger, mark)

  enter_made(edit ledger, mark)
  loaves = loaves_in(book, bread, mark.total())
  dough = [plus(:total(mark.bowl)), minus(:typed(:bowl_scrapings)), not_below_zero()]
  ledger.record(
    :loaves(mark.bowl),
    "Loaves in the load",
    loaves,
    dough + [over(:piece(bread.id))],
    :down,
  )
}

// Enters what a bread's `made` loads come to, and how many more it takes.
pub fn enter_rest_of_order(edit ledger: Ledger, book: Book, bread: Bread, made: [Mark]) {
  proved require shows_bread(ledger, bread) and shows_piece(ledger, book, bread)
  claim ledger.keeps(old ledger)

  id = bread.id
  ledger.work(:loaves_made(id), "Loaves made", made.map(mark => plus(:loaves(mark.bowl))))
  if ledger.number(:loaves_made(id)) > bread.ordered {
    beyond = [plus(:loaves_made(id)), minus(:typed(:ordered(id)))]
    ledger.work(:loaves_over(id), "Loaves over the order", beyond)
  }

  rest = [plus(:typed(:ordered(id))), minus(:loaves_made(id)), not_below_zero(unit: :count)]
  ledger.work(:loaves_to_mix(id), "Loaves still to mix", rest)
  splitting = [plus(:loaves_to_mix(id)), over(:most_per_load(id))]
  ledger.work(:loads_to_mix(id), "Loads still to mix", splitting, :up)
  marked =
    constant(:plus, "Loads that you marked as made", Amount { number: made.size, unit: :count })
  ledger.work(:loads(id), "Mixer loads", [plus(:loads_to_mix(id)), marked])
}
