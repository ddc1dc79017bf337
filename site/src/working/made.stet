// Explains the bowls that are made, and how much of an order they leave to mix.
import ../rules/amounts { Amount }
import ../rules/book { Book, Bread }
import ../rules/bowls { Bowl }
import ../rules/fields { Cell }
import ../rules/marks { Mark }
import ../rules/plan { loaves_in, piece_weight }
import ../rules/promises/planning {
  fewest_loads, is_as_marked, loaves_made, rest_of_order, whole_loaves,
}
import ./entered {
  is_ready_to_share, shows_bakehouse, shows_bread, shows_mark, shows_piece, shows_weights,
}
import ./ledger { Ledger, constant, minus, not_below_zero, over, plus }

pub fn enter_made(edit ledger: Ledger, mark: Mark) {
  claim ledger.keeps(old ledger) and shows_mark(ledger, mark)

  for at, line in mark.lines {
    invariant ledger.keeps(old ledger)
    invariant every done in 0..at {
      ledger.shown(:weight(Cell { bowl: mark.bowl, line: mark.lines[done].id }))
        == mark.weights[done]
    }

    (cell, grams) = (Cell { bowl: mark.bowl, line: line.id }, mark.weights[at])
    ledger.record(:as_marked(cell), "{line.name}, as made", grams, [])
    ledger.record(:weight(cell), line.name, grams, [plus(:as_marked(cell))])
  }

  weights = mark.lines.map(line => plus(:weight(Cell { bowl: mark.bowl, line: line.id })))
  prove every count in 0..=weights.size {
    ledger.comes_to(weights[..count], mark.weights[..count].sum())
  }

  ledger.record(:total(mark.bowl), "Amount made", mark.total(), weights)
}

pub fn enter_made_load(edit ledger: Ledger, book: Book, bread: Bread, mark: Mark) {
  proved require shows_bakehouse(ledger, book) and shows_piece(ledger, book, bread)
  claim ledger.keeps(old ledger) and shows_made_load(ledger, book, bread, mark)

  enter_made(edit ledger, mark)
  loaves = loaves_in(book, bread, mark.total())
  dough = [plus(:total(mark.bowl)), minus(:typed(:bowl_scrapings)), not_below_zero()]
  ledger.record(
    :loaves(mark.bowl),
    "Loaves in the load",
    loaves,
    dough + [over(:piece(bread.id))],
    :down,
  )
}

pub proof fn mark_shows_its_bowl(ledger: Ledger, mark: Mark, bowl: Bowl) {
  require shows_mark(ledger, mark) and is_as_marked(mark, bowl) and not bowl.has_writing()
  claim is_ready_to_share(ledger, bowl) and shows_weights(ledger, bowl)
}

pub spec fn shows_made_load(ledger: Ledger, book: Book, bread: Bread, mark: Mark) -> Bool {
  shows_mark(ledger, mark) and ledger.shown(:loaves(mark.bowl)) == loaves_of(book, bread, mark)
}

pub spec fn loaves_of(book: Book, bread: Bread, mark: Mark) -> Int {
  whole_loaves(mark.weights.sum(), book.bowl_scrapings, piece_weight(bread))
}

// Enters what a bread's `made` loads come to, and how many more it takes.
pub fn enter_rest_of_order(edit ledger: Ledger, book: Book, bread: Bread, made: [Mark]) {
  proved require shows_bread(ledger, bread) and shows_piece(ledger, book, bread)
  proved require every mark in made { shows_made_load(ledger, book, bread, mark) }
  proved require made.sum(mark => loaves_of(book, bread, mark)) == loaves_made(book, bread)
  claim ledger.keeps(old ledger)
  claim ledger.shown(:loaves_to_mix(bread.id)) == rest_of_order(book, bread)
  claim ledger.shown(:loads_to_mix(bread.id)) == fewest_loads(book, bread)

  id = bread.id
  loaves = made.map(mark => plus(:loaves(mark.bowl)))
  prove every count in 0..=made.size {
    ledger.comes_to(loaves[..count], made[..count].sum(mark => loaves_of(book, bread, mark)))
  }

  ledger.work(:loaves_made(id), "Loaves made", loaves)
  if ledger.number(:loaves_made(id)) > bread.ordered {
    beyond = [plus(:loaves_made(id)), minus(:typed(:ordered(id)))]
    ledger.work(:loaves_over(id), "Loaves over the order", beyond)
  }

  rest = [plus(:typed(:ordered(id))), minus(:loaves_made(id)), not_below_zero(unit: :count)]
  ledger.work(:loaves_to_mix(id), "Loaves still to mix", rest)
  splitting = [plus(:loaves_to_mix(id)), over(:most_per_load(id))]
  ledger.work(:loads_to_mix(id), "Loads still to mix", splitting, :up)
  marked =
    constant(:plus, "Loads that you marked as made", Amount { number: made.size, unit: :count })
  ledger.work(:loads(id), "Mixer loads", [plus(:loads_to_mix(id)), marked])
}
