// The lines of working for what a tub has to give.
import ../rules/book { Book }
import ../rules/bowls { Bowl }
import ../rules/promises/supplies { tub_gives }
import ./entered { shows_bakehouse, shows_outcome, shows_weights, shows_writing }
import ./figures { Figure }
import ./ledger { Ledger, Step, minus, not_below_zero, plus }

// What can be got out of a tub. Only the claims read `ledger` and `book`.
pub fn usable_steps(ledger: Ledger, book: Book, tub: Bowl) -> List<Step> {
  proved require shows_bakehouse(ledger, book) and shows_weights(ledger, tub)
  proved require shows_writing(ledger, tub) and shows_outcome(ledger, tub)
  claim ledger.comes_to(result, tub_gives(book, tub))

  holds: Figure = if tub.has_writing() { :target_total(tub.id) } else { :total(tub.id) }
  [plus(holds), minus(:typed(:tub_scrapings)), not_below_zero()]
}
