// The lines of working for what a tub has to give. `holds` is the figure for all that's in it, and
// only the claims read `ledger`.
import ../rules/book { Book, Kind }
import ../rules/bowls { Bowl }
import ./entered { shows_bakehouse, shows_outcome, shows_weights, shows_writing }
import ./figures { Figure }
import ./ledger { Ledger, Step, minus, not_below_zero, plus }

// What it has for the bowls, which is below zero if too much starter is set aside.
pub fn for_the_bowls(ledger: Ledger, book: Book, kind: Kind, holds: Figure) -> List<Step> {
  spec grams = max(0, (ledger.shown(holds) else 0) - book.tub_scrapings)
  spec aside = if kind == :starter { book.starter.kept + book.starter.to_sell } else { 0 }
  proved require shows_bakehouse(ledger, book) and is_shown_in_grams(ledger, holds)
  claim ledger.comes_to(result, grams - aside)

  if kind != :starter { return less_scrapings(holds) }
  var steps = for_the_shop(ledger, book, holds)
  if book.starter.to_sell > 0 { steps.push(minus(:typed(:to_sell))) }
  steps
}

// The shop comes ahead of the levains, so only what's kept back comes off the feed first.
pub fn for_the_shop(ledger: Ledger, book: Book, holds: Figure) -> List<Step> {
  spec grams = max(0, (ledger.shown(holds) else 0) - book.tub_scrapings)
  proved require shows_bakehouse(ledger, book) and is_shown_in_grams(ledger, holds)
  claim ledger.comes_to(result, grams - book.starter.kept)

  less_scrapings(holds) + [minus(:typed(:kept))]
}

fn less_scrapings(holds: Figure) -> List<Step> {
  [plus(holds), minus(:typed(:tub_scrapings)), not_below_zero()]
}

// The figure for all that's in a tub in the end.
pub fn contents_of(ledger: Ledger, tub: Bowl) -> Figure {
  proved require shows_weights(ledger, tub)
  proved require shows_writing(ledger, tub) and shows_outcome(ledger, tub)
  claim is_shown_in_grams(ledger, result)
  claim ledger.shown(result) == tub.rows.sum(row => row.target)

  if tub.has_writing() { :target_total(tub.id) } else { :total(tub.id) }
}

pub spec fn is_shown_in_grams(ledger: Ledger, figure: Figure) -> Bool {
  ledger.shown(figure) is not none and figure.unit() == :grams
}
