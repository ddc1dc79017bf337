// Explains the starter that's potted up for the shop.
import ../rules/bake { starter_to_pot }
import ../rules/book { Book }
import ../rules/bowls { Bake, total_drawn }
import ../rules/promises/supplies { tub_gives }
import ./entered { shows_bakehouse, shows_outcome, shows_sale, shows_weights, shows_writing }
import ./ledger { Ledger, at_most, minus, not_below_zero, plus }
import ./tallies { tallied }
import ./tub_supply { contents_of, for_the_shop }

// Enters the weight to pot up for the shop, and any of its order that can't be had.
pub fn enter_sale(edit ledger: Ledger, book: Book, bake: Bake) {
  spec unkept = tub_gives(book, bake.feed) - book.starter.kept
  proved require shows_bakehouse(ledger, book) and shows_weights(ledger, bake.feed)
  proved require shows_writing(ledger, bake.feed) and shows_outcome(ledger, bake.feed)
  proved require every bowl in bake.bowls { shows_writing(ledger, bowl) }
  claim ledger.keeps(old ledger) and shows_sale(ledger, book, bake)

  ledger.turn_to_bowl(bake.feed.id)
  supply = for_the_shop(ledger, book, contents_of(ledger, bake.feed))
  steps = tallied(ledger, supply, :less_poured, bake.bowls, :starter) + [not_below_zero()]
  prove ledger.comes_to(steps, max(0, unkept - total_drawn(bake.bowls, :starter, :poured)))
  grams = starter_to_pot(book, bake)
  ledger.record(:to_pot, "To pot up", grams, steps + [at_most(:typed(:to_sell))])
  if grams < book.starter.to_sell {
    ledger.work(:shop_short, "Short for the shop", [plus(:typed(:to_sell)), minus(:to_pot)])
  }
}
