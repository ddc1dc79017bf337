// What's promised of the starter that's kept back or to sell.
import ../book { Book }
import ../bowls { Bake, total_drawn }
import ./supplies { tub_gives }

// The weight to pot up is the shop's order, or else all that's neither kept back nor in a levain.
pub spec fn potted(book: Book, bake: Bake) -> Int {
  poured = total_drawn(bake.bowls, :starter, :poured)
  min(book.starter.to_sell, max(0, tub_gives(book, bake.feed) - book.starter.kept - poured))
}
