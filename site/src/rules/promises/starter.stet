// What's promised of the starter that's kept back or to sell.
import ../book { Book }
import ../bowls { Bake, feed_id, total_drawn }
import ./supplies { tub_gives }

// No rescue gets starter unless all that's kept back and to sell is there, and potting up never
// spends what's kept back.
pub spec fn never_gives_away_kept_starter(book: Book, bake: Bake) -> Bool {
  (pot, poured) = (potted(book, bake), total_drawn(bake.bowls, :starter, :poured))
  (starter_left(book, bake) >= book.starter.kept + book.starter.to_sell
      or total_drawn(bake.bowls, :starter, :extra) == 0)
    and (pot == 0 or out_of_the_feed(book, bake) - poured - pot >= book.starter.kept)
}

// What's kept back or to sell is all there, and the shop gets its order, unless too much starter
// was poured or levains have already taken it from a made feed. No levain or rescue is given what's
// potted up: the two only overlap by what she has written was overpoured.
pub spec fn sets_the_starter_aside(book: Book, bake: Bake) -> Bool {
  (kept, to_sell) = (book.starter.kept, book.starter.to_sell)
  (left, pot) = (starter_left(book, bake), potted(book, bake))
  (over, not_taken) = (total_drawn(bake.bowls, :starter, :over), starter_not_taken(book, bake))
  (pot <= 0 or left >= kept + pot - over)
    and if book.is_marked(feed_id) {
      left >= min(kept + to_sell, not_taken) and pot >= min(to_sell, not_taken - kept)
    } else {
      left >= kept + to_sell - over and pot >= to_sell - over
    }
}

// The weight to pot up is the shop's order, or else all that's neither kept back nor in a levain.
pub spec fn potted(book: Book, bake: Bake) -> Int {
  poured = total_drawn(bake.bowls, :starter, :poured)
  min(book.starter.to_sell, max(0, tub_gives(book, bake.feed) - book.starter.kept - poured))
}

// The fed starter that's there once every bowl has had all that the sheet gives it.
pub spec fn starter_left(book: Book, bake: Bake) -> Int {
  out_of_the_feed(book, bake)
    - total_drawn(bake.bowls, :starter, :planned)
    - total_drawn(bake.bowls, :starter, :over)
    - total_drawn(bake.bowls, :starter, :extra)
    + total_drawn(bake.bowls, :starter, :short_in_top_up)
}

// The fed starter that made levains have left, and boxes that are over their share.
pub spec fn starter_not_taken(book: Book, bake: Bake) -> Int {
  out_of_the_feed(book, bake) - total_drawn(bake.bowls, :starter, :taken)
}

// What the feed makes in the end, less its scrapings. It's below zero if those are more.
pub spec fn out_of_the_feed(book: Book, bake: Bake) -> Int {
  bake.feed.rows.sum(row => row.target) - book.tub_scrapings
}
