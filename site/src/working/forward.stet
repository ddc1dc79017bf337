// Explains the rescues, going forward from the jar to the mixer.
import ../rules/book { Book, Id, Kind }
import ../rules/bowls { Bake }
import ../rules/fields { cell_of }
import ../rules/promises/rescues { has_all_from_the_stores }
import ../rules/promises/stages { is_in_stages, is_laid_out, is_rescued, takes_only_preps }
import ../rules/promises/supplies { feed_gives, is_served, tub_gives }
import ../rules/weighings { Weighing }
import ./entered {
  shows_bakehouse, shows_boxes, shows_outcome, shows_planned_from, shows_sale, shows_spare_prep,
  shows_spare_starter, shows_weights, shows_writing,
}
import ./figures { Figure }
import ./ledger { Ledger, plus }
import ./outcomes { enter_outcome, is_ready_for_outcome }
import ./overpours { enter_writing }
import ./rations { enter_rations, shows_rations }
import ./sale { enter_sale }
import ./tub_supply { contents_of, for_the_bowls }

pub fn enter_rescues(edit ledger: Ledger, book: Book, bake: Bake, weighings: [Weighing]) {
  proved require is_laid_out(book, bake) and is_in_stages(book, bake) and is_rescued(book, bake)
  proved require shows_bakehouse(ledger, book) and shows_weights(ledger, bake.feed)
  proved require every bowl in bake.bowls { shows_weights(ledger, bowl) }
  proved require shows_boxes(ledger, bake.feed)
    and every bowl in bake.bowls { shows_boxes(ledger, bowl) }
  proved require shows_planned_from(ledger, bake, :starter)
  proved require every prep in book.preps { shows_planned_from(ledger, bake, :prep(prep.id)) }
  claim ledger.keeps(old ledger) and shows_outcome(ledger, bake.feed)
  claim every bowl in bake.bowls { shows_outcome(ledger, bowl) }
  claim shows_spare_starter(ledger, book, bake) and shows_sale(ledger, book, bake)
  claim every prep in book.preps { shows_spare_prep(ledger, book, bake, prep.id) }

  feed = bake.feed
  enter_writing(edit ledger, feed, weighings)
  spec begun = ledger
  for at, bowl in bake.bowls {
    invariant ledger.keeps(begun)
    invariant every done in bake.bowls[..at] { shows_writing(ledger, done) }

    enter_writing(edit ledger, bowl, weighings)
  }

  enter_starter(edit ledger, book, bake)
  spec fed = ledger
  for at, prep in book.preps {
    invariant every done in book.preps[..at] { shows_spare_prep(ledger, book, bake, done.id) }
    invariant ledger.keeps(fed)
    invariant every done in book.preps[..at] {
      shows_outcomes_of(ledger, bake, done.id) and shows_rations(ledger, bake.bowls, :prep(done.id))
    }

    enter_tub(edit ledger, book, bake, prep.id)
  }

  spec built = ledger
  for at, bread in book.breads {
    invariant ledger.keeps(built)
    invariant every done in book.breads[..at] { shows_outcomes_of(ledger, bake, done.id) }

    enter_doughs(edit ledger, book, bake, bread.id)
  }

  prove every prep in book.preps { shows_outcomes_of(ledger, bake, prep.id) }
}

// Enters what the feed takes from the jar, what it makes and who gets that.
fn enter_starter(edit ledger: Ledger, book: Book, bake: Bake) {
  proved require is_in_stages(book, bake) and is_rescued(book, bake)
  proved require shows_bakehouse(ledger, book) and shows_planned_from(ledger, bake, :starter)
  proved require shows_weights(ledger, bake.feed) and shows_writing(ledger, bake.feed)
  proved require every bowl in bake.bowls {
    shows_weights(ledger, bowl) and shows_writing(ledger, bowl)
  }

  claim ledger.keeps(old ledger) and shows_outcome(ledger, bake.feed)
  claim shows_rations(ledger, bake.bowls, :starter) and shows_spare_starter(ledger, book, bake)
  claim shows_sale(ledger, book, bake)

  feed = bake.feed
  (in_jar, seed) = ([plus(:typed(:in_jar))], Figure.weight(cell_of(feed, feed.rows[0])))
  prove ledger.comes_to(in_jar, book.starter.in_jar)
  enter_rations(edit ledger, feed.id, :jar, in_jar, seed, [feed], bake.feed_queue)
  enter_outcome(edit ledger, book, feed)

  fed = for_the_bowls(ledger, book, :starter, contents_of(ledger, feed))
  prove ledger.comes_to(fed, feed_gives(book, feed))
  enter_rations(
    edit ledger,
    feed.id,
    :starter,
    fed,
    :planned_from(:starter),
    bake.bowls,
    bake.queue,
  )
  if book.starter.to_sell > 0 { enter_sale(edit ledger, book, bake) }
}

// Enters what a levain or a soaker makes, and who gets it.
fn enter_tub(edit ledger: Ledger, book: Book, bake: Bake, id: Id) {
  proved require shows_rations(ledger, bake.bowls, :starter)
  proved require is_laid_out(book, bake) and is_in_stages(book, bake) and is_rescued(book, bake)
  proved require any prep in book.preps { prep.id == id }
  proved require shows_bakehouse(ledger, book) and shows_planned_from(ledger, bake, :prep(id))
  proved require every bowl in bake.bowls {
    shows_weights(ledger, bowl) and shows_writing(ledger, bowl)
  }

  claim ledger.keeps(old ledger) and shows_outcomes_of(ledger, bake, id)
  claim shows_rations(ledger, bake.bowls, :prep(id)) and shows_spare_prep(ledger, book, bake, id)

  (tub, kind) = (bake.tub(id), Kind.prep(id))
  enter_outcome(edit ledger, book, tub)
  built = for_the_bowls(ledger, book, kind, contents_of(ledger, tub))
  prove is_served(bake.bowls, bake.queue, kind, tub_gives(book, tub))
  enter_rations(edit ledger, tub.id, kind, built, :planned_from(kind), bake.bowls, bake.queue)
}

fn enter_doughs(edit ledger: Ledger, book: Book, bake: Bake, id: Id) {
  proved require is_laid_out(book, bake) and is_in_stages(book, bake)
  proved require any bread in book.breads { bread.id == id }
  proved require every bowl in bake.bowls {
    shows_writing(ledger, bowl) and has_all_from_the_stores(bowl)
  }

  proved require every prep in book.preps { shows_rations(ledger, bake.bowls, :prep(prep.id)) }
  claim ledger.keeps(old ledger) and shows_outcomes_of(ledger, bake, id)

  loads = bake.bowls_of(id)
  prove every load in loads { bake.bowls.has(load) and takes_only_preps(book, load) }
  prove every load in loads { is_ready_for_outcome(ledger, load) }
  for at, load in loads {
    invariant ledger.keeps(old ledger)
    invariant every done in loads[..at] { shows_outcome(ledger, done) }

    enter_outcome(edit ledger, book, load)
  }
}

spec fn shows_outcomes_of(ledger: Ledger, bake: Bake, formula: Id) -> Bool {
  every bowl in bake.bowls { bowl.id.formula != formula or shows_outcome(ledger, bowl) }
}
