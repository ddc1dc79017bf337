// The same promises, as the working meets them in going through the sheet a stage at a time.
import ../additions/turns { is_queue_of }
import ../book { Book, Bread, Id, Kind, Prep, is_well_formed, suits_a_prep }
import ../bowls { Bake, Bowl, rows_drawn }
import ./planning {
  fills_the_book, follows_a_formula, is_load_in, is_planned_tub, is_tonights_feed,
}
import ./rescues { rescues_ask_for_the_formula }
import ./supplies { feed_gives, is_prep_served, is_served }

// Going through the book's formulas finds every bowl.
pub spec fn is_laid_out(book: Book, bake: Bake) -> Bool {
  (every bread in book.breads { bread.id != bake.feed.id.formula })
    and (every prep in book.preps {
      prep.id != bake.feed.id.formula and has_one_bowl(bake.bowls, prep.id)
    })
    and every bowl in bake.bowls {
      (any bread in book.breads { bread.id == bowl.id.formula })
        or (any prep in book.preps { prep.id == bowl.id.formula })
    }
}

pub spec fn has_one_bowl(bowls: [Bowl], formula: Id) -> Bool {
  every bowl in bowls {
    every other in bowls {
      if bowl.id.formula == formula and other.id.formula == formula { bowl == other }
    }
  }
}

// The plan's promises, as they're met by going through the book.
pub spec fn is_planned(book: Book, bake: Bake) -> Bool {
  is_tonights_feed(book, bake.feed, bake.bowls)
    and (every bread in book.breads { has_its_loads(book, bake.bowls, bread) })
    and (every prep in book.preps { has_its_tub(book, bake.bowls, prep) })
}

pub spec fn has_its_loads(book: Book, bowls: [Bowl], bread: Bread) -> Bool {
  every load in bowls { load.id.formula != bread.id or is_load_in(book, bread, load) }
}

pub spec fn has_its_tub(book: Book, bowls: [Bowl], prep: Prep) -> Bool {
  suits_a_prep(prep.lines) and every tub in bowls {
    tub.id.formula != prep.id or is_planned_tub(book, prep, tub, bowls)
  }
}

pub proof fn promises_hold_by_formula(book: Book, bake: Bake) {
  require is_well_formed(book) and fills_the_book(book, bake.bowls)
  require is_tonights_feed(book, bake.feed, bake.bowls)
  require every bowl in bake.bowls { follows_a_formula(book, bowl) }
  claim is_laid_out(book, bake)
  claim is_planned(book, bake)
}

// The rescues' promises, as they're met by going forward from the jar.
pub spec fn is_rescued(book: Book, bake: Bake) -> Bool {
  rescues_ask_for_the_formula(bake)
    and is_queue_of([bake.feed], bake.feed_queue)
    and is_queue_of(bake.bowls, bake.queue)
    and is_served([bake.feed], bake.feed_queue, :jar, book.starter.in_jar)
    and is_served(bake.bowls, bake.queue, :starter, feed_gives(book, bake.feed))
    and every prep in book.preps { is_prep_served(book, bake.bowls, bake.queue, prep.id) }
}

// Each bowl draws only on the stage before its own.
pub spec fn is_in_stages(book: Book, bake: Bake) -> Bool {
  takes_only(bake.feed, :jar)
    and bake.feed.rows.size > 0
    and rows_drawn(bake.feed.rows, :jar, :planned) == bake.feed.rows[0].planned
    and (every prep in book.preps {
      every tub in bake.bowls { tub.id.formula != prep.id or takes_only(tub, :starter) }
    })
    and every bread in book.breads {
      every load in bake.bowls { load.id.formula != bread.id or takes_only_preps(book, load) }
    }
}

pub spec fn takes_only(bowl: Bowl, kind: Kind) -> Bool {
  every row in bowl.rows { not row.line.kind.is_from_tub() or row.line.kind == kind }
}

pub spec fn takes_only_preps(book: Book, bowl: Bowl) -> Bool {
  every row in bowl.rows {
    not row.line.kind.is_from_tub() or any prep in book.preps { row.line.kind == :prep(prep.id) }
  }
}

pub proof fn bowls_keep_to_their_stages(book: Book, bake: Bake) {
  require is_well_formed(book) and is_planned(book, bake)
  claim is_in_stages(book, bake)

  prove bake.feed.rows.size > 0 and bake.feed.rows[0].line.kind == :jar
  prove every at, row in bake.feed.rows { at == 0 or not row.line.kind.is_from_tub() }
  prove rows_drawn(bake.feed.rows[1..], :jar, :planned) == 0
}
