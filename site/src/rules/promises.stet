// What a finished sheet promises her. Nothing here runs: these are the words of `work_out`'s
// claims.
import ./additions/turns { Spot, Turn, given_to, is_queue_of }
import ./book {
  Allowance, Book, Bread, Id, Kind, Line, Prep, is_well_formed, starter_id, suits_a_prep,
}
import ./bowls { Bake, Bowl, BowlId, Row, feed_id, rows_drawn, total_drawn }
import ./marks { Mark, scooped_from }
import ./plan { piece_weight, plan_feed, plan_in_full }
import ./rounding { is_rounded_part }
import ./weighings { Weighing, written_in }

// The rows are the formula's lines, and each one's need is less than a gram from its share of
// `total`.
pub spec fn is_weighed_by_formula(total: Int, rows: [Row], lines: [Line]) -> Bool {
  rows.size == lines.size and every at, row in rows {
    row.line == lines[at]
      and row.needed is some(grams)
      and is_rounded_part(grams, total, row.line.percent, lines.sum(line => line.percent))
  }
}

// Each row is planned at just what it needs.
pub spec fn is_in_full(rows: [Row]) -> Bool {
  every row in rows { (row.needed else row.planned) == row.planned }
}

// A bowl that goes short of a tub makes up for it from the stores, and any other is planned in
// full.
pub spec fn makes_up_its_weight(bowl: Bowl) -> Bool {
  if bowl.is_short_in_plan() {
    stores_make_up_the_rest(bowl.total, bowl.rows)
  } else {
    is_in_full(bowl.rows)
  }
}

pub spec fn stores_make_up_the_rest(total: Int, rows: [Row]) -> Bool {
  rest = total - rows.sum(row => row.from_tubs())
  whole = rows.sum(row => row.stores_percent())
  every row in rows {
    row.line.kind.is_from_tub() or is_rounded_part(row.planned, rest, row.line.percent, whole)
  }
}

// Bowls only go short of tubs that are made, and each of those is shared as it should be.
pub spec fn keeps_within_made_tubs(book: Book, bowls: [Bowl]) -> Bool {
  opaque
  (every mark in book.marks {
    not is_a_tub(book, mark)
      or is_tub_shared(bowls, scooped_from(mark.bowl.formula), made_tub_gives(book, mark))
  })
    and every bowl in bowls {
      makes_up_its_weight(bowl) and every row in bowl.rows {
        row.short_in_plan() == 0 or has_made_tub(book, row.line.kind)
      }
    }
}

pub spec fn is_a_tub(book: Book, mark: Mark) -> Bool {
  every bread in book.breads { bread.id != mark.bowl.formula }
}

pub spec fn has_made_tub(book: Book, kind: Kind) -> Bool {
  any mark in book.marks {
    is_a_tub(book, mark) and scooped_from(mark.bowl.formula) == kind
  }
}

pub spec fn made_tub_gives(book: Book, tub: Mark) -> Int {
  max(0, tub.weights.sum() - book.tub_scrapings)
    - if tub.bowl.formula == starter_id { book.starter.kept + book.starter.to_sell } else { 0 }
}

// The bowls that share a made tub get all that they need, or else all that the others have left of
// `supply`.
pub spec fn is_tub_shared(bowls: [Bowl], kind: Kind, supply: Int) -> Bool {
  (left, asked) = (supply - total_drawn(bowls, kind, :taken), total_drawn(bowls, kind, :asked))
  total_drawn(bowls, kind, :share) == min(max(0, left), asked)
    and every bowl in bowls { gets_its_shares(bowl, kind, left, asked) }
}

pub spec fn gets_its_shares(bowl: Bowl, kind: Kind, left: Int, asked: Int) -> Bool {
  every row in bowl.rows { row.line.kind != kind or has_its_share(row, left, asked) }
}

// A box either holds no more than its share, or keeps what it holds.
pub spec fn has_its_share(row: Row, left: Int, asked: Int) -> Bool {
  need = row.needed else return true
  if row.is_over_share { return keeps_its_box(row, left, asked) }
  (row.written else 0) <= row.planned and is_share_by_need(row.planned, need, left, asked)
}

pub spec fn is_share_by_need(grams: Int, need: Int, left: Int, asked: Int) -> Bool {
  if asked <= max(0, left) {
    grams == need
  } else {
    is_rounded_part(grams, max(0, left), need, asked)
  }
}

// It's planned at what it holds, up to its full need, and that's no less than a share would be.
pub spec fn keeps_its_box(row: Row, left: Int, asked: Int) -> Bool {
  row.written is some(holds)
    and row.needed is some(need)
    and row.planned == min(holds, need)
    and is_at_least_a_share(holds, need, left, asked)
}

pub spec fn is_at_least_a_share(grams: Int, need: Int, left: Int, asked: Int) -> Bool {
  opaque
  grams >= need or (left <= asked and grams * asked >= max(0, left) * need)
}

// The whole loaves in a load's dough, less its scrapings.
pub spec fn whole_loaves(total: Int, scrapings: Int, piece: Int) -> Int {
  opaque

  claim result >= 0

  if piece > 0 { max(0, total - scrapings) / piece } else { 0 }
}

pub spec fn loaves_made(book: Book, bread: Bread) -> Int {
  claim result >= 0

  book.marks.sum(mark => if mark.bowl.formula == bread.id {
    whole_loaves(mark.weights.sum(), book.bowl_scrapings, piece_weight(bread))
  } else {
    0
  })
}

pub spec fn loads_made(book: Book, bread: Bread) -> Int {
  book.marks.count(mark => mark.bowl.formula == bread.id)
}

pub spec fn rest_of_order(book: Book, bread: Bread) -> Int {
  max(0, bread.ordered - loaves_made(book, bread))
}

pub spec fn fewest_loads(book: Book, bread: Bread) -> Int {
  rest_of_order(book, bread)
    .ceil_div(max(1, (book.mixer - book.bowl_scrapings) / piece_weight(bread)))
}

// A load that's still to mix is a whole number of loaves, and an even share of the rest of the
// order. It fits the mixer, unless a single loaf doesn't.
pub spec fn is_load_of(book: Book, bread: Bread, bowl: Bowl) -> Bool {
  bowl.id.formula == bread.id
    and is_even_load(book, bread, bowl.total)
    and is_weighed_by_formula(bowl.total, bowl.rows, bread.lines)
    and bowl.total <= max(book.mixer, piece_weight(bread) + book.bowl_scrapings)
}

pub spec fn is_even_load(book: Book, bread: Bread, total: Int) -> Bool {
  opaque
  loaves = (total - book.bowl_scrapings) / piece_weight(bread)
  total == loaves * piece_weight(bread) + book.bowl_scrapings
    and is_rounded_part(loaves, rest_of_order(book, bread), 1, fewest_loads(book, bread))
}

pub spec fn is_tub_of(prep: Prep, bowl: Bowl) -> Bool {
  bowl.id == BowlId { formula: prep.id }
    and is_weighed_by_formula(bowl.total, bowl.rows, prep.lines)
}

// The old starter is its share rounded up, or all that the jar holds. Its food makes up the rest.
pub spec fn is_feed_of(book: Book, bowl: Bowl) -> Bool {
  lines = book.starter.lines
  usual = (bowl.total * lines[0].percent).ceil_div(lines.sum(line => line.percent))
  bowl.id == BowlId { formula: starter_id }
    and bowl.rows.size == lines.size
    and is_in_full(bowl.rows)
    and bowl.rows[0].line == lines[0]
    and bowl.rows[0].planned == min(usual, book.starter.in_jar)
    and is_weighed_by_formula(bowl.total - bowl.rows[0].planned, bowl.rows[1..], lines[1..])
}

// It's planned at just what it held when it was marked.
pub spec fn is_as_marked(mark: Mark, bowl: Bowl) -> Bool {
  bowl.id == mark.bowl
    and bowl.total == mark.weights.sum()
    and bowl.rows.size == mark.lines.size
    and every at, row in bowl.rows {
      row.line == mark.lines[at] and row.planned == mark.weights[at] and row.is_made()
    }
}

pub spec fn is_blank_if_made(book: Book, bowl: Bowl) -> Bool {
  not book.is_marked(bowl.id) or not bowl.has_writing()
}

pub spec fn follows_a_mark(book: Book, bowl: Bowl) -> Bool {
  any mark in book.marks { is_as_marked(mark, bowl) }
}

// It's one of the bread's loads, made or not.
pub spec fn is_load_in(book: Book, bread: Bread, load: Bowl) -> Bool {
  if book.is_marked(load.id) {
    return load.id.formula == bread.id and follows_a_mark(book, load)
  }

  is_load_of(book, bread, load)
}

pub spec fn is_tonights_feed(book: Book, feed: Bowl, bowls: [Bowl]) -> Bool {
  if book.is_marked(feed_id) { return feed.id == feed_id and follows_a_mark(book, feed) }
  is_feed_of(book, feed) and covers_its_levains(book, feed, bowls)
}

pub spec fn follows_a_formula(book: Book, bowl: Bowl) -> Bool {
  if book.is_marked(bowl.id) {
    return follows_a_mark(book, bowl) and is_in_the_book(book, bowl.id)
  }

  (any bread in book.breads { is_load_of(book, bread, bowl) })
    or (any prep in book.preps { is_tub_of(prep, bowl) })
}

pub spec fn is_in_the_book(book: Book, id: BowlId) -> Bool {
  (any bread in book.breads { id.formula == bread.id })
    or (any prep in book.preps { id == BowlId { formula: prep.id } })
}

// The loaves that a bread's loads are planned to give, whether they're made or not.
pub spec fn planned_yield(bowls: [Bowl], formula: Id, scrapings: Int, piece: Int) -> Int {
  bowls.sum(bowl => if bowl.id.formula == formula {
    whole_loaves(bowl.total, scrapings, piece)
  } else {
    0
  })
}

pub spec fn bowl_count(bowls: [Bowl], formula: Id) -> Int {
  bowls.count(bowl => bowl.id.formula == formula)
}

// The loads come to just the order, unless those that are made come to more.
pub spec fn meets_order(book: Book, bowls: [Bowl], bread: Bread) -> Bool {
  planned_yield(bowls, bread.id, book.bowl_scrapings, piece_weight(bread))
      == max(bread.ordered, loaves_made(book, bread))
    and bowl_count(bowls, bread.id) == loads_made(book, bread) + fewest_loads(book, bread)
}

pub spec fn with_margin(needed: Int, spare: Allowance) -> Int {
  claim needed < 0 or result >= needed

  needed + (needed * spare).ceil_div(100_00)
}

// A tub makes what its doughs need, its margin and its scrapings. If they need none, it isn't made.
pub spec fn covers_its_doughs(book: Book, prep: Prep, tub: Bowl, bowls: [Bowl]) -> Bool {
  needed = total_drawn(bowls, :prep(prep.id), :planned)
  if needed > 0 {
    tub.total - book.tub_scrapings == with_margin(needed, prep.spare)
  } else {
    tub.total == 0
  }
}

pub spec fn covers_its_levains(book: Book, feed: Bowl, bowls: [Bowl]) -> Bool {
  feed.total - book.tub_scrapings - book.starter.kept - book.starter.to_sell
    == with_margin(total_drawn(bowls, :starter, :planned), book.starter.spare)
}

pub spec fn is_planned_tub(book: Book, prep: Prep, tub: Bowl, bowls: [Bowl]) -> Bool {
  if book.is_marked(tub.id) {
    return tub.id == BowlId { formula: prep.id } and follows_a_mark(book, tub)
  }

  is_tub_of(prep, tub) and covers_its_doughs(book, prep, tub, bowls)
}

// Every order is met, every levain and soaker is made or covers its doughs, every made bowl is
// there, and no bowl is there twice.
pub spec fn fills_the_book(book: Book, bowls: [Bowl]) -> Bool {
  (every bread in book.breads { meets_order(book, bowls, bread) })
    and (every prep in book.preps {
      any tub in bowls { is_planned_tub(book, prep, tub, bowls) }
    })
    and (every mark in book.marks {
      mark.bowl == feed_id or any bowl in bowls { bowl.id == mark.bowl }
    })
    and bowls.all_distinct(bowl => bowl.id)
}

// With nothing over, a bowl asks for its plan. Otherwise it asks for each row in proportion with
// the worst overpour, rounded down to a gram, and never below its planned weight.
pub spec fn asks_for_its_formula(rows: [Row]) -> Bool {
  if every row in rows { (row.written else 0) <= row.planned } {
    every row in rows { row.wanted == row.planned }
  } else {
    any lead in rows { leads_the_rescue(lead, rows) }
  }
}

pub spec fn leads_the_rescue(lead: Row, rows: [Row]) -> Bool {
  poured = lead.written else 0
  poured > lead.planned and every row in rows {
    row.wanted == max(row.planned, poured * row.line.percent / lead.line.percent)
      and ((row.written else 0) <= row.planned
        or (row.written else 0) * lead.line.percent <= poured * row.line.percent)
  }
}

pub spec fn has_same_needs(bowl: Bowl, other: Bowl) -> Bool {
  bowl.id == other.id
    and bowl.total == other.total
    and bowl.rows.size == other.rows.size
    and every at, row in bowl.rows {
      row.line == other.rows[at].line
        and row.needed == other.rows[at].needed
        and (not row.is_made() or row.planned == other.rows[at].planned)
    }
}

pub spec fn has_same_plan(bowl: Bowl, other: Bowl) -> Bool {
  bowl.id == other.id
    and bowl.total == other.total
    and bowl.rows.size == other.rows.size
    and every at, row in bowl.rows {
      row.line == other.rows[at].line
        and row.needed == other.rows[at].needed
        and row.planned == other.rows[at].planned
        and row.is_over_share == other.rows[at].is_over_share
    }
}

pub spec fn has_its_boxes(bowl: Bowl, weighings: [Weighing]) -> Bool {
  every row in bowl.rows { row.written == written_in(weighings, bowl.id, row.line.id) }
}

// The book alone settles the plan of the feed, and of every bowl that draws on no made tub.
pub spec fn moves_only_for_made_tubs(book: Book, bake: Bake) -> Bool {
  full = plan_in_full(book)
  (book.is_marked(feed_id) or is_fed_for(book, bake.feed, total_drawn(full, :starter, :planned)))
    and bake.bowls.size == full.size
    and every at, bowl in bake.bowls {
      has_same_needs(bowl, full[at])
        and ((any row in bowl.rows { has_made_tub(book, row.line.kind) })
          or every count, row in bowl.rows { row.planned == full[at].rows[count].planned })
    }
}

pub spec fn is_fed_for(book: Book, feed: Bowl, needed: Int) -> Bool {
  0 <= needed <= Int.max_value() and has_same_plan(feed, plan_feed(book, needed))
}

// What can be got out of a tub in the end, with any rescue of its own.
pub spec fn tub_gives(book: Book, tub: Bowl) -> Int {
  max(0, tub.rows.sum(row => row.target) - book.tub_scrapings)
}

// What the feed has for levains and their rescues. It's below zero if too much is set aside.
pub spec fn feed_gives(book: Book, feed: Bowl) -> Int {
  tub_gives(book, feed) - book.starter.kept - book.starter.to_sell
}

// The weight to pot up is the shop's order, or else all that's neither kept back nor in a levain.
pub spec fn potted(book: Book, bake: Bake) -> Int {
  poured = total_drawn(bake.bowls, :starter, :poured)
  min(book.starter.to_sell, max(0, tub_gives(book, bake.feed) - book.starter.kept - poured))
}

pub spec fn gets_all_it_wants(bowl: Bowl, kind: Kind) -> Bool {
  every row in bowl.rows { row.line.kind != kind or row.target == row.wanted }
}

// What's left of `supply` after what the bowls hold and their top-ups. It's below zero if they hold
// more than that.
pub spec fn spare_of(bowls: [Bowl], kind: Kind, supply: Int) -> Int {
  supply
    - total_drawn(bowls, kind, :planned)
    - total_drawn(bowls, kind, :over)
    + total_drawn(bowls, kind, :short_in_top_up)
}

// What's left of `supply` after what the bowls hold.
pub spec fn for_top_ups(bowls: [Bowl], kind: Kind, supply: Int) -> Int {
  supply
    - total_drawn(bowls, kind, :planned)
    - total_drawn(bowls, kind, :over)
    + total_drawn(bowls, kind, :under)
}

// Each top-up gets what it asks for, or else all that the ones before it have left.
pub spec fn are_topped_up_in_order(bowls: [Bowl], kind: Kind, left: Int) -> Bool {
  opaque
  every at, bowl in bowls {
    is_topped_up(bowl.rows, kind, left - total_drawn(bowls[..at], kind, :under))
  }
}

pub spec fn is_topped_up(rows: [Row], kind: Kind, left: Int) -> Bool {
  every at, row in rows {
    row.draw(kind, :short_in_top_up)
      == beyond(row.draw(kind, :under), left - rows_drawn(rows[..at], kind, :under))
  }
}

// As much of `asked` as can't be had from what's `left`.
pub spec fn beyond(asked: Int, left: Int) -> Int { max(0, asked - max(0, left)) }

// Top-ups get only what's left of `supply` after what the bowls hold, and rescues only what's left
// after that. None goes short while any is left.
pub spec fn is_rationed(bowls: [Bowl], kind: Kind, supply: Int) -> Bool {
  left = for_top_ups(bowls, kind, supply)
  (spare, given) = (max(0, spare_of(bowls, kind, supply)), total_drawn(bowls, kind, :extra))
  total_drawn(bowls, kind, :short_in_top_up) == beyond(total_drawn(bowls, kind, :under), left)
    and given <= spare
    and (given == spare or every bowl in bowls { gets_all_it_wants(bowl, kind) })
}

// All that the bowls are told to add of one kind of thing is there, after what they hold already.
pub spec fn adds_only_what_is_left(bowls: [Bowl], kind: Kind, supply: Int) -> Bool {
  to_add(bowls, kind) <= max(0, supply - in_bowls(bowls, kind))
}

// An empty box counts as weighed as planned.
pub spec fn in_bowls(bowls: [Bowl], kind: Kind) -> Int {
  bowls.sum(bowl => {
    bowl.rows.sum(row => if row.line.kind == kind { row.written else row.planned } else { 0 })
  })
}

pub spec fn to_add(bowls: [Bowl], kind: Kind) -> Int {
  bowls.sum(bowl => bowl.rows.sum(row => if row.line.kind == kind { row.to_add() } else { 0 }))
}

pub spec fn is_prep_served(book: Book, bowls: [Bowl], queue: [Turn], prep: Id) -> Bool {
  any tub in bowls {
    tub.id.formula == prep and is_served(bowls, queue, :prep(prep), tub_gives(book, tub))
  }
}

pub spec fn has_all_from_the_stores(bowl: Bowl) -> Bool {
  gets_all_it_wants(bowl, :flour)
    and gets_all_it_wants(bowl, :water)
    and gets_all_it_wants(bowl, :other)
}

// Whether those weighings leave an overpour in the bowl that takes more than `grams` of `line` to
// match.
pub spec fn calls_for_more(bowl: Bowl, line: Line, grams: Int, weighings: [Weighing]) -> Bool {
  any lead in bowl.rows {
    poured = written_in(weighings, bowl.id, lead.line.id) else 0
    poured > lead.planned and poured * line.percent / lead.line.percent > grams
  }
}

// Whether it called for more than that after the first `count` weighings, and after each one since.
pub spec fn has_needed_more(
  bowl: Bowl,
  line: Line,
  grams: Int,
  weighings: [Weighing],
  count: Int,
) -> Bool {
  every end in count..=weighings.size { calls_for_more(bowl, line, grams, weighings[..end]) }
}

// While a bowl goes without a gram that it has needed ever since some weighing, no bowl gets a gram
// that it came to need later.
pub spec fn are_served_in_turn(bowls: [Bowl], kind: Kind, weighings: [Weighing]) -> Bool {
  every count in 0..=weighings.size {
    (every bowl in bowls {
      every row in bowl.rows {
        row.line.kind != kind or not has_needed_more(bowl, row.line, row.target, weighings, count)
      }
    })
      or every bowl in bowls {
        every row in bowl.rows {
          row.draw(kind, :extra) == 0
            or has_needed_more(bowl, row.line, row.target - 1, weighings, count)
        }
      }
  }
}

// Going through the book's formulas finds every bowl.
pub spec fn is_laid_out(book: Book, bake: Bake) -> Bool {
  (every bread in book.breads { bread.id != bake.feed.id.formula })
    and (every prep in book.preps {
      prep.id != bake.feed.id.formula and has_one_bowl(bake.bowls, prep.id)
    })
    and every bowl in bake.bowls {
      (any bread in book.breads { bread.id == bowl.id.formula })
        or (any prep in book.preps { prep.id == bowl.id.formula })
    }
}

pub spec fn has_one_bowl(bowls: [Bowl], formula: Id) -> Bool {
  every bowl in bowls {
    every other in bowls {
      if bowl.id.formula == formula and other.id.formula == formula { bowl == other }
    }
  }
}

// The plan's promises, as they're met by going through the book.
pub spec fn is_planned(book: Book, bake: Bake) -> Bool {
  is_tonights_feed(book, bake.feed, bake.bowls)
    and (every bread in book.breads { has_its_loads(book, bake.bowls, bread) })
    and (every prep in book.preps { has_its_tub(book, bake.bowls, prep) })
}

pub spec fn has_its_loads(book: Book, bowls: [Bowl], bread: Bread) -> Bool {
  every load in bowls { load.id.formula != bread.id or is_load_in(book, bread, load) }
}

pub spec fn has_its_tub(book: Book, bowls: [Bowl], prep: Prep) -> Bool {
  suits_a_prep(prep.lines) and every tub in bowls {
    tub.id.formula != prep.id or is_planned_tub(book, prep, tub, bowls)
  }
}

pub proof fn promises_hold_by_formula(book: Book, bake: Bake) {
  require is_well_formed(book) and fills_the_book(book, bake.bowls)
  require is_tonights_feed(book, bake.feed, bake.bowls)
  require every bowl in bake.bowls { follows_a_formula(book, bowl) }
  claim is_laid_out(book, bake)
  claim is_planned(book, bake)
}

// The rescues' promises, as they're met by going forward from the jar.
pub spec fn is_rescued(book: Book, bake: Bake) -> Bool {
  is_restored(bake.feed)
    and (every bowl in bake.bowls { is_restored(bowl) })
    and is_queue_of([bake.feed], bake.feed_queue)
    and is_queue_of(bake.bowls, bake.queue)
    and is_served([bake.feed], bake.feed_queue, :jar, book.starter.in_jar)
    and is_served(bake.bowls, bake.queue, :starter, feed_gives(book, bake.feed))
    and every prep in book.preps { is_prep_served(book, bake.bowls, bake.queue, prep.id) }
}

pub spec fn is_restored(bowl: Bowl) -> Bool {
  asks_for_its_formula(bowl.rows) and has_all_from_the_stores(bowl)
}

pub spec fn is_served(bowls: [Bowl], queue: [Turn], kind: Kind, supply: Int) -> Bool {
  is_rationed(bowls, kind, supply)
    and are_topped_up_in_order(bowls, kind, for_top_ups(bowls, kind, supply))
    and are_given_their_turns(bowls, queue, kind, spare_of(bowls, kind, supply))
}

pub spec fn are_given_their_turns(bowls: [Bowl], queue: [Turn], kind: Kind, spare: Int) -> Bool {
  every at, bowl in bowls {
    every count, row in bowl.rows {
      row.line.kind != kind
        or row.extra() == given_to(queue, Spot { bowl: at, row: count }, kind, spare)
    }
  }
}

// Each bowl draws only on the stage before its own.
pub spec fn is_in_stages(book: Book, bake: Bake) -> Bool {
  takes_only(bake.feed, :jar)
    and bake.feed.rows.size > 0
    and rows_drawn(bake.feed.rows, :jar, :planned) == bake.feed.rows[0].planned
    and (every prep in book.preps {
      every tub in bake.bowls { tub.id.formula != prep.id or takes_only(tub, :starter) }
    })
    and every bread in book.breads {
      every load in bake.bowls { load.id.formula != bread.id or takes_only_preps(book, load) }
    }
}

pub spec fn takes_only(bowl: Bowl, kind: Kind) -> Bool {
  every row in bowl.rows { not row.line.kind.is_from_tub() or row.line.kind == kind }
}

pub spec fn takes_only_preps(book: Book, bowl: Bowl) -> Bool {
  every row in bowl.rows {
    not row.line.kind.is_from_tub() or any prep in book.preps { row.line.kind == :prep(prep.id) }
  }
}

pub proof fn bowls_keep_to_their_stages(book: Book, bake: Bake) {
  require is_well_formed(book) and is_planned(book, bake)
  claim is_in_stages(book, bake)

  prove bake.feed.rows.size > 0 and bake.feed.rows[0].line.kind == :jar
  prove every at, row in bake.feed.rows { at == 0 or not row.line.kind.is_from_tub() }
  prove rows_drawn(bake.feed.rows[1..], :jar, :planned) == 0
}
