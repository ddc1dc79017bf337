// What the sharing of a made tub promises, and the plans of the bowls that go short of it.
import ../book { Book, Kind, starter_id }
import ../bowls { Bake, Bowl, BowlId, Row, feed_id, total_drawn }
import ../marks { Mark, scooped_from }
import ../plan { plan_bake, plan_feed, plan_in_full }
import ../rounding { is_rounded_part }
import ../weighings { Weighing, written_in }
import ./planning { has_same_needs, has_same_plan, is_in_full }
import ./supplies { in_bowls, to_add }

// A made tub that's short is shared by need, around any box that holds more than its share. Only
// what's beyond a full need is an overpour.
pub spec fn shares_made_tubs_by_need(book: Book, bake: Bake) -> Bool {
  keeps_within_made_tubs(book, bake.bowls) and every bowl in bake.bowls {
    every row in bowl.rows { row.is_overpoured() == row.is_too_much(row.written) }
  }
}

// This is the harm that the sharing and the serving have to rule out between them. It's the only
// term that counts plans, top-ups and rescues together.
pub spec fn never_overspends_a_made_tub(book: Book, bake: Bake) -> Bool {
  every tub in book.marks {
    not is_a_tub(book, tub) or is_not_overspent(book, tub, bake.bowls)
  }
}

// What's in a made bowl or written in a box has left the tub. All that she's still to weigh from it
// is there to give.
pub spec fn is_not_overspent(book: Book, tub: Mark, bowls: [Bowl]) -> Bool {
  kind = scooped_from(tub.bowl.formula)
  poured = total_drawn(bowls, kind, :poured)
  in_bowls(bowls, kind) + to_add(bowls, kind) - poured <= max(0, made_tub_gives(book, tub) - poured)
}

// What she writes only moves planned weights in bowls that draw on a made tub, and no top-up or
// rescue moves any.
pub spec fn writing_moves_only_shares(book: Book, written: [Weighing], bake: Bake) -> Bool {
  moves_only_for_made_tubs(book, bake)
    and every id: BowlId { shows_plan(bake, plan_bake(book, written), id) }
}

pub spec fn shows_plan(bake: Bake, plan: Bake, id: BowlId) -> Bool {
  planned = plan.bowl(id) else return bake.bowl(id) is none
  bake.bowl(id) is some(bowl) and has_same_plan(bowl, planned)
}

// Bowls only go short of tubs that are made, and each of those is shared as it should be.
pub spec fn keeps_within_made_tubs(book: Book, bowls: [Bowl]) -> Bool {
  opaque
  (every mark in book.marks {
    not is_a_tub(book, mark)
      or is_tub_shared(bowls, scooped_from(mark.bowl.formula), made_tub_gives(book, mark))
  })
    and every bowl in bowls {
      makes_up_its_weight(bowl) and every row in bowl.rows {
        row.short_in_plan() == 0 or has_made_tub(book, row.line.kind)
      }
    }
}

pub spec fn is_a_tub(book: Book, mark: Mark) -> Bool {
  every bread in book.breads { bread.id != mark.bowl.formula }
}

pub spec fn has_made_tub(book: Book, kind: Kind) -> Bool {
  any mark in book.marks {
    is_a_tub(book, mark) and scooped_from(mark.bowl.formula) == kind
  }
}

pub spec fn made_tub_gives(book: Book, tub: Mark) -> Int {
  max(0, tub.weights.sum() - book.tub_scrapings)
    - if tub.bowl.formula == starter_id { book.starter.kept + book.starter.to_sell } else { 0 }
}

// The bowls that share a made tub get all that they need, or else all that the others have left of
// `supply`.
pub spec fn is_tub_shared(bowls: [Bowl], kind: Kind, supply: Int) -> Bool {
  (left, asked) = (supply - total_drawn(bowls, kind, :taken), total_drawn(bowls, kind, :asked))
  total_drawn(bowls, kind, :share) == min(max(0, left), asked)
    and every bowl in bowls { gets_its_shares(bowl, kind, left, asked) }
}

pub spec fn gets_its_shares(bowl: Bowl, kind: Kind, left: Int, asked: Int) -> Bool {
  every row in bowl.rows { row.line.kind != kind or has_its_share(row, left, asked) }
}

// A box either holds no more than its share, or keeps what it holds.
pub spec fn has_its_share(row: Row, left: Int, asked: Int) -> Bool {
  need = row.needed else return true
  if row.is_over_share { return keeps_its_box(row, left, asked) }
  (row.written else 0) <= row.planned and is_share_by_need(row.planned, need, left, asked)
}

pub spec fn is_share_by_need(grams: Int, need: Int, left: Int, asked: Int) -> Bool {
  if asked <= max(0, left) {
    grams == need
  } else {
    is_rounded_part(grams, max(0, left), need, asked)
  }
}

// It's planned at what it holds, up to its full need, and that's no less than a share would be.
pub spec fn keeps_its_box(row: Row, left: Int, asked: Int) -> Bool {
  row.written is some(holds)
    and row.needed is some(need)
    and row.planned == min(holds, need)
    and is_at_least_a_share(holds, need, left, asked)
}

pub spec fn is_at_least_a_share(grams: Int, need: Int, left: Int, asked: Int) -> Bool {
  opaque
  grams >= need or (left <= asked and grams * asked >= max(0, left) * need)
}

// A bowl that goes short of a tub makes up for it from the stores, and any other is planned in
// full.
pub spec fn makes_up_its_weight(bowl: Bowl) -> Bool {
  if bowl.is_short_in_plan() {
    stores_make_up_the_rest(bowl.total, bowl.rows)
  } else {
    is_in_full(bowl.rows)
  }
}

pub spec fn stores_make_up_the_rest(total: Int, rows: [Row]) -> Bool {
  rest = total - rows.sum(row => row.from_tubs())
  whole = rows.sum(row => row.stores_percent())
  every row in rows {
    row.line.kind.is_from_tub() or is_rounded_part(row.planned, rest, row.line.percent, whole)
  }
}

pub spec fn has_its_boxes(bowl: Bowl, weighings: [Weighing]) -> Bool {
  every row in bowl.rows { row.written == written_in(weighings, bowl.id, row.line.id) }
}

// The book alone settles the plan of the feed, and of every bowl that draws on no made tub.
pub spec fn moves_only_for_made_tubs(book: Book, bake: Bake) -> Bool {
  full = plan_in_full(book)
  (book.is_marked(feed_id) or is_fed_for(book, bake.feed, total_drawn(full, :starter, :planned)))
    and bake.bowls.size == full.size
    and every at, bowl in bake.bowls {
      has_same_needs(bowl, full[at])
        and ((any row in bowl.rows { has_made_tub(book, row.line.kind) })
          or every count, row in bowl.rows { row.planned == full[at].rows[count].planned })
    }
}

pub spec fn is_fed_for(book: Book, feed: Bowl, needed: Int) -> Bool {
  0 <= needed <= Int.max_value() and has_same_plan(feed, plan_feed(book, needed))
}
