// What the plan promises: every bowl follows its formula or its mark, and they fill the orders.
import ../book { Allowance, Book, Bread, Id, Line, Prep, starter_id }
import ../bowls { Bake, Bowl, BowlId, Row, feed_id, total_drawn }
import ../marks { Mark }
import ../plan { piece_weight }
import ../rounding { is_rounded_part }

// Each bowl is weighed out by its formula or its mark. An unmade feed covers its levains too.
pub spec fn ingredients_add_up(book: Book, bake: Bake) -> Bool {
  is_tonights_feed(book, bake.feed, bake.bowls)
    and every bowl in bake.bowls { follows_a_formula(book, bowl) }
}

// The rows are the formula's lines, and each one's need is less than a gram from its part of
// `total`.
pub spec fn is_weighed_by_formula(total: Int, rows: [Row], lines: [Line]) -> Bool {
  rows.size == lines.size and every at, row in rows {
    row.line == lines[at]
      and row.needed is some(grams)
      and is_rounded_part(grams, total, row.line.percent, lines.sum(line => line.percent))
  }
}

// Each row is planned at just what it needs.
pub spec fn is_in_full(rows: [Row]) -> Bool {
  every row in rows { (row.needed else row.planned) == row.planned }
}

// The whole loaves in a load's dough, less its scrapings.
pub spec fn whole_loaves(total: Int, scrapings: Int, piece: Int) -> Int {
  opaque

  claim result >= 0

  if piece > 0 { max(0, total - scrapings) / piece } else { 0 }
}

pub spec fn loaves_made(book: Book, bread: Bread) -> Int {
  claim result >= 0

  book.marks.sum(mark => if mark.bowl.formula == bread.id {
    whole_loaves(mark.weights.sum(), book.bowl_scrapings, piece_weight(bread))
  } else {
    0
  })
}

pub spec fn loads_made(book: Book, bread: Bread) -> Int {
  book.marks.count(mark => mark.bowl.formula == bread.id)
}

pub spec fn rest_of_order(book: Book, bread: Bread) -> Int {
  max(0, bread.ordered - loaves_made(book, bread))
}

pub spec fn fewest_loads(book: Book, bread: Bread) -> Int {
  rest_of_order(book, bread)
    .ceil_div(max(1, (book.mixer - book.bowl_scrapings) / piece_weight(bread)))
}

// A load that's still to mix is a whole number of loaves, and an even part of the rest of the
// order. It fits the mixer, unless a single loaf doesn't.
pub spec fn is_load_of(book: Book, bread: Bread, bowl: Bowl) -> Bool {
  bowl.id.formula == bread.id
    and is_even_load(book, bread, bowl.total)
    and is_weighed_by_formula(bowl.total, bowl.rows, bread.lines)
    and bowl.total <= max(book.mixer, piece_weight(bread) + book.bowl_scrapings)
}

pub spec fn is_even_load(book: Book, bread: Bread, total: Int) -> Bool {
  opaque
  loaves = (total - book.bowl_scrapings) / piece_weight(bread)
  total == loaves * piece_weight(bread) + book.bowl_scrapings
    and is_rounded_part(loaves, rest_of_order(book, bread), 1, fewest_loads(book, bread))
}

pub spec fn is_tub_of(prep: Prep, bowl: Bowl) -> Bool {
  bowl.id == BowlId { formula: prep.id }
    and is_weighed_by_formula(bowl.total, bowl.rows, prep.lines)
}

// The old starter is its part rounded up, or all that the jar holds. Its food makes up the rest.
pub spec fn is_feed_of(book: Book, bowl: Bowl) -> Bool {
  lines = book.starter.lines
  usual = (bowl.total * lines[0].percent).ceil_div(lines.sum(line => line.percent))
  bowl.id == BowlId { formula: starter_id }
    and bowl.rows.size == lines.size
    and is_in_full(bowl.rows)
    and bowl.rows[0].line == lines[0]
    and bowl.rows[0].planned == min(usual, book.starter.in_jar)
    and is_weighed_by_formula(bowl.total - bowl.rows[0].planned, bowl.rows[1..], lines[1..])
}

// It's planned at just what it held when it was marked.
pub spec fn is_as_marked(mark: Mark, bowl: Bowl) -> Bool {
  bowl.id == mark.bowl
    and bowl.total == mark.weights.sum()
    and bowl.rows.size == mark.lines.size
    and every at, row in bowl.rows {
      row.line == mark.lines[at] and row.planned == mark.weights[at] and row.is_made()
    }
}

pub spec fn follows_a_mark(book: Book, bowl: Bowl) -> Bool {
  any mark in book.marks { is_as_marked(mark, bowl) }
}

// It's one of the bread's loads, made or not.
pub spec fn is_load_in(book: Book, bread: Bread, load: Bowl) -> Bool {
  if book.is_marked(load.id) {
    return load.id.formula == bread.id and follows_a_mark(book, load)
  }

  is_load_of(book, bread, load)
}

pub spec fn is_tonights_feed(book: Book, feed: Bowl, bowls: [Bowl]) -> Bool {
  if book.is_marked(feed_id) { return feed.id == feed_id and follows_a_mark(book, feed) }
  is_feed_of(book, feed) and covers_its_levains(book, feed, bowls)
}

pub spec fn follows_a_formula(book: Book, bowl: Bowl) -> Bool {
  if book.is_marked(bowl.id) {
    return follows_a_mark(book, bowl) and is_in_the_book(book, bowl.id)
  }

  (any bread in book.breads { is_load_of(book, bread, bowl) })
    or (any prep in book.preps { is_tub_of(prep, bowl) })
}

pub spec fn is_in_the_book(book: Book, id: BowlId) -> Bool {
  (any bread in book.breads { id.formula == bread.id })
    or (any prep in book.preps { id == BowlId { formula: prep.id } })
}

// The loaves that a bread's loads are planned to give, whether they're made or not.
pub spec fn planned_yield(bowls: [Bowl], formula: Id, scrapings: Int, piece: Int) -> Int {
  bowls.sum(bowl => if bowl.id.formula == formula {
    whole_loaves(bowl.total, scrapings, piece)
  } else {
    0
  })
}

pub spec fn bowl_count(bowls: [Bowl], formula: Id) -> Int {
  bowls.count(bowl => bowl.id.formula == formula)
}

// The loads come to just the order, unless those that are made come to more.
pub spec fn meets_order(book: Book, bowls: [Bowl], bread: Bread) -> Bool {
  planned_yield(bowls, bread.id, book.bowl_scrapings, piece_weight(bread))
      == max(bread.ordered, loaves_made(book, bread))
    and bowl_count(bowls, bread.id) == loads_made(book, bread) + fewest_loads(book, bread)
}

pub spec fn with_margin(needed: Int, spare: Allowance) -> Int {
  claim needed < 0 or result >= needed

  needed + (needed * spare).ceil_div(100_00)
}

// A tub makes what its doughs need, its margin and its scrapings. If they need none, it's empty.
pub spec fn covers_its_doughs(book: Book, prep: Prep, tub: Bowl, bowls: [Bowl]) -> Bool {
  needed = total_drawn(bowls, :prep(prep.id), :planned)
  if needed > 0 {
    tub.total - book.tub_scrapings == with_margin(needed, prep.spare)
  } else {
    tub.total == 0
  }
}

pub spec fn covers_its_levains(book: Book, feed: Bowl, bowls: [Bowl]) -> Bool {
  feed.total - book.tub_scrapings - book.starter.kept - book.starter.to_sell
    == with_margin(total_drawn(bowls, :starter, :planned), book.starter.spare)
}

pub spec fn is_planned_tub(book: Book, prep: Prep, tub: Bowl, bowls: [Bowl]) -> Bool {
  if book.is_marked(tub.id) {
    return tub.id == BowlId { formula: prep.id } and follows_a_mark(book, tub)
  }

  is_tub_of(prep, tub) and covers_its_doughs(book, prep, tub, bowls)
}

// Every order is met, every levain and soaker is made or covers its doughs, every made bowl is
// there, and no bowl is there twice.
pub spec fn fills_the_book(book: Book, bowls: [Bowl]) -> Bool {
  (every bread in book.breads { meets_order(book, bowls, bread) })
    and (every prep in book.preps {
      any tub in bowls { is_planned_tub(book, prep, tub, bowls) }
    })
    and (every mark in book.marks {
      mark.bowl == feed_id or any bowl in bowls { bowl.id == mark.bowl }
    })
    and bowls.all_distinct(bowl => bowl.id)
}

pub spec fn has_same_needs(bowl: Bowl, other: Bowl) -> Bool {
  bowl.id == other.id
    and bowl.total == other.total
    and bowl.rows.size == other.rows.size
    and every at, row in bowl.rows {
      row.line == other.rows[at].line
        and row.needed == other.rows[at].needed
        and (not row.is_made() or row.planned == other.rows[at].planned)
    }
}

pub spec fn has_same_plan(bowl: Bowl, other: Bowl) -> Bool {
  bowl.id == other.id
    and bowl.total == other.total
    and bowl.rows.size == other.rows.size
    and every at, row in bowl.rows {
      row.line == other.rows[at].line
        and row.needed == other.rows[at].needed
        and row.planned == other.rows[at].planned
        and row.is_over_share == other.rows[at].is_over_share
    }
}

// Whether they're the same bowls as planned.
pub spec fn have_same_plans(bowls: [Bowl], others: [Bowl]) -> Bool {
  bowls.size == others.size and every at, bowl in bowls { has_same_plan(bowl, others[at]) }
}
