// Lemmas that carry the plan's promises through the sharing of made tubs.
part of replanning

// They're the same bowls, apart from what's planned for those that are still to make.
pub spec fn are_replanned(bowls: [Bowl], others: [Bowl]) -> Bool {
  bowls.size == others.size and every at, bowl in bowls { has_same_needs(bowl, others[at]) }
}

// It has the same boxes, and takes just as much from every other tub.
spec fn is_cut_back(bowl: Bowl, other: Bowl, kind: Kind) -> Bool {
  has_same_needs(bowl, other) and every at, row in bowl.rows {
    row.written == other.rows[at].written
      and (row.line.kind == kind or not row.line.kind.is_from_tub() or row == other.rows[at])
  }
}

spec fn is_cut_row(row: Row, other: Row, kind: Kind) -> Bool {
  is_recut(row, other) and (other.line.kind == kind or row == other)
}

spec fn takes_the_shares(rows: [Row], kind: Kind, shares: [Row]) -> Bool {
  (every row in rows { row.line.kind != kind or shares.has(row) }) and every part: Part {
    rows_drawn(rows, kind, part) == rows_drawn(shares, kind, part)
  }
}

spec fn takers_in(rows: [Row], kind: Kind) -> [Row] { rows.filter(row => row.line.kind == kind) }

spec fn all_takers(bowls: [Bowl], kind: Kind) -> [Row] {
  bowls.flat_map(bowl => takers_in(bowl.rows, kind))
}

proof fn bowls_come_in_order(bowls: [Bowl], kind: Kind, at: Int) {
  require 0 <= at < bowls.size
  claim all_takers(bowls[..at + 1], kind)
    == all_takers(bowls[..at], kind) + takers_in(bowls[at].rows, kind)
  claim all_takers(bowls, kind)
    == all_takers(bowls[..at + 1], kind) + all_takers(bowls[at + 1..], kind)
}

proof fn rows_come_in_order(rows: [Row], kind: Kind, at: Int) {
  require 0 <= at < rows.size

  spec is_taker = rows[at].line.kind == kind
  spec before = takers_in(rows[..at], kind).size
  claim takers_in(rows[..at + 1], kind).size == before + if is_taker { 1 } else { 0 }
  claim if is_taker { takers_in(rows, kind).get(before) == rows[at] }
}

// Whether they're planned to take as much of one kind of thing, row by row.
pub spec fn plan_alike(bowls: [Bowl], others: [Bowl], kind: Kind) -> Bool {
  bowls.size == others.size and every at, bowl in bowls {
    bowl.rows.size == others[at].rows.size and every count, row in bowl.rows {
      row.line.kind != kind or row.planned == others[at].rows[count].planned
    }
  }
}

// Whether their boxes of it hold and keep the same, too.
pub spec fn share_alike(bowls: [Bowl], others: [Bowl], kind: Kind) -> Bool {
  bowls.size == others.size and every at, bowl in bowls {
    bowl.rows.size == others[at].rows.size and every count, row in bowl.rows {
      other = others[at].rows[count]
      row.line.kind != kind
        or (row.planned == other.planned
          and row.written == other.written
          and row.is_over_share == other.is_over_share)
    }
  }
}

pub proof fn replanning_keeps_the_draws(bowls: [Bowl], others: [Bowl], kind: Kind) {
  require are_replanned(bowls, others) and plan_alike(bowls, others, kind)
  claim total_drawn(bowls, kind, :planned) == total_drawn(others, kind, :planned)

  prove every at, bowl in bowls {
    rows_drawn(bowl.rows, kind, :planned) == rows_drawn(others[at].rows, kind, :planned)
  }
}

pub proof fn sharing_alike_keeps_the_shares(
  bowls: [Bowl],
  others: [Bowl],
  kind: Kind,
  supply: Int,
) {
  require are_replanned(bowls, others) and share_alike(bowls, others, kind)
  require is_tub_shared(others, kind, supply)
  claim is_tub_shared(bowls, kind, supply)

  // The sharing rests on just these three sums.
  sharing_alike_keeps_a_draw(bowls, others, kind, :taken)
  sharing_alike_keeps_a_draw(bowls, others, kind, :asked)
  sharing_alike_keeps_a_draw(bowls, others, kind, :share)
}

proof fn sharing_alike_keeps_a_draw(bowls: [Bowl], others: [Bowl], kind: Kind, part: Part) {
  require are_replanned(bowls, others) and share_alike(bowls, others, kind)
  require part is :taken | :asked | :share
  claim total_drawn(bowls, kind, part) == total_drawn(others, kind, part)

  prove every at, bowl in bowls {
    rows_drawn(bowl.rows, kind, part) == rows_drawn(others[at].rows, kind, part)
  }
}

spec fn awaits_sharing(bowl: Bowl, kind: Kind) -> Bool {
  every row in bowl.rows {
    row.line.kind != kind or (row.short_in_plan() == 0 and not row.is_over_share)
  }
}

pub proof fn replanning_keeps_the_promises(book: Book, bowls: [Bowl], others: [Bowl]) {
  require are_replanned(bowls, others)
  require every other in others { follows_a_formula(book, other) }
  claim every bowl in bowls { follows_a_formula(book, bowl) }

  prove every at, bowl in bowls { follows_a_formula(book, bowl) } by {
    same_needs_follow_the_formula(book, bowl, others[at])
  }
}

pub proof fn replanning_fills_the_book(book: Book, bowls: [Bowl], others: [Bowl]) {
  require are_replanned(bowls, others) and fills_the_book(book, others)
  require every prep in book.preps {
    book.is_marked(BowlId { formula: prep.id }) or plan_alike(bowls, others, :prep(prep.id))
  }

  claim fills_the_book(book, bowls)

  prove every formula: Id { bowl_count(bowls, formula) == bowl_count(others, formula) }
  prove every formula: Id, scrapings: Int, piece: Int {
    planned_yield(bowls, formula, scrapings, piece)
      == planned_yield(others, formula, scrapings, piece)
  }

  prove every prep in book.preps {
    every at, tub in others {
      if is_planned_tub(book, prep, tub, others) { is_planned_tub(book, prep, bowls[at], bowls) }
    }
  } by {
    if not book.is_marked(BowlId { formula: prep.id }) {
      replanning_keeps_the_draws(bowls, others, :prep(prep.id))
    }
  }
}

proof fn same_needs_follow_the_formula(book: Book, bowl: Bowl, other: Bowl) {
  require has_same_needs(bowl, other) and follows_a_formula(book, other)
  claim follows_a_formula(book, bowl)
}
