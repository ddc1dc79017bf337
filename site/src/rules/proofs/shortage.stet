// Lemmas that carry the plan's promises through a shortage.
part of shortage

// They're the same bowls, apart from what's planned for those that are still to make.
pub spec fn are_replanned(bowls: [Bowl], others: [Bowl]) -> Bool {
  bowls.size == others.size and every at, bowl in bowls { has_same_needs(bowl, others[at]) }
}

// It takes just as much from every other tub, and still makes its weight.
spec fn is_cut_back(bowl: Bowl, other: Bowl, kind: Kind) -> Bool {
  has_same_needs(bowl, other) and makes_up_its_weight(bowl) and every at, row in bowl.rows {
    row.line.kind == kind or not row.line.kind.is_made() or row.planned == other.rows[at].planned
  }
}

spec fn is_cut_row(row: Row, other: Row, kind: Kind) -> Bool {
  row.line == other.line
    and row.needed == other.needed
    and (other.draw(kind, :needed) > 0 or row == other)
}

spec fn takes_a_share(row: Row, kind: Kind, needs: [Int], shares: [Int]) -> Bool {
  row.draw(kind, :needed) == 0 or any at in 0..min(needs.size, shares.size) {
    row.needed == needs[at] and row.planned == shares[at]
  }
}

spec fn needs_of(rows: [Row], kind: Kind) -> [Int] {
  rows.map(row => row.draw(kind, :needed)).filter(grams => grams > 0)
}

spec fn all_needs(bowls: [Bowl], kind: Kind) -> [Int] {
  bowls.flat_map(bowl => needs_of(bowl.rows, kind))
}

proof fn needs_add_up(bowls: [Bowl], kind: Kind) {
  claim all_needs(bowls, kind).sum() == total_drawn(bowls, kind, :needed)

  if bowls.last() is some(last) { needs_add_up(bowls[..bowls.size - 1], kind) }
}

proof fn bowls_come_in_order(bowls: [Bowl], kind: Kind, at: Int) {
  require 0 <= at < bowls.size
  claim all_needs(bowls[..at + 1], kind)
    == all_needs(bowls[..at], kind) + needs_of(bowls[at].rows, kind)
  claim all_needs(bowls, kind)
    == all_needs(bowls[..at + 1], kind) + all_needs(bowls[at + 1..], kind)
}

proof fn rows_come_in_order(rows: [Row], kind: Kind, at: Int) {
  require 0 <= at < rows.size

  spec need = rows[at].draw(kind, :needed)
  spec before = needs_of(rows[..at], kind).size
  claim needs_of(rows[..at + 1], kind).size == before + if need > 0 { 1 } else { 0 }
  claim if need > 0 { needs_of(rows, kind).get(before) == need }
}

// Whether they're planned to take as much of one kind of thing, row by row.
pub spec fn plan_alike(bowls: [Bowl], others: [Bowl], kind: Kind) -> Bool {
  bowls.size == others.size and every at, bowl in bowls {
    bowl.rows.size == others[at].rows.size and every count, row in bowl.rows {
      row.line.kind != kind or row.planned == others[at].rows[count].planned
    }
  }
}

pub proof fn replanning_keeps_the_draws(bowls: [Bowl], others: [Bowl], kind: Kind) {
  require are_replanned(bowls, others)
  claim total_drawn(bowls, kind, :taken) == total_drawn(others, kind, :taken)
  claim total_drawn(bowls, kind, :needed) == total_drawn(others, kind, :needed)
  claim if plan_alike(bowls, others, kind) {
    total_drawn(bowls, kind, :planned) == total_drawn(others, kind, :planned)
  }

  prove every at, bowl in bowls {
    rows_drawn(bowl.rows, kind, :taken) == rows_drawn(others[at].rows, kind, :taken)
  }

  prove every at, bowl in bowls {
    rows_drawn(bowl.rows, kind, :needed) == rows_drawn(others[at].rows, kind, :needed)
  }

  if plan_alike(bowls, others, kind) {
    prove every at, bowl in bowls {
      rows_drawn(bowl.rows, kind, :planned) == rows_drawn(others[at].rows, kind, :planned)
    }
  }
}

pub proof fn planning_alike_keeps_the_shares(
  bowls: [Bowl],
  others: [Bowl],
  kind: Kind,
  supply: Int,
) {
  require are_replanned(bowls, others) and plan_alike(bowls, others, kind)
  require is_eked_out(others, kind, supply)
  claim is_eked_out(bowls, kind, supply)

  replanning_keeps_the_draws(bowls, others, kind)
}

proof fn full_rows_draw_their_needs(bowls: [Bowl], kind: Kind) {
  require kind.is_made() and every bowl in bowls { gets_its_share(bowl, kind) }
  claim total_drawn(bowls, kind, :planned)
    == total_drawn(bowls, kind, :taken) + total_drawn(bowls, kind, :needed)

  prove every bowl in bowls {
    rows_drawn(bowl.rows, kind, :planned)
      == rows_drawn(bowl.rows, kind, :taken) + rows_drawn(bowl.rows, kind, :needed)
  }
}

spec fn gets_its_share(bowl: Bowl, kind: Kind) -> Bool {
  every row in bowl.rows { row.line.kind != kind or row.lack() == 0 }
}

pub proof fn replanning_keeps_the_promises(book: Book, bowls: [Bowl], others: [Bowl]) {
  require are_replanned(bowls, others)
  require every other in others { follows_a_formula(book, other) }
  claim every bowl in bowls { follows_a_formula(book, bowl) }

  prove every at, bowl in bowls { follows_a_formula(book, bowl) } by {
    same_needs_follow_the_formula(book, bowl, others[at])
  }
}

pub proof fn replanning_fills_the_book(book: Book, bowls: [Bowl], others: [Bowl]) {
  require are_replanned(bowls, others) and fills_the_book(book, others)
  require every prep in book.preps {
    book.is_marked(BowlId { formula: prep.id }) or plan_alike(bowls, others, :prep(prep.id))
  }

  claim fills_the_book(book, bowls)

  prove every formula: Id { bowl_count(bowls, formula) == bowl_count(others, formula) }
  prove every formula: Id, scrapings: Int, piece: Int {
    planned_yield(bowls, formula, scrapings, piece)
      == planned_yield(others, formula, scrapings, piece)
  }

  prove every prep in book.preps {
    every at, tub in others {
      if is_planned_tub(book, prep, tub, others) { is_planned_tub(book, prep, bowls[at], bowls) }
    }
  } by {
    replanning_keeps_the_draws(bowls, others, :prep(prep.id))
  }
}

proof fn same_needs_follow_the_formula(book: Book, bowl: Bowl, other: Bowl) {
  require has_same_needs(bowl, other) and follows_a_formula(book, other)
  claim follows_a_formula(book, bowl)
}
