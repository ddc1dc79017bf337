// Explains what a made tub has left, and the weights in the bowls that go short of it.
import ../rules/book { Book, Kind }
import ../rules/bowls { Bowl, Row, total_drawn }
import ../rules/fields { cell_of }
import ../rules/marks { Mark, scooped_from }
import ../rules/promises/sharing { made_tub_gives, stores_make_up_the_rest }
import ../rules/promises/supplies { beyond }
import ../rules/rounding { is_rounded_part }
import ./arithmetic { Exact }
import ./entered {
  is_ready_to_share, shows_bakehouse, shows_boxes, shows_mark, shows_percents, shows_remainder,
  shows_short_in_plan, shows_weight, shows_weights, shows_written,
}
import ./ledger { Ledger, Step, at_most, minus, not_below_zero, over, plus, times }
import ./sums { has_sources, later_entries_change_no_sum, value_in }
import ./tallies { tallied }
import ./tub_supply { for_the_bowls }

pub fn enter_remainder(edit ledger: Ledger, book: Book, tub: Mark, takers: [Bowl]) {
  spec supply = made_tub_gives(book, tub)
  proved require shows_bakehouse(ledger, book) and shows_mark(ledger, tub)
  proved require every bowl in takers {
    is_ready_to_share(ledger, bowl) and shows_boxes(ledger, bowl)
  }

  proved require every bowl in takers {
    every row in bowl.rows {
      row.draw(scooped_from(tub.bowl.formula), :short_over_share) == 0 or row.written == row.planned
    }
  }

  claim ledger.keeps(old ledger)
    and shows_remainder(ledger, takers, scooped_from(tub.bowl.formula), supply)

  kind = scooped_from(tub.bowl.formula)
  to_give = for_the_bowls(ledger, book, kind, :total(tub.bowl))
  left = tallied(ledger, to_give, :less_taken, takers, kind)
  needs = tallied(ledger, [], :plus_asked, takers, kind)
  spec before = ledger
  ledger.turn_to_bowl(tub.bowl)
  ledger.work(:remainder(kind), "Left for unmade bowls", left)
  proof later_entries_change_no_sum(ledger.entries, before.entries, needs)
  ledger.work(:asked(kind), "Needed by unmade bowls", needs)
  enter_tub_short(edit ledger, kind, takers)
}

// A made tub is short by what the bowls that share it can't have, and what the others go without.
fn enter_tub_short(edit ledger: Ledger, kind: Kind, takers: [Bowl]) {
  spec beyond_shares =
    beyond((old ledger).shown(:asked(kind)) else 0, (old ledger).shown(:remainder(kind)) else 0)
  spec short = beyond_shares + total_drawn(takers, kind, :short_over_share)
  proved require ledger.shown(:remainder(kind)) is not none
    and ledger.shown(:asked(kind)) is not none
  proved require every bowl in takers {
    is_ready_to_share(ledger, bowl) and shows_boxes(ledger, bowl)
  }

  proved require every bowl in takers {
    every row in bowl.rows {
      row.draw(kind, :short_over_share) == 0 or row.written == row.planned
    }
  }

  claim ledger.keeps(old ledger) and (short == 0 or ledger.shown(:tub_short(kind)) == short)

  var steps = List<Step>()
  if ledger.number(:asked(kind)) > max(0, ledger.number(:remainder(kind))) {
    steps = [plus(:asked(kind)), minus(:remainder(kind)), at_most(:asked(kind))]
  }

  steps = tallied(ledger, steps, :plus_short_over_share, takers, kind)
  if not steps.is_empty() { ledger.work(:tub_short(kind), "Short", steps) }
}

// Enters the weights that aren't their part of the formula.
pub fn enter_short_bowl(edit ledger: Ledger, bowl: Bowl) {
  proved require bowl.is_short_in_plan()
    and is_ready_to_share(ledger, bowl)
    and shows_boxes(ledger, bowl)
    and stores_make_up_the_rest(bowl.total, bowl.rows)
  proved require every row in bowl.rows { row.short_in_plan() == 0 or shows_share(ledger, row) }
  claim ledger.keeps(old ledger)
    and shows_weights(ledger, bowl)
    and shows_short_in_plan(ledger, bowl)

  ledger.turn_to_bowl(bowl.id)
  for row in bowl.rows {
    invariant ledger.keeps(old ledger)

    if row.short_in_plan() > 0 { enter_short_row(edit ledger, bowl, row) }
  }

  enter_rest(edit ledger, bowl)
  spec supplied = ledger
  for at, row in bowl.rows {
    invariant ledger.keeps(supplied)
    invariant every done in bowl.rows[..at] { shows_weight(ledger, bowl.id, done) }

    if row.line.kind.is_from_tub() { continue }
    steps = [
      plus(:from_stores(bowl.id)),
      times(:typed(:percent(row.line.id))),
      over(:stores_percent(bowl.id)),
    ]
    ledger.record(:weight(cell_of(bowl, row)), row.line.name, row.planned, steps, :to_add_up)
  }
}

// The row's weight is what its box holds, or its share of what the ledger says that its tub has
// left.
pub spec fn shows_share(ledger: Ledger, row: Row) -> Bool {
  if row.is_over_share { return row.written == row.planned }
  ledger.shown(:remainder(row.line.kind)) is some(left)
    and ledger.shown(:asked(row.line.kind)) is some(asked)
    and is_rounded_part(row.planned, max(0, left), row.planned + row.short_in_plan(), asked)
}

spec fn shows_short_row(ledger: Ledger, bowl: Bowl, row: Row) -> Bool {
  shows_weight(ledger, bowl.id, row)
    and ledger.shown(:short_in_plan(cell_of(bowl, row))) == row.short_in_plan()
}

fn enter_short_row(edit ledger: Ledger, bowl: Bowl, row: Row) {
  proved require shows_share(ledger, row)
    and shows_written(ledger, cell_of(bowl, row), row)
    and ledger.shown(:full_need(cell_of(bowl, row))) == row.planned + row.short_in_plan()
  claim ledger.keeps(old ledger) and shows_short_row(ledger, bowl, row)

  (cell, kind, name) = (cell_of(bowl, row), row.line.kind, row.line.name)
  if row.is_over_share {
    ledger.record(:weight(cell), name, row.planned, [plus(:typed(:written(cell)))])
  } else {
    steps = [plus(:remainder(kind)), not_below_zero(), times(:full_need(cell)), over(:asked(kind))]
    ledger.record(:weight(cell), name, row.planned, steps, :to_add_up)
  }

  missing = [plus(:full_need(cell)), minus(:weight(cell))]
  ledger.record(:short_in_plan(cell), "{name} short in the plan", row.short_in_plan(), missing)
}

// Enters what the tubs don't supply, and the percentages that divide it up.
fn enter_rest(edit ledger: Ledger, bowl: Bowl) {
  proved require ledger.shown(:total(bowl.id)) == bowl.total and shows_percents(ledger, bowl.rows)
  proved require every row in bowl.rows {
    not row.line.kind.is_from_tub() or shows_weight(ledger, bowl.id, row)
  }

  claim ledger.keeps(old ledger)
  claim ledger.shown(:from_stores(bowl.id)) == bowl.total - bowl.rows.sum(row => row.from_tubs())
  claim ledger.shown(:stores_percent(bowl.id)) == bowl.rows.sum(row => row.stores_percent())

  var rest: List<Step> = [plus(:total(bowl.id))], percents = List<Step>()
  for at, row in bowl.rows {
    invariant ledger.comes_to(rest, bowl.total - bowl.rows[..at].sum(it => it.from_tubs()))
    invariant has_sources(ledger.entries, percents)
      and value_in(ledger.entries, percents) == Exact {
        top: bowl.rows[..at].sum(it => it.stores_percent()),
        bottom: if percents.is_empty() { 1 } else { 100_00 },
      }

    if row.line.kind.is_from_tub() {
      rest.push(minus(:weight(cell_of(bowl, row))))
    } else {
      percents.push(plus(:typed(:percent(row.line.id))))
    }
  }

  spec before = ledger
  ledger.work(:from_stores(bowl.id), "To make up from the stores", rest)
  proof later_entries_change_no_sum(ledger.entries, before.entries, percents)
  ledger.work(:stores_percent(bowl.id), "Stores in the formula", percents)
}
