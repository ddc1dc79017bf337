// Explains the top-ups at a tub that can't give them all.
import ../rules/book { Kind }
import ../rules/bowls { Bowl, BowlId, Row, bowls_hold_their_draws, rows_drawn, total_drawn }
import ../rules/fields { Cell, cell_of }
import ../rules/promises/supplies {
  are_topped_up_in_order, beyond, for_top_ups, is_topped_up, spare_of,
}
import ./entered { shows_actual, shows_top_up, shows_top_ups, shows_writing }
import ./ledger { Ledger, Step, at_most, minus, not_below_zero, plus }
import ./sums { later_entries_change_no_sum, value_in }
import ./tallies { tallied }

// Returns the steps for what's spare after them.
pub fn enter_top_ups(
  edit ledger: Ledger,
  tub: BowlId,
  kind: Kind,
  supply: [Step],
  bowls: [Bowl],
) -> List<Step> {
  spec in_all = value_in((old ledger).entries, supply).top
  spec unpoured = for_top_ups(bowls, kind, in_all)
  proved require ledger.comes_to(supply, in_all) and are_topped_up_in_order(bowls, kind, unpoured)
  proved require total_drawn(bowls, kind, :short_in_top_up)
    == beyond(total_drawn(bowls, kind, :under), unpoured)
  proved require every bowl in bowls { shows_writing(ledger, bowl) }
  claim ledger.keeps(old ledger) and ledger.comes_to(result, spare_of(bowls, kind, in_all))
  claim every bowl in bowls { shows_top_ups(ledger, bowl, kind) }

  steps = tallied(ledger, supply, :less_in_bowl, bowls, kind)
  proof bowls_hold_their_draws(bowls, kind)
  ledger.turn_to_bowl(tub)
  ledger.work(:for_top_ups(kind), "Left for top-ups", steps)
  var left: List<Step> = [plus(:for_top_ups(kind))]
  for at, bowl in bowls {
    invariant ledger.keeps(old ledger)
    invariant every done in bowls[..at] { shows_top_ups(ledger, done, kind) }
    invariant ledger.comes_to(left, after(unpoured, total_drawn(bowls[..at], kind, :under)))

    prove is_topped_up(bowl.rows, kind, unpoured - total_drawn(bowls[..at], kind, :under))
    prove is_topped_up(bowl.rows, kind, after(unpoured, total_drawn(bowls[..at], kind, :under)))
    enter_bowl(edit ledger, bowl, kind, edit left)
  }

  left
}

// What's `left` once top-ups that `asked` for so much have had what they can.
spec fn after(left: Int, asked: Int) -> Int { left - min(asked, max(0, left)) }

// Enters what a bowl's top-ups get, and takes that off what's `left`.
fn enter_bowl(edit ledger: Ledger, bowl: Bowl, kind: Kind, edit left: List<Step>) {
  spec unspent = value_in((old ledger).entries, old left).top
  proved require ledger.comes_to(left, unspent) and is_topped_up(bowl.rows, kind, unspent)
  proved require shows_writing(ledger, bowl)
  claim ledger.keeps(old ledger) and shows_top_ups(ledger, bowl, kind)
  claim ledger.comes_to(left, after(unspent, rows_drawn(bowl.rows, kind, :under)))

  for at, row in bowl.rows {
    invariant ledger.keeps(old ledger)
    invariant ledger.comes_to(left, after(unspent, rows_drawn(bowl.rows[..at], kind, :under)))
    invariant every done in bowl.rows[..at] {
      done.line.kind != kind or shows_top_up(ledger, cell_of(bowl, done), done)
    }

    if row.draw(kind, :under) == 0 { continue }
    spec before = ledger
    enter_top_up(edit ledger, cell_of(bowl, row), row, left)
    proof later_entries_change_no_sum(ledger.entries, before.entries, left)
    left.push(minus(:top_up(cell_of(bowl, row))))
  }
}

fn enter_top_up(edit ledger: Ledger, cell: Cell, row: Row, left: [Step]) {
  spec unspent = value_in((old ledger).entries, left).top
  proved require ledger.comes_to(left, unspent) and row.underpour() > 0
  proved require ledger.shown(:weight(cell)) == row.planned and shows_actual(ledger, cell, row)
  claim ledger.keeps(old ledger)
  claim ledger.shown(:top_up(cell)) == min(row.underpour(), max(0, unspent))

  name = row.line.name
  ledger.turn_to_bowl(cell.bowl)
  missing = [plus(:weight(cell)), minus(:typed(:written(cell)))]
  ledger.record(:underpour(cell), "{name} under the plan", row.underpour(), missing)
  proof later_entries_change_no_sum(ledger.entries, (old ledger).entries, left)
  steps = left + [not_below_zero()]
  prove ledger.comes_to(steps, max(0, unspent))
  ledger.work(:top_up(cell), "{name} for the top-up", steps + [at_most(:underpour(cell))])
}
