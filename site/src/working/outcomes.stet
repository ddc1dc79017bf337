// Explains what to add to a bowl that has been written on, and what it then makes.
import ../rules/book { Book }
import ../rules/bowls { Bowl, Row }
import ../rules/fields { Cell, cell_of }
import ./entered {
  shows_addition, shows_box, shows_extra, shows_outcome, shows_top_up, shows_writing,
}
import ./figures { Figure }
import ./ledger { Ledger, Step, minus, not_below_zero, over, plus }
import ./row_figures { in_bowl, spoken_for }

pub fn enter_outcome(edit ledger: Ledger, book: Book, bowl: Bowl) {
  proved require is_ready_for_outcome(ledger, bowl)
  claim ledger.keeps(old ledger) and shows_outcome(ledger, bowl)

  if not bowl.has_writing() { return }
  id = bowl.id
  ledger.turn_to_bowl(id)
  is_over = bowl.rows.any(row => row.is_overpoured())
  for at, row in bowl.rows {
    invariant ledger.keeps(old ledger)
    invariant every done in bowl.rows[..at] { shows_addition(ledger, cell_of(bowl, done), done) }

    enter_addition(edit ledger, cell_of(bowl, row), row, is_over)
  }

  targets = bowl.rows.map(row => plus(:target(cell_of(bowl, row))))
  prove every count in 0..=targets.size {
    ledger.comes_to(targets[..count], bowl.rows[..count].sum(row => row.target))
  }

  ledger.record(:target_total(id), "Makes in the end", bowl.target_total(), targets)
  ledger.work(:surplus(id), "More than planned", [plus(:target_total(id)), minus(:total(id))])
  if book.bread(id.formula) is some(bread) {
    var dough: List<Step> = [plus(:surplus(id))]
    if bowl.target_total() < bowl.total { dough.push(not_below_zero()) }
    ledger.work(:spare_loaves(id), "Spare loaves", dough + [over(:piece(bread.id))], :down)
  }
}

fn enter_addition(edit ledger: Ledger, cell: Cell, row: Row, is_over: Bool) {
  proved require shows_box(ledger, cell, row, is_over) and is_supplied(ledger, cell, row)
  claim ledger.keeps(old ledger) and shows_addition(ledger, cell, row)

  name = row.line.name
  wanted: Figure = if is_over { :wanted(cell) } else { :weight(cell) }
  steps: List<Step> = if row.short_in_top_up() > 0 {
    [plus(:top_up(cell)), plus(:typed(:written(cell)))]
  } else if row.needs_ration() {
    [plus(:extra(cell)), plus(spoken_for(cell, row))]
  } else {
    [plus(wanted)]
  }

  ledger.record(:target(cell), "{name} in the end", row.target, steps)
  ledger.record(:to_add(cell), "{name} to add", row.to_add(), [
    plus(:target(cell)),
    minus(in_bowl(cell, row)),
  ])
  if row.short_in_additions() > 0 {
    missing = [plus(wanted), minus(:target(cell))]
    ledger.record(:short_in_additions(cell), "{name} short", row.short_in_additions(), missing)
  }
}

// All that a bowl's outcome rests on has been entered.
pub spec fn is_ready_for_outcome(ledger: Ledger, bowl: Bowl) -> Bool {
  shows_writing(ledger, bowl)
    and every row in bowl.rows { is_supplied(ledger, cell_of(bowl, row), row) }
}

spec fn is_supplied(ledger: Ledger, cell: Cell, row: Row) -> Bool {
  if row.line.kind.is_from_tub() {
    shows_top_up(ledger, cell, row) and shows_extra(ledger, cell, row)
  } else {
    row.target == row.wanted
  }
}
