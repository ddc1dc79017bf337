// The figure that stands for each of a row's weights, whichever way that came about.
import ../rules/bowls { Row }
import ../rules/fields { Cell }
import ./figures { Figure }

// A row's full need is its planned weight, unless it's short in the plan.
pub fn full_need(cell: Cell, row: Row) -> Figure {
  if row.short_in_plan() > 0 { :full_need(cell) } else { :weight(cell) }
}

pub fn in_bowl(cell: Cell, row: Row) -> Figure {
  if row.written is none { :weight(cell) } else { :typed(:written(cell)) }
}

pub fn known_weight(cell: Cell, row: Row) -> Figure {
  if row.is_made() { :weight(cell) } else { :typed(:written(cell)) }
}

pub fn spoken_for(cell: Cell, row: Row) -> Figure {
  if row.is_overpoured() { :typed(:written(cell)) } else { :weight(cell) }
}
