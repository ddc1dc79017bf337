// A bowl only has figures for how it ends once it has been written on. Until then they're its plan.
import ../rules/bowls { BowlId }
import ../rules/fields { Cell }
import ./figures { Figure }
import ./ledger { Ledger }

// The figure for what a cell holds in the end, whether or not its bowl was rescued.
pub fn final_weight(ledger: Ledger, cell: Cell) -> Figure {
  if ledger.has(:target(cell)) { :target(cell) } else { :weight(cell) }
}

pub fn final_total(ledger: Ledger, bowl: BowlId) -> Figure {
  if ledger.has(:target_total(bowl)) { :target_total(bowl) } else { :total(bowl) }
}
