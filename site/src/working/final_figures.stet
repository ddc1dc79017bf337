// A bowl only has figures for how it ends once it has been written on. Until then they're its plan.
import ../rules/bowls { BowlId }
import ../rules/fields { Cell }
import ./figures { Figure }
import ./ledger { Ledger }

pub fn final_weight(ledger: Ledger, cell: Cell) -> Figure {
  if ledger.has(:target(cell)) { :target(cell) } else { :weight(cell) }
}

pub fn final_total(ledger: Ledger, bowl: BowlId) -> Figure {
  if ledger.has(:target_total(bowl)) { :target_total(bowl) } else { :total(bowl) }
}
