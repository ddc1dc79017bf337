// Explains what a made tub has left, and the weights in the bowls that go short of it.
import ../rules/book { Kind }
import ../rules/bowls { Bowl, Row }
import ../rules/fields { cell_of }
import ../rules/marks { Mark, scooped_from }
import ./figures { Figure }
import ./ledger { Ledger, Step, at_most, minus, not_below_zero, over, plus, times }

// The figure for a row's share of its formula, which is its weight unless it goes short.
pub fn need_of(bowl: Bowl, row: Row) -> Figure {
  if row.lack() > 0 { :need(cell_of(bowl, row)) } else { :weight(cell_of(bowl, row)) }
}

pub fn enter_remainder(edit ledger: Ledger, tub: Mark, takers: [Bowl]) {
  claim ledger.keeps(old ledger)

  kind = scooped_from(tub.bowl.formula)
  var left: List<Step> = [plus(:total(tub.bowl)), minus(:typed(:tub_scrapings)), not_below_zero()]
  if kind == :starter { left.push(minus(:typed(:kept))) }
  var needs = List<Step>()
  for bowl in takers {
    for row in bowl.rows {
      if row.line.kind != kind { continue }
      if row.needed is none {
        left.push(minus(need_of(bowl, row)))
      } else {
        needs.push(plus(need_of(bowl, row)))
      }
    }
  }

  ledger.turn_to_bowl(tub.bowl)
  ledger.work(:remainder(kind), "Left for unmade bowls", left)
  ledger.work(:asked(kind), "Needed by unmade bowls", needs)
  if ledger.number(:asked(kind)) > max(0, ledger.number(:remainder(kind))) {
    ledger.work(:tub_lack(kind), "Short", [
      plus(:asked(kind)),
      minus(:remainder(kind)),
      at_most(:asked(kind)),
    ])
  }
}

// Enters the weights that aren't their share of the formula.
pub fn enter_short_bowl(edit ledger: Ledger, bowl: Bowl) {
  claim ledger.keeps(old ledger)

  ledger.turn_to_bowl(bowl.id)
  for row in bowl.rows {
    if row.lack() > 0 { enter_short_row(edit ledger, bowl, row) }
  }

  var rest: List<Step> = [plus(:total(bowl.id))], percents = List<Step>()
  for row in bowl.rows {
    if row.line.kind.is_made() {
      rest.push(minus(:weight(cell_of(bowl, row))))
    } else {
      percents.push(plus(:typed(:percent(row.line.id))))
    }
  }

  (grams, whole) = (Figure.from_stores(bowl.id), Figure.stores_percent(bowl.id))
  ledger.work(grams, "To make up from the stores", rest)
  ledger.work(whole, "Stores in the formula", percents)
  for row in bowl.rows {
    if row.line.kind.is_made() { continue }
    steps = [plus(grams), times(:typed(:percent(row.line.id))), over(whole)]
    ledger.record(:weight(cell_of(bowl, row)), row.line.name, row.planned, steps, :shared)
  }
}

fn enter_short_row(edit ledger: Ledger, bowl: Bowl, row: Row) {
  claim ledger.keeps(old ledger)

  (cell, kind, name) = (cell_of(bowl, row), row.line.kind, row.line.name)
  steps = [plus(:remainder(kind)), not_below_zero(), times(:need(cell)), over(:asked(kind))]
  ledger.record(:weight(cell), name, row.planned, steps, :shared)
  ledger.record(:lack(cell), "{name} short in the plan", row.lack(), [
    plus(:need(cell)),
    minus(:weight(cell)),
  ])
}
