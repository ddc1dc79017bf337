// Explains a bowl's overpours, and what its formula then asks for.
import ../rules/additions/rescue { furthest_leads_the_rescue, worst_overpour }
import ../rules/amounts { Amount }
import ../rules/bowls { Bowl }
import ../rules/fields { cell_of }
import ../rules/promises/rescues { asks_for_its_formula }
import ../rules/weighings { Weighing }
import ./arithmetic { Exact }
import ./entered { shows_actual, shows_boxes, shows_weights, shows_writing }
import ./ledger { Ledger, at_least, minus, over, plus, times }
import ./sums { value_in }

pub fn enter_writing(edit ledger: Ledger, bowl: Bowl, weighings: [Weighing]) {
  proved require shows_weights(ledger, bowl) and shows_boxes(ledger, bowl)
  proved require asks_for_its_formula(bowl.rows)
  claim ledger.keeps(old ledger) and shows_writing(ledger, bowl)

  ledger.turn_to_bowl(bowl.id)
  for at, row in bowl.rows {
    invariant ledger.keeps(old ledger)
    invariant every done in bowl.rows[..at] { shows_actual(ledger, cell_of(bowl, done), done) }

    (cell, name) = (cell_of(bowl, row), row.line.name)
    if row.is_overpoured() {
      ledger.work(:overpour(cell), "{name} over the plan", [
        plus(:typed(:written(cell))),
        minus(:weight(cell)),
      ])
    }
  }

  worst = worst_overpour(bowl, weighings) else return
  proof furthest_leads_the_rescue(bowl.rows, worst)
  lead = cell_of(bowl, worst)
  spec written = ledger
  for at, row in bowl.rows {
    invariant ledger.keeps(written)
    invariant every done in bowl.rows[..at] {
      ledger.shown(:wanted(cell_of(bowl, done))) == done.wanted
    }

    cell = cell_of(bowl, row)
    steps = [
      plus(:typed(:written(lead))),
      times(:typed(:percent(cell.line))),
      over(:typed(:percent(lead.line))),
      at_least(:weight(cell)),
    ]
    prove value_in(ledger.entries, steps[..3]) == Exact {
      top: worst.in_bowl() * row.line.percent * 100_00,
      bottom: worst.line.percent * 100_00,
    }

    prove row.wanted == max(row.planned, worst.in_bowl() * row.line.percent / worst.line.percent)
    proof proportion_rounds_down(
      worst.in_bowl() * row.line.percent,
      worst.line.percent,
      row.planned,
    )
    ledger.record(:wanted(cell), "{row.line.name} to match", row.wanted, steps, :down)
  }
}

proof fn proportion_rounds_down(product: Int, percent: Int, least: Int) {
  require product >= 0 and percent > 0 and 0 <= least <= Int.max_value()

  spec exact = Exact { top: product * 100_00, bottom: percent * 100_00 }
  claim exact.then(:at_least, Amount { number: least, unit: :grams })
    .rounds_to(max(least, product / percent), :grams, :down)
}
