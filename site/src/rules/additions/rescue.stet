// Restores the formula of a bowl in which something was overpoured, by adding to everything else.
import ../book { Kind }
import ../bowls { Bowl, BowlId, Row, rows_drawn }
import ../promises/rescues { asks_for_its_formula, leads_the_rescue }
import ../weighings { Weighing, written_in }

pub fn rescue(bowl: Bowl, weighings: [Weighing]) -> Bowl {
  claim result.id == bowl.id and result.total == bowl.total and result.rows.size == bowl.rows.size
  claim every kind: Kind {
    rows_drawn(result.rows, kind, :planned) == rows_drawn(bowl.rows, kind, :planned)
  }

  claim every at, row in result.rows {
    row.line == bowl.rows[at].line
      and row.needed == bowl.rows[at].needed
      and row.planned == bowl.rows[at].planned
      and row.is_over_share == bowl.rows[at].is_over_share
      and row.written == written_in(weighings, bowl.id, row.line.id)
  }

  claim asks_for_its_formula(result.rows)
  claim every row in result.rows { row.target == row.wanted }

  rows = bowl.rows.map(row => row.with_written(written_in(weighings, bowl.id, row.line.id)))
  Bowl(bowl.id, bowl.total, catch_up(rows))
}

// The row that's furthest ahead of the formula. It sets the size of the rescued bowl.
pub fn furthest_over(rows: [Row]) -> Row? {
  claim (result is none) == (every row in rows { not row.is_overpoured() })
  claim if result is some(lead) { is_furthest(lead, rows) }

  var furthest: Row? = none
  for row in rows {
    if not row.is_overpoured() { continue }
    if furthest is some(lead) and not is_ahead(row, lead) { continue }
    furthest = row
  }

  furthest
}

// The one that the sheet names. An addition can tie with the overpour that called for it, so a tie
// goes to the weight that was written first.
pub fn worst_overpour(bowl: Bowl, weighings: [Weighing]) -> Row? {
  claim (result is none) == (every row in bowl.rows { not row.is_overpoured() })
  claim if result is some(lead) { is_furthest(lead, bowl.rows) }

  furthest_over(bowl.rows.sorted_by(row => when_written(weighings, bowl.id, row)))
}

// A box that she hasn't touched comes last.
fn when_written(weighings: [Weighing], bowl: BowlId, row: Row) -> Int {
  weighings.find_where(it => it.bowl == bowl and it.line == row.line.id and it.grams == row.written)
    else weighings.size
}

pub spec fn is_furthest(lead: Row, rows: [Row]) -> Bool {
  rows.has(lead)
    and lead.is_overpoured()
    and every row in rows { not (row.is_overpoured() and is_ahead(row, lead)) }
}

// Overpours that tie ask for the same weights.
pub proof fn furthest_leads_the_rescue(rows: [Row], worst: Row) {
  require asks_for_its_formula(rows) and is_furthest(worst, rows)
  claim leads_the_rescue(worst, rows)

  if rows.first_where(row => leads_the_rescue(row, rows)) is some(lead) {
    prove lead.in_bowl() * worst.line.percent == worst.in_bowl() * lead.line.percent
    prove every row in rows {
      lead.in_bowl() * row.line.percent / lead.line.percent
        == worst.in_bowl() * row.line.percent / worst.line.percent
    } by {
      equal_ratios_round_alike(
        lead.in_bowl() * row.line.percent,
        lead.line.percent,
        worst.in_bowl() * row.line.percent,
        worst.line.percent,
      )
    }
  }
}

proof fn equal_ratios_round_alike(top: Int, bottom: Int, other_top: Int, other_bottom: Int) {
  require top >= 0 and other_top >= 0 and bottom > 0 and other_bottom > 0
  require top * other_bottom == other_top * bottom
  claim top / bottom == other_top / other_bottom

  prove top / bottom * other_bottom <= other_top
  prove other_top < (top / bottom + 1) * other_bottom
}

fn is_ahead(row: Row, other: Row) -> Bool {
  row.in_bowl() * other.line.percent > other.in_bowl() * row.line.percent
}

fn catch_up(rows: [Row]) -> List<Row> {
  proved require every row in rows { row.wanted == row.spoken_for() }
  claim if furthest_over(rows) is none {
    every row in result { row.wanted == row.planned }
  }

  // Every row comes to the formula's proportion with the overpoured one, rounded down to a gram,
  // and no further. Only its planned weight can hold it above that.
  claim if furthest_over(rows) is some(lead) {
    every row in result {
      row.wanted == max(row.planned, lead.in_bowl() * row.line.percent / lead.line.percent)
    }
  }

  claim asks_for_its_formula(result) by {
    if furthest_over(rows) is some(lead) {
      prove every at, row in rows {
        if row == lead { leads_the_rescue(result[at], result) }
      }
    }
  }

  lead = furthest_over(rows) else return rows

  // Rounding up would make each row a small overpour of its own, and the rescue would never end.
  rows.map(row => row.raised_to(lead.in_bowl() * row.line.percent / lead.line.percent))
}
