// What a rescue asks for, whether or not its tubs can give that.
import ../book { Kind }
import ../bowls { Bowl, Row }

// With nothing over, a bowl asks for its plan. Otherwise it asks for each row in proportion with
// the worst overpour, rounded down to a gram, and never below its planned weight.
pub spec fn asks_for_its_formula(rows: [Row]) -> Bool {
  if every row in rows { (row.written else 0) <= row.planned } {
    every row in rows { row.wanted == row.planned }
  } else {
    any lead in rows { leads_the_rescue(lead, rows) }
  }
}

pub spec fn leads_the_rescue(lead: Row, rows: [Row]) -> Bool {
  poured = lead.written else 0
  poured > lead.planned and every row in rows {
    row.wanted == max(row.planned, poured * row.line.percent / lead.line.percent)
      and ((row.written else 0) <= row.planned
        or (row.written else 0) * lead.line.percent <= poured * row.line.percent)
  }
}

pub spec fn is_restored(bowl: Bowl) -> Bool {
  asks_for_its_formula(bowl.rows) and has_all_from_the_stores(bowl)
}

pub spec fn has_all_from_the_stores(bowl: Bowl) -> Bool {
  gets_all_it_wants(bowl, :flour)
    and gets_all_it_wants(bowl, :water)
    and gets_all_it_wants(bowl, :other)
}

pub spec fn gets_all_it_wants(bowl: Bowl, kind: Kind) -> Bool {
  every row in bowl.rows { row.line.kind != kind or row.target == row.wanted }
}
