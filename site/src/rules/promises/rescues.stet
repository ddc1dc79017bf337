// What a rescue keeps and asks for, whether or not its tubs can give that.
import ../book { Book, Kind }
import ../bowls { Bake, Bowl, Row }
import ../weighings { Weighing, written_in }
import ./made_bowls { is_blank_if_made }

// No bowl is to end with less of anything than she has written that it holds. A made bowl has no
// boxes to write in.
pub spec fn rescues_remove_nothing(book: Book, bake: Bake, weighings: [Weighing]) -> Bool {
  holds_all_that_is_written(bake.feed, weighings)
    and is_blank_if_made(book, bake.feed)
    and every bowl in bake.bowls {
      holds_all_that_is_written(bowl, weighings) and is_blank_if_made(book, bowl)
    }
}

pub spec fn holds_all_that_is_written(bowl: Bowl, weighings: [Weighing]) -> Bool {
  every row in bowl.rows {
    row.written == written_in(weighings, bowl.id, row.line.id)
      and row.target >= (row.written else 0)
  }
}

// Each rescue asks for just what restores its formula, and nothing from the stores runs short.
pub spec fn rescues_ask_for_the_formula(bake: Bake) -> Bool {
  is_restored(bake.feed) and every bowl in bake.bowls { is_restored(bowl) }
}

pub spec fn is_restored(bowl: Bowl) -> Bool {
  asks_for_its_formula(bowl.rows) and has_all_from_the_stores(bowl)
}

// With nothing over, a bowl asks for its plan. Otherwise it asks for each row in proportion with
// the worst overpour, rounded down to a gram, and never below its planned weight.
pub spec fn asks_for_its_formula(rows: [Row]) -> Bool {
  if every row in rows { (row.written else 0) <= row.planned } {
    every row in rows { row.wanted == row.planned }
  } else {
    any lead in rows { leads_the_rescue(lead, rows) }
  }
}

pub spec fn leads_the_rescue(lead: Row, rows: [Row]) -> Bool {
  poured = lead.written else 0
  poured > lead.planned and every row in rows {
    row.wanted == max(row.planned, poured * row.line.percent / lead.line.percent)
      and ((row.written else 0) <= row.planned
        or (row.written else 0) * lead.line.percent <= poured * row.line.percent)
  }
}

pub spec fn has_all_from_the_stores(bowl: Bowl) -> Bool {
  gets_all_it_wants(bowl, :flour)
    and gets_all_it_wants(bowl, :water)
    and gets_all_it_wants(bowl, :other)
}

pub spec fn gets_all_it_wants(bowl: Bowl, kind: Kind) -> Bool {
  every row in bowl.rows { row.line.kind != kind or row.target == row.wanted }
}
