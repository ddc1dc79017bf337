// What the ledger holds once each part of the sheet is entered. Nothing here runs.
import ../rules/book { Book, Bread, Id, Line, Prep, starter_id }
import ../rules/bowls { Bowl, BowlId, Row }
import ../rules/fields { Cell }
import ./ledger { Ledger }

pub spec fn shows_book(ledger: Ledger, book: Book) -> Bool {
  shows_bakehouse(ledger, book)
    and (every bread in book.breads { shows_bread(ledger, bread) })
    and (every prep in book.preps { shows_prep(ledger, prep) })
    and shows_formula(ledger, starter_id, book.starter.lines)
}

pub spec fn shows_bakehouse(ledger: Ledger, book: Book) -> Bool {
  ledger.shown(:typed(:mixer)) == book.mixer
    and ledger.shown(:typed(:bowl_scrapings)) == book.bowl_scrapings
    and ledger.shown(:typed(:tub_scrapings)) == book.tub_scrapings
    and ledger.shown(:typed(:in_jar)) == book.starter.in_jar
    and ledger.shown(:typed(:kept)) == book.starter.kept
    and ledger.shown(:typed(:spare(starter_id))) == book.starter.spare
}

pub spec fn shows_bread(ledger: Ledger, bread: Bread) -> Bool {
  ledger.shown(:typed(:ordered(bread.id))) == bread.ordered
    and ledger.shown(:typed(:baked(bread.id))) == bread.baked
    and ledger.shown(:typed(:loss(bread.id))) == bread.loss
    and shows_formula(ledger, bread.id, bread.lines)
}

pub spec fn shows_prep(ledger: Ledger, prep: Prep) -> Bool {
  ledger.shown(:typed(:spare(prep.id))) == prep.spare and shows_formula(ledger, prep.id, prep.lines)
}

pub spec fn shows_formula(ledger: Ledger, formula: Id, lines: [Line]) -> Bool {
  ledger.shown(:total_percent(formula)) == lines.sum(line => line.percent)
    and every line in lines { ledger.shown(:typed(:percent(line.id))) == line.percent }
}

pub spec fn shows_weights(ledger: Ledger, bowl: Bowl) -> Bool {
  ledger.shown(:total(bowl.id)) == bowl.total
    and every row in bowl.rows { shows_weight(ledger, bowl.id, row) }
}

pub spec fn shows_weight(ledger: Ledger, bowl: BowlId, row: Row) -> Bool {
  ledger.shown(:weight(Cell { bowl, line: row.line.id })) == row.planned
    and ledger.shown(:typed(:percent(row.line.id))) == row.line.percent
}

// Only a bowl that has been written on has an outcome.
pub spec fn shows_outcome(ledger: Ledger, bowl: Bowl) -> Bool {
  if bowl.has_writing() {
    ledger.shown(:made(bowl.id)) == bowl.rows.sum(row => row.target) and every row in bowl.rows {
      shows_addition(ledger, Cell { bowl: bowl.id, line: row.line.id }, row)
    }
  } else {
    true
  }
}

pub spec fn shows_addition(ledger: Ledger, cell: Cell, row: Row) -> Bool {
  ledger.shown(:target(cell)) == row.target
    and ledger.shown(:to_add(cell)) == row.target - (row.written else row.planned)
    and (row.target == row.wanted or ledger.shown(:shortfall(cell)) == row.wanted - row.target)
}
