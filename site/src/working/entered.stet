// What the ledger holds once each part of the sheet is entered. Nothing here runs.
import ../rules/additions/stretch { has_its_need, is_rescued_in_full }
import ../rules/book { Book, Bread, Id, Kind, Line, Prep, starter_id }
import ../rules/bowls { Bake, Bowl, BowlId, Row, total_drawn }
import ../rules/fields { Cell }
import ../rules/marks { Mark, scooped_from }
import ../rules/plan { most_per_load, piece_weight }
import ../rules/promises/sharing { is_a_tub, made_tub_gives }
import ../rules/promises/starter { potted }
import ../rules/promises/supplies { beyond, feed_gives, spare_of, tub_gives }
import ./ledger { Ledger }

pub spec fn shows_book(ledger: Ledger, book: Book) -> Bool {
  shows_bakehouse(ledger, book)
    and (every bread in book.breads { shows_bread(ledger, bread) })
    and (every prep in book.preps { shows_prep(ledger, prep) })
    and shows_formula(ledger, starter_id, book.starter.lines)
}

pub spec fn shows_bakehouse(ledger: Ledger, book: Book) -> Bool {
  ledger.shown(:typed(:mixer)) == book.mixer
    and ledger.shown(:typed(:bowl_scrapings)) == book.bowl_scrapings
    and ledger.shown(:typed(:tub_scrapings)) == book.tub_scrapings
    and ledger.shown(:typed(:in_jar)) == book.starter.in_jar
    and ledger.shown(:typed(:kept)) == book.starter.kept
    and ledger.shown(:typed(:to_sell)) == book.starter.to_sell
    and ledger.shown(:typed(:spare(starter_id))) == book.starter.spare
}

pub spec fn shows_bread(ledger: Ledger, bread: Bread) -> Bool {
  ledger.shown(:typed(:ordered(bread.id))) == bread.ordered
    and ledger.shown(:typed(:baked(bread.id))) == bread.baked
    and ledger.shown(:typed(:loss(bread.id))) == bread.loss
    and shows_formula(ledger, bread.id, bread.lines)
}

pub spec fn shows_prep(ledger: Ledger, prep: Prep) -> Bool {
  ledger.shown(:typed(:spare(prep.id))) == prep.spare and shows_formula(ledger, prep.id, prep.lines)
}

pub spec fn shows_formula(ledger: Ledger, formula: Id, lines: [Line]) -> Bool {
  ledger.shown(:total_percent(formula)) == lines.sum(line => line.percent)
    and every line in lines { ledger.shown(:typed(:percent(line.id))) == line.percent }
}

pub spec fn shows_piece(ledger: Ledger, book: Book, bread: Bread) -> Bool {
  ledger.shown(:piece(bread.id)) == piece_weight(bread)
    and ledger.shown(:most_per_load(bread.id)) == most_per_load(book, bread)
}

pub spec fn shows_mark(ledger: Ledger, mark: Mark) -> Bool {
  ledger.shown(:total(mark.bowl)) == mark.weights.sum() and every at, line in mark.lines {
    ledger.shown(:weight(Cell { bowl: mark.bowl, line: line.id })) == mark.weights[at]
  }
}

pub spec fn shows_weights(ledger: Ledger, bowl: Bowl) -> Bool {
  ledger.shown(:total(bowl.id)) == bowl.total
    and (not bowl.has_writing() or shows_percents(ledger, bowl.rows))
    and every row in bowl.rows { shows_weight(ledger, bowl.id, row) }
}

pub spec fn shows_boxes(ledger: Ledger, bowl: Bowl) -> Bool {
  every row in bowl.rows {
    shows_written(ledger, Cell { bowl: bowl.id, line: row.line.id }, row)
  }
}

pub spec fn shows_written(ledger: Ledger, cell: Cell, row: Row) -> Bool {
  row.written is none or ledger.shown(:typed(:written(cell))) == row.in_bowl()
}

// A made bowl's lines may no longer be in the book.
pub spec fn shows_percents(ledger: Ledger, rows: [Row]) -> Bool {
  every row in rows {
    ledger.shown(:typed(:percent(row.line.id))) == row.line.percent
  }
}

// All that's known of a bowl before the made tubs are shared out.
pub spec fn is_ready_to_share(ledger: Ledger, bowl: Bowl) -> Bool {
  ledger.shown(:total(bowl.id)) == bowl.total
    and (shows_percents(ledger, bowl.rows) or not (bowl.has_writing() or bowl.is_short_in_plan()))
    and every row in bowl.rows { shows_full_need(ledger, bowl, row) }
}

pub spec fn shows_full_need(ledger: Ledger, bowl: Bowl, row: Row) -> Bool {
  if row.short_in_plan() > 0 {
    ledger.shown(:full_need(Cell { bowl: bowl.id, line: row.line.id }))
      == row.planned + row.short_in_plan()
  } else {
    shows_weight(ledger, bowl.id, row)
      or (bowl.is_short_in_plan() and not row.line.kind.is_from_tub())
  }
}

// What a made tub has left, what's needed of it, and how short it is.
pub spec fn shows_remainder(ledger: Ledger, bowls: [Bowl], kind: Kind, supply: Int) -> Bool {
  (left, asked) = (supply - total_drawn(bowls, kind, :taken), total_drawn(bowls, kind, :asked))
  short = beyond(asked, left) + total_drawn(bowls, kind, :short_over_share)
  ledger.shown(:remainder(kind)) == left
    and ledger.shown(:asked(kind)) == asked
    and (short == 0 or ledger.shown(:tub_short(kind)) == short)
}

pub spec fn shows_short_in_plan(ledger: Ledger, bowl: Bowl) -> Bool {
  every row in bowl.rows {
    row.short_in_plan() == 0
      or ledger.shown(:short_in_plan(Cell { bowl: bowl.id, line: row.line.id }))
        == row.short_in_plan()
  }
}

pub spec fn shows_shortages(ledger: Ledger, book: Book, bowls: [Bowl]) -> Bool {
  (every bowl in bowls { shows_short_in_plan(ledger, bowl) }) and every tub in book.marks {
    not is_a_tub(book, tub)
      or shows_remainder(ledger, bowls, scooped_from(tub.bowl.formula), made_tub_gives(book, tub))
  }
}

pub spec fn shows_weight(ledger: Ledger, bowl: BowlId, row: Row) -> Bool {
  ledger.shown(:weight(Cell { bowl, line: row.line.id })) == row.planned
}

pub spec fn shows_planned_from(ledger: Ledger, bake: Bake, kind: Kind) -> Bool {
  ledger.shown(:planned_from(kind)) == total_drawn(bake.bowls, kind, :planned)
}

pub spec fn shows_writing(ledger: Ledger, bowl: Bowl) -> Bool {
  is_rescued = bowl.rows.any(row => row.is_overpoured())
  every row in bowl.rows {
    shows_box(ledger, Cell { bowl: bowl.id, line: row.line.id }, row, is_rescued)
  }
}

pub spec fn shows_box(ledger: Ledger, cell: Cell, row: Row, is_rescued: Bool) -> Bool {
  ledger.shown(:weight(cell)) == row.planned
    and shows_actual(ledger, cell, row)
    and if is_rescued {
      ledger.shown(:wanted(cell)) == row.wanted
    } else {
      row.wanted == row.planned
    }
}

pub spec fn shows_actual(ledger: Ledger, cell: Cell, row: Row) -> Bool {
  shows_written(ledger, cell, row)
    and (not row.is_overpoured() or ledger.shown(:overpour(cell)) == row.in_bowl() - row.planned)
}

pub spec fn shows_extras(ledger: Ledger, bowl: Bowl, kind: Kind) -> Bool {
  every row in bowl.rows {
    row.line.kind != kind or shows_extra(ledger, Cell { bowl: bowl.id, line: row.line.id }, row)
  }
}

pub spec fn shows_extra(ledger: Ledger, cell: Cell, row: Row) -> Bool {
  row.wanted == row.spoken_for() or ledger.shown(:extra(cell)) == row.extra()
}

pub spec fn shows_top_ups(ledger: Ledger, bowl: Bowl, kind: Kind) -> Bool {
  every row in bowl.rows {
    row.line.kind != kind or shows_top_up(ledger, Cell { bowl: bowl.id, line: row.line.id }, row)
  }
}

pub spec fn shows_top_up(ledger: Ledger, cell: Cell, row: Row) -> Bool {
  row.short_in_top_up() == 0 or ledger.shown(:top_up(cell)) == row.to_add()
}

pub spec fn shows_short_in_top_up(ledger: Ledger, cell: Cell, row: Row) -> Bool {
  row.short_in_top_up() == 0 or ledger.shown(:short_in_top_up(cell)) == row.short_in_top_up()
}

// What's spare before any rescue, and what's left after them. Both are below zero if it's
// overdrawn.
pub spec fn shows_spare(ledger: Ledger, bowls: [Bowl], kind: Kind, supply: Int) -> Bool {
  spare = spare_of(bowls, kind, supply)
  ledger.shown(:spare(kind)) == spare
    and ledger.shown(:left(kind)) == spare - total_drawn(bowls, kind, :extra)
}

pub spec fn shows_spare_starter(ledger: Ledger, book: Book, bake: Bake) -> Bool {
  shows_spare(ledger, [bake.feed], :jar, book.starter.in_jar)
    and shows_spare(ledger, bake.bowls, :starter, feed_gives(book, bake.feed))
}

// The weight to pot up, and what the shop goes short.
pub spec fn shows_sale(ledger: Ledger, book: Book, bake: Bake) -> Bool {
  (ordered, grams) = (book.starter.to_sell, potted(book, bake))
  (ordered == 0 or ledger.shown(:to_pot) == grams)
    and (grams == ordered or ledger.shown(:shop_short) == ordered - grams)
}

pub spec fn shows_spare_prep(ledger: Ledger, book: Book, bake: Bake, id: Id) -> Bool {
  every tub in bake.bowls {
    tub.id.formula != id or shows_spare(ledger, bake.bowls, :prep(id), tub_gives(book, tub))
  }
}

// Whenever a card says that other bowls go short of a tub, this is by how much.
pub spec fn shows_others_short(ledger: Ledger, bowls: [Bowl], kind: Kind) -> Bool {
  (every bowl in bowls { has_its_need(bowl, kind) })
    or (every bowl in bowls { not is_rescued_in_full(bowl, kind) })
    or ledger.shown(:others_short(kind)) == bowls.sum(bowl => rows_short_of_need(bowl.rows, kind))
}

// All that the rows are planned short of a tub, and all that they can't be topped up with.
pub spec fn rows_short_of_need(rows: [Row], kind: Kind) -> Int {
  rows.sum(row => if row.line.kind == kind {
    (row.needed else row.planned) - min(row.planned, row.target)
  } else {
    0
  })
}

// Only a bowl that has been written on has an outcome.
pub spec fn shows_outcome(ledger: Ledger, bowl: Bowl) -> Bool {
  if bowl.has_writing() {
    ledger.shown(:target_total(bowl.id)) == bowl.rows.sum(row => row.target)
      and every row in bowl.rows {
        shows_addition(ledger, Cell { bowl: bowl.id, line: row.line.id }, row)
      }
  } else {
    true
  }
}

pub spec fn shows_addition(ledger: Ledger, cell: Cell, row: Row) -> Bool {
  ledger.shown(:target(cell)) == row.target
    and ledger.shown(:to_add(cell)) == row.target - (row.written else row.planned)
    and (row.target == row.wanted
      or ledger.shown(:short_in_additions(cell)) == row.wanted - row.target)
}
