// What the tests share for naming the sample's lines, writing in its boxes and reading its bake.
import ./bake { work_out }
import ./book { Book, Grams, Id, Kind, Line, Percent, starter_id }
import ./bowls { Bake, Bowl, BowlId, Row }
import ./day { Day, Edit }
import ./fields { Cell, cell_of }
import ./formulas { lines_of }
import ./sample { bakery, country }
import ./weighings { Weighing }

pub fn line_in(formula: Id, ingredient: Str) -> Id {
  lines_of(bakery(), formula)?.first_where(it => it.name == ingredient)?.id
    else panic("the sample has no such line")
}

// A bread's cell is in its first load.
pub fn cell_in(formula: Id, ingredient: Str) -> Cell {
  Cell { bowl: BowlId { formula }, line: line_in(formula, ingredient) }
}

pub const load = BowlId { formula: country }
pub const flour = cell_in(country, "White flour")
pub const water = cell_in(country, "Water")
pub const salt = cell_in(country, "Salt")

pub fn pour(cell: Cell, grams: Int) -> Edit { :set(:written(cell), grams) }

pub fn poured(formula: Id, ingredient: Str, grams: Grams) -> Weighing {
  Weighing { bowl: BowlId { formula }, line: line_in(formula, ingredient), grams }
}

pub fn sample_after(changes: [Edit]) -> Day { Day { book: bakery() }.after(changes) }

// This can name a tub a second time, which the page only does when two tabs each add it.
pub fn add_tub_to_baguette(edit book: Book, tub: Id, percent: Percent) {
  name = book.prep(tub)?.name else panic("the sample has no such tub")
  book.breads[1].lines.push(Line { id: book.next_id, name, kind: :prep(tub), percent })
  book.next_id += 1
}

pub fn bowl_in(day: Day, id: BowlId) -> Bowl {
  work_out(day.book, day.weighings).bowl(id) else panic("the bowl has left the sheet")
}

// The next two are for the plain models, so they keep clear of the rules' own sums.
pub fn supply_of(book: Book, bake: Bake, kind: Kind) -> Int {
  (scrapings, starter) = (book.tub_scrapings, book.starter)
  match kind {
    :prep(id) => max(0, bake.tub(id).target_total() - scrapings)
    :starter => bake.feed.target_total() - scrapings - starter.kept - starter.to_sell
    else => starter.in_jar
  }
}

// They're in the sheet's order.
pub fn rows_taking(book: Book, bake: Bake, kind: Kind) -> Map<Cell, Row> {
  formulas = book.breads.map(it => it.id) + book.preps.map(it => it.id) + [starter_id]
  var rows = Map<Cell, Row>()
  for bowl in formulas.flat_map(id => bake.bowls_of(id)) {
    for row in bowl.rows {
      if row.line.kind == kind { rows[cell_of(bowl, row)] = row }
    }
  }

  rows
}
