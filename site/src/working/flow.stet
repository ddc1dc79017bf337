// The bake as a small map: which breads draw on which tubs, and which tubs on the starter.
import ../rules/book { Book, Bread, Id }
import ../rules/bowls { Bowl, BowlId }
import ../rules/fields { Cell, cells_of }
import ./final_figures { final_weight }
import ./sheet { Sheet }

// `from` and `to` are percentages of the map's height.
pub data Strand { from: Int, to: Int, grams: Int, cells: List<Cell> }

pub data Flow { breads: List<Bread>, tubs: List<Id>, to_tubs: List<Strand>, to_feed: List<Strand> }

pub fn Flow.new(book: Book, sheet: Sheet) -> Flow {
  breads = book.breads.filter(bread => bread.ordered > 0 or not book.marks_of(bread.id).is_empty())
  tubs = tubs_by_first_use(book, breads.flat_map(bread => sheet.bake.bowls_of(bread.id)))
  var to_tubs = List<Strand>(), to_feed = List<Strand>()
  for at, tub in tubs {
    height = middle(at, tubs.size)
    for row, bread in breads {
      cells = cells_of(sheet.bake.bowls_of(bread.id), :prep(tub))
      if strand_for(sheet, cells, middle(row, breads.size), height) is some(it) { to_tubs.push(it) }
    }

    seeds = cells_of(sheet.bake.bowls_of(tub), :starter)
    if strand_for(sheet, seeds, height, 50) is some(it) { to_feed.push(it) }
  }

  Flow { breads, tubs, to_tubs, to_feed }
}

// In this order, few strands cross. A made tub is there even if no load takes it.
fn tubs_by_first_use(book: Book, loads: [Bowl]) -> List<Id> {
  var tubs = List<Id>()
  for load in loads {
    for row in load.rows {
      if row.line.kind is :prep(id) and not tubs.has(id) { tubs.push(id) }
    }
  }

  for prep in book.preps {
    if book.is_marked(BowlId { formula: prep.id }) and not tubs.has(prep.id) { tubs.push(prep.id) }
  }

  tubs
}

fn middle(row: Int, rows: Int) -> Int { (2 * row + 1) * 50 / rows }

fn strand_for(sheet: Sheet, cells: [Cell], from: Int, to: Int) -> Strand? {
  if cells.is_empty() { return none }
  grams = cells.sum(cell => sheet.ledger.number(final_weight(sheet.ledger, cell)))
  Strand { from, to, grams, cells }
}

// In pixels. The heaviest strand gets 12, and the lightest can still be seen.
pub fn Flow.width_of(self, strand: Strand) -> Int {
  heaviest = (@to_tubs + @to_feed).map(it => it.grams).max() else 0
  2 + strand.grams * 10 / max(heaviest, 1)
}
