// A tub that's made can't grow, so the bowls that need more than it has left go short.
import ./book { Book, Kind, starter_id }
import ./bowls { Bowl, Row, drawn }
import ./marks { Mark, scooped_from }
import ./shares { share_out }

// `bowls` are in the sheet's order, which settles ties.
pub fn eke_out(book: Book, take bowls: List<Bowl>) -> List<Bowl> {
  var eked = bowls
  for tub in book.made_tubs() {
    eked = eke_out_tub(eked, scooped_from(tub.bowl.formula), supply_of(book, tub))
  }

  eked
}

// What a made tub has for all the bowls that take it. It's below zero if too much is kept back.
fn supply_of(book: Book, tub: Mark) -> Int {
  kept = if tub.bowl.formula == starter_id { book.starter.kept } else { 0 }
  max(0, tub.total() - book.tub_scrapings) - kept
}

fn eke_out_tub(take bowls: List<Bowl>, kind: Kind, supply: Int) -> List<Bowl> {
  left = max(0, supply - drawn(bowls, kind, :taken))
  if drawn(bowls, kind, :needed) <= left { return bowls }
  shares = share_out(left, bowls.flat_map(bowl => needs_in(bowl.rows, kind)))
  var eked = List<Bowl>(), next = 0
  for bowl in bowls {
    count = needs_in(bowl.rows, kind).size
    eked.push(if count == 0 { bowl } else { cut_back(bowl, kind, shares[next..next + count]) })
    next += count
  }

  eked
}

fn needs_in(rows: [Row], kind: Kind) -> List<Int> {
  rows.map(row => row.draw(kind, :needed)).filter(grams => grams > 0)
}

// `shares` has a weight for each row that needs some of `kind`.
fn cut_back(bowl: Bowl, kind: Kind, shares: [Int]) -> Bowl {
  var rows = List<Row>(), next = 0
  for row in bowl.rows {
    if row.draw(kind, :needed) > 0 {
      rows.push(row.planned_at(shares[next]))
      next += 1
    } else {
      rows.push(row)
    }
  }

  if rows.all(row => row.lack() == 0) { return bowl }
  Bowl(bowl.id, bowl.total, make_up(bowl.total, rows))
}

// The ingredients from the stores share out all that the tubs don't supply.
fn make_up(total: Int, rows: [Row]) -> List<Row> {
  rest = total - rows.sum(row => row.from_tubs())
  shares = share_out(rest, rows.map(row => row.stores_percent()))
  var filled = List<Row>()
  for at, row in rows {
    filled.push(if row.line.kind.is_made() { row } else { row.planned_at(shares[at]) })
  }

  filled
}
