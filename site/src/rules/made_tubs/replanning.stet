// A tub that's made can't grow, so the bowls that need more than it has left are replanned around
// their shares of it. This moves planned weights, as the serving in ../additions never does.
import ../book { Book, Id, Kind, is_well_formed, starter_id }
import ../bowls { Bowl, BowlId, Part, Row, rows_drawn, total_drawn }
import ../marks { Mark, scooped_from }
import ../promises/planning {
  bowl_count, fills_the_book, follows_a_formula, has_same_needs, is_in_full, is_planned_tub,
  planned_yield,
}
import ../promises/sharing {
  gets_its_shares, has_its_boxes, has_made_tub, is_tub_shared, keeps_within_made_tubs,
  made_tub_gives, makes_up_its_weight, stores_make_up_the_rest,
}
import ../rounding { divide_up }
import ../weighings { Weighing, written_in }
import ./shares { are_recut, is_recut, left_of, share_around_boxes }

part proofs/replanning

// `bowls` are in the sheet's order, which settles ties.
pub fn share_made_tubs(book: Book, bowls: [Bowl], weighings: [Weighing]) -> List<Bowl> {
  proved require every bowl in bowls { is_all_alike(bowl) and is_in_full(bowl.rows) }
  claim are_replanned(result, bowls) and every bowl in result { has_its_boxes(bowl, weighings) }
  claim every kind: Kind {
    not kind.is_from_tub() or has_made_tub(book, kind) or plan_alike(result, bowls, kind)
  }

  claim if is_well_formed(book) { keeps_within_made_tubs(book, result) }

  tubs = book.made_tubs()
  var replanned = bowls.map(bowl => with_boxes(bowl, weighings))
  spec in_full = replanned
  for at, tub in tubs {
    invariant are_replanned(replanned, bowls)
      and every bowl in replanned { has_its_boxes(bowl, weighings) }
    invariant if is_well_formed(book) {
      every bowl in replanned { makes_up_its_weight(bowl) }
    }

    invariant every kind: Kind {
      not kind.is_from_tub()
        or (any done in 0..at { kind == scooped_from(tubs[done].bowl.formula) })
        or share_alike(replanned, in_full, kind)
    }

    invariant if is_well_formed(book) {
      every done in 0..at {
        is_tub_shared(
          replanned,
          scooped_from(tubs[done].bowl.formula),
          made_tub_gives(book, tubs[done]),
        )
      }
    }

    spec before = replanned
    replanned = share_made_tub(replanned, scooped_from(tub.bowl.formula), supply_of(book, tub))
    proof if is_well_formed(book) {
      prove share_alike(before, in_full, scooped_from(tub.bowl.formula))
      prove every bowl in before { awaits_sharing(bowl, scooped_from(tub.bowl.formula)) }
      prove every done in 0..at {
        is_tub_shared(
          replanned,
          scooped_from(tubs[done].bowl.formula),
          made_tub_gives(book, tubs[done]),
        )
      } by {
        sharing_alike_keeps_the_shares(
          replanned,
          before,
          scooped_from(tubs[done].bowl.formula),
          made_tub_gives(book, tubs[done]),
        )
      }
    }
  }

  replanned
}

fn with_boxes(bowl: Bowl, weighings: [Weighing]) -> Bowl {
  claim has_same_needs(result, bowl) and has_its_boxes(result, weighings)
  claim every at, row in result.rows {
    row.planned == bowl.rows[at].planned and not row.is_over_share
  }

  rows = bowl.rows.map(row => row.before_sharing(written_in(weighings, bowl.id, row.line.id)))
  Bowl(bowl.id, bowl.total, rows)
}

// A bowl is made or not as a whole.
pub spec fn is_all_alike(bowl: Bowl) -> Bool {
  (every row in bowl.rows { row.is_made() }) or every row in bowl.rows { not row.is_made() }
}

// What a made tub has for all the bowls that take it. It's below zero if too much is set aside.
fn supply_of(book: Book, tub: Mark) -> Int {
  claim result == made_tub_gives(book, tub)

  set_aside = if tub.bowl.formula == starter_id { book.starter.set_aside() } else { 0 }
  max(0, tub.total() - book.tub_scrapings) - set_aside
}

fn share_made_tub(bowls: [Bowl], kind: Kind, supply: Int) -> List<Bowl> {
  spec is_untouched = every bowl in bowls {
    awaits_sharing(bowl, kind) and makes_up_its_weight(bowl)
  }

  proved require kind.is_from_tub() and every bowl in bowls { is_all_alike(bowl) }
  claim result.size == bowls.size
  claim every at, bowl in result { is_cut_back(bowl, bowls[at], kind) }
  claim if is_untouched {
    every bowl in result { makes_up_its_weight(bowl) }
  }

  claim if is_untouched { is_tub_shared(result, kind, supply) }

  takers = bowls.flat_map(bowl => rows_taking(bowl.rows, kind))
  prove takers == all_takers(bowls, kind)
  shares = share_around_boxes(takers, kind, supply)
  spec left = left_of(shares, kind, supply)
  spec asked = rows_drawn(shares, kind, :asked)
  prove if is_untouched {
    every row in takers { not row.is_over_share }
  }

  var replanned = List<Bowl>(), next = 0
  for at, bowl in bowls {
    invariant replanned.size == at
      and next == all_takers(bowls[..at], kind).size
      and next <= takers.size
    invariant every done, cut in replanned { is_cut_back(cut, bowls[done], kind) }
    invariant if is_untouched {
      every cut in replanned {
        makes_up_its_weight(cut) and gets_its_shares(cut, kind, left, asked)
      }
    }

    invariant every part: Part {
      total_drawn(replanned, kind, part) == rows_drawn(shares[..next], kind, part)
    }

    count = bowl.rows.count(row => row.line.kind == kind)
    proof bowls_come_in_order(bowls, kind, at)
    prove takers[next..next + count] == takers_in(bowl.rows, kind)
    cut = cut_back(bowl, kind, shares[next..next + count])
    prove if is_untouched { gets_its_shares(cut, kind, left, asked) }
    replanned.push(cut)
    next += count
  }

  replanned
}

fn rows_taking(rows: [Row], kind: Kind) -> List<Row> {
  claim result == takers_in(rows, kind)

  rows.filter(row => row.line.kind == kind)
}

// `shares` are to take the places of the rows that take `kind`.
fn cut_back(bowl: Bowl, kind: Kind, shares: [Row]) -> Bowl {
  proved require kind.is_from_tub() and is_all_alike(bowl)
  proved require are_recut(shares, takers_in(bowl.rows, kind))
  claim is_cut_back(result, bowl, kind) and takes_the_shares(result.rows, kind, shares)
  claim if awaits_sharing(bowl, kind) and makes_up_its_weight(bowl) { makes_up_its_weight(result) }

  rows = with_shares(bowl.rows, kind, shares)
  if not bowl.is_short_in_plan() and rows.all(row => row.short_in_plan() == 0) {
    prove every at, row in rows { row.planned == bowl.rows[at].planned }
    return Bowl(bowl.id, bowl.total, rows)
  }

  filled = make_up(bowl.total, rows)
  prove every part: Part {
    rows_drawn(filled, kind, part) == rows_drawn(rows, kind, part)
  }

  Bowl(bowl.id, bowl.total, filled)
}

fn with_shares(rows: [Row], kind: Kind, shares: [Row]) -> List<Row> {
  proved require are_recut(shares, takers_in(rows, kind))
  claim result.size == rows.size and every at, row in result { is_cut_row(row, rows[at], kind) }
  claim takes_the_shares(result, kind, shares)

  var cut = List<Row>(), next = 0
  for at, row in rows {
    invariant cut.size == at and next == takers_in(rows[..at], kind).size and next <= shares.size
    invariant every part: Part {
      rows_drawn(cut, kind, part) == rows_drawn(shares[..next], kind, part)
    }

    proof rows_come_in_order(rows, kind, at)
    if row.line.kind == kind {
      cut.push(shares[next])
      next += 1
    } else {
      cut.push(row)
    }
  }

  cut
}

// The ingredients from the stores divide up all that the tubs don't supply.
fn make_up(total: Int, rows: [Row]) -> List<Row> {
  claim result.size == rows.size and result.sum(row => row.planned) == total
  claim every at, row in result {
    row.line == rows[at].line
      and row.needed == rows[at].needed
      and row.written == rows[at].written
      and (not row.line.kind.is_from_tub() or row == rows[at])
  }

  claim stores_make_up_the_rest(total, result)

  rest = total - rows.sum(row => row.from_tubs())
  weights = divide_up(rest, rows.map(row => row.stores_percent()))
  var filled = List<Row>()
  for at, row in rows {
    invariant filled.size == at and every done, it in filled {
      it
        == if rows[done].line.kind.is_from_tub() {
          rows[done]
        } else {
          rows[done].planned_at(weights[done])
        }
    }

    invariant filled.sum(it => it.planned)
      == rows[..at].sum(it => it.from_tubs()) + weights[..at].sum()

    filled.push(if row.line.kind.is_from_tub() { row } else { row.planned_at(weights[at]) })
  }

  prove filled.sum(row => row.from_tubs()) == rows.sum(row => row.from_tubs())
  prove filled.sum(row => row.stores_percent()) == rows.sum(row => row.stores_percent())
  filled
}
