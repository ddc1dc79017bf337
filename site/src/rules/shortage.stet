// A tub that's made can't grow, so the bowls that need more than it has left go short.
import ./book { Book, Id, Kind, is_well_formed, starter_id }
import ./bowls { Bowl, BowlId, Row, drawn, rows_drawn, total_drawn }
import ./marks { Mark, scooped_from }
import ./promises {
  bowl_count, fills_the_book, follows_a_formula, gets_its_ration, has_made_tub, has_same_needs,
  is_eked_out, is_in_full, is_planned_tub, keeps_within_made_tubs, made_tub_gives,
  makes_up_its_weight, planned_yield, shares_out_the_rest,
}
import ./shares { share_out }

part proofs/shortage

// `bowls` are in the sheet's order, which settles ties.
pub fn eke_out(book: Book, take bowls: List<Bowl>) -> List<Bowl> {
  proved require every bowl in bowls { is_all_alike(bowl) and is_in_full(bowl.rows) }
  claim are_replanned(result, old bowls)
  claim every kind: Kind {
    not kind.is_made() or has_made_tub(book, kind) or plan_alike(result, old bowls, kind)
  }

  claim if is_well_formed(book) { keeps_within_made_tubs(book, result) }

  tubs = book.made_tubs()
  var eked = bowls
  for at, tub in tubs {
    invariant are_replanned(eked, old bowls) and every bowl in eked { makes_up_its_weight(bowl) }
    invariant every kind: Kind {
      not kind.is_made()
        or (any done in 0..at { kind == scooped_from(tubs[done].bowl.formula) })
        or plan_alike(eked, old bowls, kind)
    }

    invariant if is_well_formed(book) {
      every done in 0..at {
        is_eked_out(eked, scooped_from(tubs[done].bowl.formula), made_tub_gives(book, tubs[done]))
      }
    }

    spec before = eked
    eked = eke_out_tub(eked, scooped_from(tub.bowl.formula), supply_of(book, tub))
    proof if is_well_formed(book) {
      prove plan_alike(before, old bowls, scooped_from(tub.bowl.formula))
      prove every bowl in before { gets_its_share(bowl, scooped_from(tub.bowl.formula)) }
      prove every done in 0..at {
        is_eked_out(eked, scooped_from(tubs[done].bowl.formula), made_tub_gives(book, tubs[done]))
      } by {
        planning_alike_keeps_the_shares(
          eked,
          before,
          scooped_from(tubs[done].bowl.formula),
          made_tub_gives(book, tubs[done]),
        )
      }
    }
  }

  eked
}

// A bowl is made or not as a whole.
pub spec fn is_all_alike(bowl: Bowl) -> Bool {
  (every row in bowl.rows { row.needed is none })
    or every row in bowl.rows { row.needed is not none }
}

// What a made tub has for all the bowls that take it. It's below zero if too much is set aside.
fn supply_of(book: Book, tub: Mark) -> Int {
  claim result == made_tub_gives(book, tub)

  set_aside = if tub.bowl.formula == starter_id { book.starter.set_aside() } else { 0 }
  max(0, tub.total() - book.tub_scrapings) - set_aside
}

fn eke_out_tub(take bowls: List<Bowl>, kind: Kind, supply: Int) -> List<Bowl> {
  proved require kind.is_made()
    and every bowl in bowls { is_all_alike(bowl) and makes_up_its_weight(bowl) }
  spec is_untouched = every bowl in old bowls { gets_its_share(bowl, kind) }
  claim result.size == (old bowls).size
  claim every at, bowl in result { is_cut_back(bowl, (old bowls)[at], kind) }
  claim if is_untouched { is_eked_out(result, kind, supply) }

  left = max(0, supply - drawn(bowls, kind, :taken))
  proof if is_untouched { full_rows_draw_their_needs(bowls, kind) }
  if drawn(bowls, kind, :needed) <= left { return bowls }
  eked = cut_all_back(bowls, kind, left)
  proof replanning_keeps_the_draws(eked, bowls, kind)
  eked
}

fn cut_all_back(bowls: [Bowl], kind: Kind, left: Int) -> List<Bowl> {
  spec asked = total_drawn(bowls, kind, :needed)
  spec is_untouched = every bowl in bowls { gets_its_share(bowl, kind) }
  proved require kind.is_made() and 0 <= left < asked
  proved require every bowl in bowls { is_all_alike(bowl) and makes_up_its_weight(bowl) }
  claim result.size == bowls.size
  claim every at, bowl in result { is_cut_back(bowl, bowls[at], kind) }
  claim if is_untouched {
    every bowl in result { gets_its_ration(bowl, kind, left, asked) }
  }

  claim if is_untouched {
    total_drawn(result, kind, :planned) == total_drawn(bowls, kind, :taken) + left
  }

  needs = bowls.flat_map(bowl => needs_in(bowl.rows, kind))
  prove needs == all_needs(bowls, kind)
  proof needs_add_up(bowls, kind)
  shares = share_out(left, needs)
  prove every at, share in shares { share <= needs[at] }
  var eked = List<Bowl>(), next = 0
  for at, bowl in bowls {
    invariant eked.size == at and next == all_needs(bowls[..at], kind).size and next <= needs.size
    invariant every done, cut in eked { is_cut_back(cut, bowls[done], kind) }
    invariant if is_untouched {
      every cut in eked { gets_its_ration(cut, kind, left, asked) }
    }

    invariant if is_untouched {
      total_drawn(eked, kind, :planned)
        == total_drawn(bowls[..at], kind, :taken) + shares[..next].sum()
    }

    count = needs_in(bowl.rows, kind).size
    proof bowls_come_in_order(bowls, kind, at)
    prove needs[next..next + count] == needs_of(bowl.rows, kind)
    cut = cut_back(bowl, kind, shares[next..next + count])
    prove if is_untouched { gets_its_ration(cut, kind, left, asked) }
    eked.push(cut)
    next += count
  }

  eked
}

fn needs_in(rows: [Row], kind: Kind) -> List<Int> {
  claim result == needs_of(rows, kind)

  rows.map(row => row.draw(kind, :needed)).filter(grams => grams > 0)
}

// `shares` has a weight for each row that needs some of `kind`.
fn cut_back(bowl: Bowl, kind: Kind, shares: [Int]) -> Bowl {
  spec needs = needs_of(bowl.rows, kind)
  proved require kind.is_made() and is_all_alike(bowl) and makes_up_its_weight(bowl)
  proved require shares.size == needs.size and every at, share in shares { 0 <= share <= needs[at] }
  claim is_cut_back(result, bowl, kind)
  claim if gets_its_share(bowl, kind) {
    rows_drawn(result.rows, kind, :planned) == rows_drawn(bowl.rows, kind, :taken) + shares.sum()
  }

  claim if gets_its_share(bowl, kind) {
    every row in result.rows { takes_a_share(row, kind, needs, shares) }
  }

  rows = with_shares(bowl.rows, kind, shares)
  if rows.all(row => row.lack() == 0) {
    prove if gets_its_share(bowl, kind) {
      every at, row in rows { row.planned == bowl.rows[at].planned }
    }

    return bowl
  }

  filled = make_up(bowl.total, rows)
  prove rows_drawn(filled, kind, :planned) == rows_drawn(rows, kind, :planned)
  Bowl(bowl.id, bowl.total, filled)
}

fn with_shares(rows: [Row], kind: Kind, shares: [Int]) -> List<Row> {
  spec needs = needs_of(rows, kind)
  proved require kind.is_made()
  proved require shares.size == needs.size and every at, share in shares { 0 <= share <= needs[at] }
  claim result.size == rows.size and every at, row in result { is_cut_row(row, rows[at], kind) }
  claim every row in result { takes_a_share(row, kind, needs, shares) }
  claim rows_drawn(result, kind, :planned) == rows_drawn(rows, kind, :taken) + shares.sum()

  var cut = List<Row>(), next = 0
  for at, row in rows {
    invariant cut.size == at and next == needs_of(rows[..at], kind).size and next <= needs.size
    invariant every done, it in cut { is_cut_row(it, rows[done], kind) }
    invariant every it in cut { takes_a_share(it, kind, needs, shares) }
    invariant rows_drawn(cut, kind, :planned)
      == rows_drawn(rows[..at], kind, :taken) + shares[..next].sum()

    proof rows_come_in_order(rows, kind, at)
    if row.draw(kind, :needed) > 0 {
      cut.push(row.planned_at(shares[next]))
      next += 1
    } else {
      cut.push(row)
    }
  }

  cut
}

// The ingredients from the stores share out all that the tubs don't supply.
fn make_up(total: Int, rows: [Row]) -> List<Row> {
  claim result.size == rows.size and result.sum(row => row.planned) == total
  claim every at, row in result {
    row.line == rows[at].line
      and row.needed == rows[at].needed
      and (not row.line.kind.is_made() or row == rows[at])
  }

  claim shares_out_the_rest(total, result)

  rest = total - rows.sum(row => row.from_tubs())
  shares = share_out(rest, rows.map(row => row.stores_percent()))
  var filled = List<Row>()
  for at, row in rows {
    invariant filled.size == at and every done, it in filled {
      it
        == if rows[done].line.kind.is_made() {
          rows[done]
        } else {
          rows[done].planned_at(shares[done])
        }
    }

    invariant filled.sum(it => it.planned)
      == rows[..at].sum(it => it.from_tubs()) + shares[..at].sum()

    filled.push(if row.line.kind.is_made() { row } else { row.planned_at(shares[at]) })
  }

  prove filled.sum(row => row.from_tubs()) == rows.sum(row => row.from_tubs())
  prove filled.sum(row => row.stores_percent()) == rows.sum(row => row.stores_percent())
  filled
}
