// Shares a made tub among the rows that take it. What's written in a box has left the tub.
import ../book { Kind }
import ../bowls { Row, rows_drawn }
import ../promises/sharing { has_its_share, is_at_least_a_share, is_share_by_need, keeps_its_box }
import ../rounding { divide_up }

part proofs/shares

// Each box that holds more than its share keeps that, and the others share the rest, until no box
// is over its share. `rows` are in the sheet's order, which settles ties.
pub fn share_around_boxes(rows: [Row], kind: Kind, supply: Int) -> List<Row> {
  spec is_fresh = every row in rows { not row.is_over_share }
  proved require kind.is_from_tub() and every row in rows { row.line.kind == kind }
  claim are_recut(result, rows) and are_shared_by_need(result, kind, supply)
  claim if is_fresh {
    every row in result {
      has_its_share(row, left_of(result, kind, supply), rows_drawn(result, kind, :asked))
    }
  }

  var shared = share_by_need(rows, kind, supply)
  while shared.any(row => row.is_sharing() and row.is_overpoured()) {
    invariant are_recut(shared, rows) and are_shared_by_need(shared, kind, supply)

    // The shares only fall, so a box that was once over its share stays so.
    invariant if is_fresh { keep_their_boxes(shared, kind, supply) }

    kept = shared.map(row => row.keeping_its_box())
    proof if is_fresh { keeping_boxes_lowers_the_shares(kept, shared, kind, supply) }
    shared = share_by_need(kept, kind, supply)
  }

  shared
}

fn share_by_need(rows: [Row], kind: Kind, supply: Int) -> List<Row> {
  proved require kind.is_from_tub() and every row in rows { row.line.kind == kind }
  claim are_recut(result, rows) and are_shared_by_need(result, kind, supply)
  claim if keep_their_boxes(rows, kind, supply) { keep_their_boxes(result, kind, supply) }

  left = max(0, supply - rows.sum(row => row.draw(kind, :taken)))
  needs = rows.map(row => row.draw(kind, :asked))
  shares = if needs.sum() <= left { copy needs } else { divide_up(left, needs) }
  prove every at, share in shares { 0 <= share <= needs[at] }
  var shared = List<Row>()
  for at, row in rows {
    invariant shared.size == at and rows_drawn(shared, kind, :share) == shares[..at].sum()
    invariant every done, it in shared {
      it == if rows[done].is_sharing() { rows[done].planned_at(shares[done]) } else { rows[done] }
    }

    shared.push(if row.is_sharing() { row.planned_at(shares[at]) } else { row })
  }

  prove rows_drawn(shared, kind, :taken) == rows_drawn(rows, kind, :taken)
  prove rows_drawn(shared, kind, :asked) == needs.sum()
  shared
}

// They're the same rows, apart from what's planned for those that are still to make.
pub spec fn are_recut(rows: [Row], others: [Row]) -> Bool {
  rows.size == others.size and every at, row in rows { is_recut(row, others[at]) }
}

pub spec fn is_recut(row: Row, other: Row) -> Bool {
  row.line == other.line
    and row.needed == other.needed
    and row.written == other.written
    and (not row.is_made() or row == other)
}

pub spec fn left_of(rows: [Row], kind: Kind, supply: Int) -> Int {
  supply - rows_drawn(rows, kind, :taken)
}

pub spec fn are_shared_by_need(rows: [Row], kind: Kind, supply: Int) -> Bool {
  (left, asked) = (left_of(rows, kind, supply), rows_drawn(rows, kind, :asked))
  rows_drawn(rows, kind, :share) == min(max(0, left), asked) and every row in rows {
    not row.is_sharing() or is_share_by_need(row.planned, row.needed else 0, left, asked)
  }
}
