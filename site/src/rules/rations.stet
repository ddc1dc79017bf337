// Shares what's spare of a levain, a soaker or the starter among the rescues that want more of it.
import ./book { Kind }
import ./bowls { Bowl, Part, Row, rows_drawn, total_drawn }
import ./promises { are_filled_in_order, are_served_in_order, gets_all_it_wants }

// Bowls are served in order, until `spare` runs out.
pub fn ration(bowls: [Bowl], kind: Kind, spare: Int) -> List<Bowl> {
  claim result.size == bowls.size
  claim every at, bowl in result { differs_only_in_targets(bowl, bowls[at]) }
  claim every at, bowl in result { keeps_other_targets(bowl, bowls[at], kind) }
  claim every at, bowl in result {
    every other: Kind {
      other == kind
        or rows_drawn(bowl.rows, other, :extra) == rows_drawn(bowls[at].rows, other, :extra)
    }
  }

  // No more is given than is spare, and nobody goes short while some is.
  claim total_drawn(result, kind, :extra) == min(total_drawn(bowls, kind, :extra), max(spare, 0))
  claim every other: Kind, part: Part {
    if other != kind or part != :extra {
      total_drawn(result, other, part) == total_drawn(bowls, other, part)
    }
  }

  claim if total_drawn(result, kind, :extra) < spare {
    every at, bowl in result {
      gets_all_it_wants(bowl, kind) == gets_all_it_wants(bowls[at], kind)
    }
  }

  claim if every bowl in bowls { gets_all_it_wants(bowl, kind) } {
    are_served_in_order(result, kind)
  }

  var served = List<Bowl>(), left = max(spare, 0)
  for at, bowl in bowls {
    invariant left >= 0 and left == max(spare, 0) - total_drawn(served, kind, :extra)
    invariant total_drawn(served, kind, :extra)
      == min(total_drawn(bowls[..at], kind, :extra), max(spare, 0))

    rationed = ration_bowl(bowl, kind, left)
    left -= rationed.draw(kind, :extra)
    served.push(rationed)
  }

  served
}

pub spec fn differs_only_in_targets(bowl: Bowl, other: Bowl) -> Bool {
  bowl.id == other.id
    and bowl.total == other.total
    and bowl.rows.size == other.rows.size
    and every at, row in bowl.rows {
      row.line == other.rows[at].line
        and row.planned == other.rows[at].planned
        and row.written == other.rows[at].written
        and row.wanted == other.rows[at].wanted
    }
}

pub spec fn keeps_other_targets(bowl: Bowl, other: Bowl, kind: Kind) -> Bool {
  bowl.rows.size == other.rows.size
    and every at, row in bowl.rows { row.line.kind == kind or row.target == other.rows[at].target }
}

fn ration_bowl(bowl: Bowl, kind: Kind, spare: Int) -> Bowl {
  proved require spare >= 0
  claim differs_only_in_targets(result, bowl) and keeps_other_targets(result, bowl, kind)
  claim if rows_drawn(result.rows, kind, :extra) < spare { result.rows == bowl.rows }
  claim if gets_all_it_wants(bowl, kind) { are_filled_in_order(result.rows, kind) }
  claim rows_drawn(result.rows, kind, :extra) == min(rows_drawn(bowl.rows, kind, :extra), spare)
  claim every other: Kind, part: Part {
    if other != kind or part != :extra {
      rows_drawn(result.rows, other, part) == rows_drawn(bowl.rows, other, part)
    }
  }

  var rows = List<Row>(), left = spare
  for at, row in bowl.rows {
    invariant left >= 0 and left == spare - rows_drawn(rows, kind, :extra)
    invariant if left > 0 { rows == bowl.rows[..at] }
    invariant spare - left == min(rows_drawn(bowl.rows[..at], kind, :extra), spare)

    rationed = if row.line.kind == kind { row.rationed_to(left) } else { row }
    left -= rationed.draw(kind, :extra)
    rows.push(rationed)
  }

  Bowl(bowl.id, bowl.total, rows)
}
