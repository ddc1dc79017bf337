// Brings short scoops up to their planned weights, for as long as their tub has any left.
import ../book { Kind }
import ../bowls { Bowl, Row, rows_drawn, total_drawn }
import ../promises/supplies { are_topped_up_in_order, beyond, is_topped_up }
import ./rations {
  are_rationings_of, differ_only_in_targets, differs_only_in_targets, is_same_but_for_target,
  keeps_other_targets,
}

// `left` is what the tub has after what the bowls hold. No rescue has any of it yet.
pub fn top_up(bowls: [Bowl], kind: Kind, left: Int) -> List<Bowl> {
  claim are_rationings_of(result, bowls, kind)
  claim every bowl in result { has_no_extra(bowl.rows, kind) }
  claim total_drawn(result, kind, :short_in_top_up)
    == beyond(total_drawn(bowls, kind, :under), left)
  claim are_topped_up_in_order(result, kind, left)

  var topped = List<Bowl>(), asked = 0
  for at, bowl in bowls {
    // The bowls so far have had all that they asked for, or else all that was left.
    invariant asked == total_drawn(bowls[..at], kind, :under)
    invariant are_rationings_of(topped, bowls[..at], kind)
    invariant every it in topped { has_no_extra(it.rows, kind) }
    invariant total_drawn(topped, kind, :short_in_top_up) == beyond(asked, left)
    invariant every done, it in topped {
      is_topped_up(it.rows, kind, left - total_drawn(bowls[..done], kind, :under))
    }

    topped.push(top_up_bowl(bowl, kind, left - asked))
    asked += bowl.draw(kind, :under)
  }

  proof rationing_keeps_the_underpours(topped, bowls, kind)
  topped
}

fn top_up_bowl(bowl: Bowl, kind: Kind, left: Int) -> Bowl {
  claim differs_only_in_targets(result, bowl) and keeps_other_targets(result, bowl, kind)
  claim has_no_extra(result.rows, kind) and is_topped_up(result.rows, kind, left)
  claim rows_drawn(result.rows, kind, :short_in_top_up)
    == beyond(rows_drawn(bowl.rows, kind, :under), left)

  var rows = List<Row>(), asked = 0
  for at, row in bowl.rows {
    invariant rows.size == at and asked == rows_drawn(bowl.rows[..at], kind, :under)
    invariant every done, it in rows {
      is_same_but_for_target(it, bowl.rows[done])
        and (it.line.kind == kind or it.target == bowl.rows[done].target)
    }

    invariant has_no_extra(rows, kind)
      and rows_drawn(rows, kind, :short_in_top_up) == beyond(asked, left)
    invariant every done, it in rows {
      it.draw(kind, :short_in_top_up)
        == beyond(it.draw(kind, :under), left - rows_drawn(bowl.rows[..done], kind, :under))
    }

    given = min(row.underpour(), max(0, left - asked))
    rows.push(if row.line.kind == kind { row.rationed_to(given) } else { row })
    asked += row.draw(kind, :under)
  }

  topped = Bowl(bowl.id, bowl.total, rows)
  proof rationing_keeps_its_underpours(topped, bowl, kind)
  topped
}

pub spec fn has_no_extra(rows: [Row], kind: Kind) -> Bool {
  every row in rows { row.draw(kind, :extra) == 0 }
}

// Whether each row goes as short of its top-up as in the other bowls.
pub spec fn are_as_short_in_top_ups(bowls: [Bowl], others: [Bowl], kind: Kind) -> Bool {
  differ_only_in_targets(bowls, others) and every at, bowl in bowls {
    every count, row in bowl.rows {
      row.draw(kind, :short_in_top_up) == others[at].rows[count].draw(kind, :short_in_top_up)
    }
  }
}

pub proof fn rationing_keeps_the_top_ups(bowls: [Bowl], others: [Bowl], kind: Kind, left: Int) {
  require are_as_short_in_top_ups(bowls, others, kind)
    and are_topped_up_in_order(others, kind, left)
  claim are_topped_up_in_order(bowls, kind, left)
  claim total_drawn(bowls, kind, :short_in_top_up) == total_drawn(others, kind, :short_in_top_up)

  rationing_keeps_the_underpours(bowls, others, kind)
  prove every at, bowl in bowls {
    is_topped_up(bowl.rows, kind, left - total_drawn(others[..at], kind, :under))
  } by {
    rationing_keeps_its_underpours(bowl, others[at], kind)
  }

  prove every at, bowl in bowls {
    rows_drawn(bowl.rows, kind, :short_in_top_up)
      == rows_drawn(others[at].rows, kind, :short_in_top_up)
  }
}

proof fn rationing_keeps_the_underpours(bowls: [Bowl], others: [Bowl], kind: Kind) {
  require differ_only_in_targets(bowls, others)
  claim every at in 0..=bowls.size {
    total_drawn(bowls[..at], kind, :under) == total_drawn(others[..at], kind, :under)
  }

  prove every at, bowl in bowls {
    rows_drawn(bowl.rows, kind, :under) == rows_drawn(others[at].rows, kind, :under)
  }
}

proof fn rationing_keeps_its_underpours(bowl: Bowl, other: Bowl, kind: Kind) {
  require differs_only_in_targets(bowl, other)
  claim every at in 0..=bowl.rows.size {
    rows_drawn(bowl.rows[..at], kind, :under) == rows_drawn(other.rows[..at], kind, :under)
  }
}
