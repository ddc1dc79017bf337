// Rations what's spare of a levain, a soaker or the starter among the rescues that want more of it.
import ../book { Kind }
import ../bowls { Bowl, Part, Row, no_row_draws_any, rows_drawn, total_drawn }
import ../promises/queueing { are_given_their_turns }
import ../promises/rescues { gets_all_it_wants }
import ./top_ups { are_as_short_in_top_ups, has_no_extra }
import ./turns { Spot, Turn, asked_by, asked_of, given_to, is_queue_of, serving_one_more }

// Turns are served in order, until `spare` runs out.
pub fn ration(take bowls: List<Bowl>, queue: [Turn], kind: Kind, spare: Int) -> List<Bowl> {
  proved require kind.is_from_tub() and is_queue_of(bowls, queue)
  proved require every bowl in bowls { has_no_extra(bowl.rows, kind) }
  proved require spare <= 0 or total_drawn(bowls, kind, :short_in_top_up) == 0
  claim are_rationings_of(result, old bowls, kind)
    and are_given_their_turns(result, queue, kind, spare)
  claim are_as_short_in_top_ups(result, old bowls, kind)

  // No more is given than is spare, and nobody goes short while some is.
  claim total_drawn(result, kind, :extra) <= max(spare, 0)
  claim if total_drawn(result, kind, :extra) < spare {
    every bowl in result { gets_all_it_wants(bowl, kind) }
  }

  prove every bowl in bowls { rows_drawn(bowl.rows, kind, :extra) == 0 }
  proof if spare > 0 { no_row_draws_any(bowls, kind, :short_in_top_up) }
  var served = bowls, left = max(spare, 0)
  for at, turn in queue {
    invariant are_rationings_of(served, old bowls, kind)
      and are_as_short_in_top_ups(served, old bowls, kind)
    invariant are_given_their_turns(served, queue[..at], kind, spare)
    invariant left == max(0, spare - asked_of(queue[..at], kind))
    invariant left == max(spare, 0) - total_drawn(served, kind, :extra)

    proof serving_one_more(queue, at, kind, spare)
    if turn.kind != kind { continue }
    given = min(turn.grams, left)
    prove served[turn.spot.bowl].rows[turn.spot.row].extra()
      == given_to(queue[..at], turn.spot, kind, spare)
    served[turn.spot.bowl] = with_more(served[turn.spot.bowl], turn.spot.row, given)
    left -= given
  }

  prove every spot: Spot {
    if left > 0 and every turn in queue { turn.spot != spot or turn.kind == kind } {
      given_to(queue, spot, kind, spare) == asked_by(queue, spot)
    }
  } by {
    enough_serves_every_turn(queue, spot, kind, spare)
  }

  served
}

fn with_more(bowl: Bowl, at: Int, grams: Int) -> Bowl {
  proved require 0 <= at < bowl.rows.size and 0 <= grams <= bowl.rows[at].short_in_additions()
  proved require grams == 0 or bowl.rows[at].short_in_top_up() == 0
  spec kind = bowl.rows[at].line.kind
  claim differs_only_in_targets(result, bowl)
  claim every count, row in result.rows {
    row.target == bowl.rows[count].target + if count == at { grams } else { 0 }
  }

  claim rows_drawn(result.rows, kind, :extra) == rows_drawn(bowl.rows, kind, :extra) + grams

  var rows = bowl.rows
  rows[at] = rows[at].rationed_to(rows[at].to_add() + grams)
  Bowl(bowl.id, bowl.total, rows)
}

// They're the same bowls, apart from how much of one kind of thing they get to add.
pub spec fn are_rationings_of(bowls: [Bowl], others: [Bowl], kind: Kind) -> Bool {
  differ_only_in_targets(bowls, others)
    and every at, bowl in bowls { keeps_other_targets(bowl, others[at], kind) }
}

pub spec fn differ_only_in_targets(bowls: [Bowl], others: [Bowl]) -> Bool {
  bowls.size == others.size
    and every at, bowl in bowls { differs_only_in_targets(bowl, others[at]) }
}

pub spec fn differs_only_in_targets(bowl: Bowl, other: Bowl) -> Bool {
  bowl.id == other.id
    and bowl.total == other.total
    and bowl.rows.size == other.rows.size
    and every at, row in bowl.rows { is_same_but_for_target(row, other.rows[at]) }
}

pub spec fn is_same_but_for_target(row: Row, other: Row) -> Bool {
  row.line == other.line
    and row.needed == other.needed
    and row.planned == other.planned
    and row.written == other.written
    and row.is_over_share == other.is_over_share
    and row.wanted == other.wanted
}

pub spec fn keeps_other_targets(bowl: Bowl, other: Bowl, kind: Kind) -> Bool {
  bowl.rows.size == other.rows.size
    and every at, row in bowl.rows { row.line.kind == kind or row.target == other.rows[at].target }
}

pub proof fn rationing_keeps_other_draws(bowls: [Bowl], others: [Bowl], kind: Kind) {
  require are_rationings_of(bowls, others, kind)
  claim every other: Kind, part: Part {
    if other != kind or part is not :extra | :short_in_top_up | :short_of_need {
      total_drawn(bowls, other, part) == total_drawn(others, other, part)
    }
  }

  prove every other: Kind, part: Part {
    if other != kind or part is not :extra | :short_in_top_up | :short_of_need {
      every at, bowl in bowls {
        rows_drawn(bowl.rows, other, part) == rows_drawn(others[at].rows, other, part)
      }
    }
  }
}

proof fn enough_serves_every_turn(queue: [Turn], spot: Spot, kind: Kind, spare: Int) {
  require asked_of(queue, kind) <= spare
  require every turn in queue { turn.spot != spot or turn.kind == kind }
  claim given_to(queue, spot, kind, spare) == asked_by(queue, spot)

  if queue.size > 0 {
    enough_serves_every_turn(queue[..queue.size - 1], spot, kind, spare)
  }
}
