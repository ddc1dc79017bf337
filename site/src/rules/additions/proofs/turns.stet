// Lemmas that lead from the queue to the order in which needs are met.
part of turns

// The worst overpour calls for the most of everything.
proof fn lead_calls_for_most(bowl: Bowl, weighings: [Weighing], lead: Row, line: Line, grams: Int) {
  require is_rescued_by(bowl, weighings) and is_furthest(lead, bowl.rows)
  claim calls_for_more(bowl, line, grams, weighings)
    == ((lead.written else 0) * line.percent / lead.line.percent > grams)

  prove every row in bowl.rows {
    if row.is_overpoured() {
      (row.written else 0) * line.percent / row.line.percent
        <= (lead.written else 0) * line.percent / lead.line.percent
    }
  } by {
    less_rounds_to_no_more(
      row.written else 0,
      row.line.percent,
      lead.written else 0,
      lead.line.percent,
      line.percent,
    )
  }
}

proof fn less_rounds_to_no_more(
  top: Int,
  bottom: Int,
  other_top: Int,
  other_bottom: Int,
  scale: Int,
) {
  require top >= 0 and other_top >= 0 and bottom > 0 and other_bottom > 0 and scale > 0
  require top * other_bottom <= other_top * bottom
  claim top * scale / bottom <= other_top * scale / other_bottom

  prove top * scale / bottom * other_bottom <= other_top * scale
}

proof fn wants_what_is_called_for(bowl: Bowl, row: Row, weighings: [Weighing]) {
  require is_rescued_by(bowl, weighings) and bowl.rows.has(row)
  claim every grams: Int {
    grams < row.spoken_for()
      or calls_for_more(bowl, row.line, grams, weighings) == (grams < row.wanted)
  }

  if furthest_over(bowl.rows) is some(lead) {
    furthest_leads_the_rescue(bowl.rows, lead)
    prove every grams: Int {
      calls_for_more(bowl, row.line, grams, weighings)
        == ((lead.written else 0) * row.line.percent / lead.line.percent > grams)
    } by {
      lead_calls_for_most(bowl, weighings, lead, row.line, grams)
    }
  }
}

proof fn other_bowls_change_no_need(
  bowl: Bowl,
  row: Row,
  least: Int,
  weighings: [Weighing],
  at: Int,
) {
  require 0 <= at < weighings.size and weighings[at].bowl != bowl.id
  require has_needed(bowl, row, least, weighings, at + 1)
  claim has_needed(bowl, row, least, weighings, at)
}

spec fn ask_alike(queue: [Turn], other: [Turn], spot: Spot) -> Bool {
  asked_by(queue, spot) == asked_by(other, spot) and every count: Int {
    asked_before(queue, spot, count) == asked_before(other, spot, count)
  }
}

proof fn joining_keeps_each_rows_turns(first: [Turn], second: [Turn]) {
  claim every spot: Spot {
    (any turn in second { turn.spot == spot }) or ask_alike(first + second, first, spot)
  }

  claim every spot: Spot {
    (any turn in first { turn.spot == spot }) or ask_alike(first + second, second, spot)
  }
}

pub proof fn serving_one_more(queue: [Turn], at: Int, kind: Kind, spare: Int) {
  require 0 <= at < queue.size

  spec turn = queue[at]
  spec given = min(turn.grams, max(0, spare - asked_of(queue[..at], kind)))
  claim every spot: Spot {
    given_to(queue[..at + 1], spot, kind, spare)
      == given_to(queue[..at], spot, kind, spare)
        + if spot == turn.spot and turn.kind == kind { given } else { 0 }
  }

  claim given_to(queue[..at + 1], turn.spot, kind, spare) <= asked_by(queue, turn.spot)
}

// The turns from before any weighing are all served, or else no later one gets anything.
proof fn old_turns_come_first(queue: [Turn], spot: Spot, kind: Kind, spare: Int, count: Int) {
  require is_oldest_first(queue) and every turn in queue { turn.spot != spot or turn.kind == kind }
  claim if is_enough_before(queue, kind, spare, count) {
    given_to(queue, spot, kind, spare) >= asked_before(queue, spot, count)
  } else {
    given_to(queue, spot, kind, spare) <= asked_before(queue, spot, count)
  }

  if queue.last() is some(last) {
    earlier = queue[..queue.size - 1]
    old_turns_come_first(earlier, spot, kind, spare, count)
    prove asked_of_before(earlier, kind, count) <= asked_of(earlier, kind)
  }
}

spec fn is_enough_before(queue: [Turn], kind: Kind, spare: Int, count: Int) -> Bool {
  asked_of_before(queue, kind, count) <= spare
}

spec fn asked_of_before(queue: [Turn], kind: Kind, count: Int) -> Int {
  queue.sum(turn => if turn.kind == kind and turn.since < count { turn.grams } else { 0 })
}

pub proof fn queue_serves_in_turn(
  bowls: [Bowl],
  queue: [Turn],
  kind: Kind,
  supply: Int,
  weighings: [Weighing],
) {
  require is_queue_of(bowls, queue) and is_in_order_of_need(bowls, queue, weighings)
  require kind.is_from_tub() and is_served(bowls, queue, kind, supply)
  claim are_served_in_turn(bowls, kind, weighings)

  spare = spare_of(bowls, kind, supply)
  if spare > 0 {
    no_row_draws_any(bowls, kind, :short_in_top_up)
  } else {
    no_row_draws_any(bowls, kind, :extra)
  }

  prove every count in 0..=weighings.size {
    every at, bowl in bowls {
      every line, row in bowl.rows {
        if row.line.kind == kind {
          if spare > 0 and is_enough_before(queue, kind, spare, count) {
            not has_needed_more(bowl, row.line, row.target, weighings, count)
          } else {
            row.extra() == 0 or has_needed_more(bowl, row.line, row.target - 1, weighings, count)
          }
        }
      }
    }
  } by {
    old_turns_come_first(queue, Spot { bowl: at, row: line }, kind, spare, count)
  }
}

pub proof fn rationing_keeps_the_queue(bowls: [Bowl], others: [Bowl], queue: [Turn]) {
  require differ_only_in_targets(bowls, others) and is_queue_of(others, queue)
  claim is_queue_of(bowls, queue)
}

pub proof fn rationing_keeps_the_order(
  bowls: [Bowl],
  others: [Bowl],
  queue: [Turn],
  weighings: [Weighing],
) {
  require differ_only_in_targets(bowls, others) and is_in_order_of_need(others, queue, weighings)
  claim is_in_order_of_need(bowls, queue, weighings)

  prove every at, bowl in bowls { has_its_turns(bowl, at, queue, weighings) } by {
    rationing_keeps_its_turns(bowl, others[at], at, queue, weighings)
  }
}

proof fn rationing_keeps_its_turns(
  bowl: Bowl,
  other: Bowl,
  position: Int,
  queue: [Turn],
  weighings: [Weighing],
) {
  require differs_only_in_targets(bowl, other) and has_its_turns(other, position, queue, weighings)
  claim has_its_turns(bowl, position, queue, weighings)

  prove every count in 0..=weighings.size {
    every line: Line, grams: Int {
      calls_for_more(bowl, line, grams, weighings[..count])
        == calls_for_more(other, line, grams, weighings[..count])
    }
  }

  prove every count in 0..=weighings.size {
    every line: Line, grams: Int {
      has_needed_more(bowl, line, grams, weighings, count)
        == has_needed_more(other, line, grams, weighings, count)
    }
  }
}
