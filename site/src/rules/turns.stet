// Where each bowl stands in the queue for what's spare.
import ./bowls { Bowl, BowlId }
import ./rations { differs_only_in_targets }
import ./weighings { Weighing, is_in_box }

// The position of the first overpour of the bowl's latest rescue, so a second rescue goes to the
// back of the queue. Only overpours that still stand count, and a bowl with none comes last.
pub fn turn(bowl: Bowl, weighings: [Weighing]) -> Int {
  claim is_turn_among(bowl, weighings, weighings.size, result)

  var place = weighings.size, is_new_rescue = true
  for at, weighing in weighings {
    invariant is_turn_among(bowl, weighings, at, place)
    invariant is_new_rescue
      == (place == weighings.size or not is_one_rescue(bowl.id, weighings, place, at - 1))

    if weighing.bowl != bowl.id { continue }
    if weighing.role == :begins_rescue { is_new_rescue = true }
    if is_new_rescue and is_standing_overpour(bowl, weighings, at) {
      place = at
      is_new_rescue = false
    }
  }

  place
}

fn is_standing_overpour(bowl: Bowl, weighings: [Weighing], at: Int) -> Bool {
  proved require 0 <= at < weighings.size and weighings[at].bowl == bowl.id
  claim result == stands(bowl, weighings, at)

  weighing = weighings[at]
  grams = weighing.grams else return false
  bowl.rows.any(row => row.line.id == weighing.line and row.is_overpoured() and grams > row.planned)
    and not weighings[at..].any(
      it => it.bowl == bowl.id and it.line == weighing.line and it.grams is none
    )
}

// Whether `place` is the bowl's turn, going by the first `count` weighings. Every standing overpour
// before it is of an earlier rescue, and every one after it is of the same.
pub spec fn is_turn_among(bowl: Bowl, weighings: [Weighing], count: Int, place: Int) -> Bool {
  if place == weighings.size {
    return every at in 0..count { not stands(bowl, weighings, at) }
  }

  place < count and stands(bowl, weighings, place) and every at in 0..count {
    if stands(bowl, weighings, at) {
      if at < place {
        not is_one_rescue(bowl.id, weighings, at, place)
      } else {
        is_one_rescue(bowl.id, weighings, place, at)
      }
    }
  }
}

// An overpour stands until its box is emptied, so long as that box is still over the plan.
pub spec fn stands(bowl: Bowl, weighings: [Weighing], at: Int) -> Bool {
  if not 0 <= at < weighings.size { return false }
  poured = weighings[at]
  poured.bowl == bowl.id
    and (any row in bowl.rows {
      row.line.id == poured.line and min(poured.grams else 0, row.written else 0) > row.planned
    })
    and every later in at..weighings.size {
      not is_in_box(weighings[later], bowl.id, poured.line) or weighings[later].grams is not none
    }
}

pub spec fn is_one_rescue(bowl: BowlId, weighings: [Weighing], first: Int, last: Int) -> Bool {
  every at, it in weighings {
    not (first < at <= last and it.bowl == bowl and it.role == :begins_rescue)
  }
}

pub proof fn rationing_keeps_the_turn(bowl: Bowl, other: Bowl, weighings: [Weighing]) {
  require differs_only_in_targets(bowl, other)
  claim turn(bowl, weighings) == turn(other, weighings)
}
