// Where each bowl stands in the queue for what's spare.
import ./bowls { Bowl }
import ./weighings { Weighing }

// The position of the first overpour of the bowl's latest rescue, so a second rescue goes to the
// back of the queue. Only overpours that still stand count, and a bowl with none comes last.
pub fn turn(bowl: Bowl, weighings: [Weighing]) -> Int {
  var place = weighings.size, is_new_rescue = true
  for at, weighing in weighings {
    if weighing.bowl != bowl.id { continue }
    if weighing.role == :begins_rescue { is_new_rescue = true }
    if is_new_rescue and is_standing_overpour(bowl, weighings, at) {
      place = at
      is_new_rescue = false
    }
  }

  place
}

// An overpour stands until its box is emptied, so long as that box is still over the plan.
fn is_standing_overpour(bowl: Bowl, weighings: [Weighing], at: Int) -> Bool {
  weighing = weighings[at]
  grams = weighing.grams else return false
  bowl.rows.any(row => row.line.id == weighing.line and row.is_overpoured() and grams > row.planned)
    and not weighings[at..].any(
      it => it.bowl == bowl.id and it.line == weighing.line and it.grams is none
    )
}
