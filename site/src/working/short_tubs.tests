// Generated days on which the tubs run short, against a plain model of who gets what.
import ../rules/book { Kind }
import ../rules/bowls { BowlId }
import ../rules/day { Day }
import ../rules/drawn_days {
  Choice, ScoopingSteps, bowl_for, day_after, edits_for, scoop, scooping, small_overpour,
}
import ../rules/sample { white_levain }
import ../rules/sample_days { bowl_in, rows_taking, sample_after, supply_of }
import ./audit { faults }
import ./sheet { Sheet }

test "a tub gives what it has left to top-ups in the sheet's order, and then to rescues" (
  steps: ScoopingSteps,
) {
  set_time_limit(120s)
  day = day_after(steps, scooping)
  Sheet { bake, ledger } = Sheet(day.book, day.weighings)
  for kind in day.book.preps.map(prep => Kind.prep(prep.id)) + [Kind.starter, :jar] {
    (supply, rows) = (supply_of(day.book, bake, kind), rows_taking(day.book, bake, kind).values())
    var left = supply - rows.sum(row => row.written else row.planned), to_rescues = 0
    for row in rows {
      var holds: Int = row.written else row.planned
      while holds < row.planned and left > 0 {
        holds += 1
        left -= 1
      }

      if holds < row.planned { expect row.target == holds } else { expect row.target >= holds }
      to_rescues += row.target - holds
    }

    expect to_rescues <= max(0, left) and ledger.number(:spare(kind)) == left
  }

  expect faults(ledger) == []
}

test "a weight that puts a bowl over is undone whole, whatever planned weights it moved" (
  steps: ScoopingSteps,
  slip: Choice,
) {
  set_time_limit(120s)
  day = day_after(steps, scooping, start: sample_after([:mark(BowlId { formula: white_levain })]))
  id = bowl_for(day, scooping.bowls, slip)
  slipped = day.after(edits_for(day, id, each(scoop, small_overpour), slip))
  if not is_over(day, id) and is_over(slipped, id) {
    expect slipped.after([:undo_rescue(id)]) == day
  }
}

fn is_over(day: Day, id: BowlId) -> Bool { bowl_in(day, id).rows.any(row => row.is_overpoured()) }
