// Generated days on which the tubs run short, against a plain model of who gets what.
import ../rules/bake { work_out }
import ../rules/book { Kind }
import ../rules/bowls { BowlId }
import ../rules/day { Day }
import ../rules/fields { cell_of }
import ../rules/sample { bakery, white_levain }
import ../rules/sample_days { rows_taking, supply_of }
import ./audit { faults }
import ./sheet { Sheet }

// A scoop is from a tub, and a pour is from the stores.
type Act = scoop | scoop_again | pour | add | mark | order | sell
pub data Step { act: Act, place: u8, size: u8 }
pub type Steps = List<Step> where 6 <= it.size <= 20

// Scoops are from 70% to 130% of the plan, so that a tub is as often short as not.
pub fn take_step(edit day: Day, step: Step) {
  bake = work_out(day.book, day.weighings)
  bowls = ([bake.feed] + bake.bowls).filter(it => it.rows.any(row => row.line.kind.is_from_tub()))
  (bowl, size) = (bowls[Int(step.place) % bowls.size], Int(step.size))
  rows = bowl.rows.filter(row => row.line.kind.is_from_tub() == (step.act != :pour))
  row = rows[Int(step.place) / bowls.size % rows.size]
  match step.act {
    :scoop | :scoop_again =>
      day.apply(:set(:written(cell_of(bowl, row)), row.planned * (70 + size * 13 % 61) / 100))
    :pour => day.apply(:set(:written(cell_of(bowl, row)), row.planned * (100 + size % 8) / 100))
    :add => for asked in bowl.rows.filter(it => it.to_add() > 0) {
      day.apply(:top_up(cell_of(bowl, asked), asked.target))
    }
    :mark => day.apply(:mark(bowl.id))
    :order => day.apply(:set(:ordered(day.book.breads[Int(step.place) % 5].id), 10 + size % 90))
    :sell => day.apply(:set(:to_sell, size * 4))
  }
}

fn day_after(steps: [Step]) -> Day {
  var day = Day { book: bakery() }
  for step in steps { take_step(edit day, step) }

  day
}

test "a tub gives what it has left to top-ups in the sheet's order, and then to rescues" (
  steps: Steps,
) {
  set_time_limit(120s)
  day = day_after(steps)
  Sheet { bake, ledger } = Sheet(day.book, day.weighings)
  for kind in day.book.preps.map(prep => Kind.prep(prep.id)) + [Kind.starter, :jar] {
    (supply, rows) = (supply_of(day.book, bake, kind), rows_taking(day.book, bake, kind).values())
    var left = supply - rows.sum(row => row.written else row.planned), to_rescues = 0
    for row in rows {
      var holds: Int = row.written else row.planned
      while holds < row.planned and left > 0 {
        holds += 1
        left -= 1
      }

      if holds < row.planned { expect row.target == holds } else { expect row.target >= holds }
      to_rescues += row.target - holds
    }

    expect to_rescues <= max(0, left) and ledger.number(:spare(kind)) == left
  }

  expect faults(ledger) == []
}

test "a weight that puts a bowl over is undone whole, whatever planned weights it moved" (
  steps: Steps,
  place: u8,
  size: u8,
) {
  set_time_limit(120s)
  var day = Day { book: bakery() }.after([:mark(BowlId { formula: white_levain })])
  for step in steps { take_step(edit day, step) }

  var slipped = copy day
  take_step(edit slipped, Step { act: each(Act.scoop, Act.pour), place, size })
  id = slipped.weighings.last()?.bowl else return
  if not is_over(day, id) and is_over(slipped, id) {
    expect slipped.after([:undo_rescue(id)]) == day
  }
}

fn is_over(day: Day, id: BowlId) -> Bool {
  work_out(day.book, day.weighings).bowl(id)?.rows.any(row => row.is_overpoured()) == true
}
