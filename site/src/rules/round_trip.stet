// Proves that undoing a rescue gives the whole bake back. The page never calls this.
import ./bake { work_out }
import ./book { Grams }
import ./day { Day, Edit }
import ./fields { Cell }
import ./promises/edits { begins_rescue, has_more_to_add, has_overpour, is_box_over }
import ./weighings { written_in }

// Whatever the day held before, she overpours, goes on working at that bowl, records any additions
// and presses "Undo this rescue".
pub fn overpour_and_undo(
  before: Day,
  cell: Cell,
  grams: Grams,
  slips: [Edit],
  additions: [Edit],
) -> Day {
  proved require begins_rescue(before, cell, grams)
  proved require every slip in slips {
    slip is :set(:written(_), _) | :rub_out(_) and slip.bowl_written() == cell.bowl
  }

  proved require every addition in additions {
    addition is :top_up(box, _) and box.bowl == cell.bowl
  }

  claim identical(result, before)
  claim identical(work_out(result.book, result.weighings), work_out(before.book, before.weighings))

  var day = before
  day.apply(:set(:written(cell), grams))
  for slip in slips {
    invariant is_one_rescue_on(before, day, cell)

    // Once the rescue is finished, another weight could begin the next. Emptying the last box
    // that's over would call it off.
    is_part_of_it = if slip is :rub_out(box) {
      day.with_box(box, none).is_over(cell.bowl)
    } else {
      day.is_rescue_under_way(cell.bowl)
    }

    if is_part_of_it { day.apply(slip) }
  }

  for addition in additions {
    invariant is_one_rescue_on(before, day, cell)

    day.apply(addition)
  }

  day.apply(:undo_rescue(cell.bowl))
  day
}

// A bowl with nothing over or nothing to add shows no rescue under way, so undoing the next one
// mustn't reach back past it. This goes by what she can see, and not by the rule for where a rescue
// begins.
pub fn undo_only_overpour(before: Day, cell: Cell, grams: Grams) -> Day {
  proved require not has_overpour(before, cell.bowl)
    or not has_more_to_add(before.book, before.weighings, cell.bowl)
  proved require not before.book.is_marked(cell.bowl)
  proved require is_box_over(before.with_box(cell, grams), cell.bowl, cell.line)
  proved require written_in(before.weighings, cell.bowl, cell.line) != grams
  claim identical(result, before)

  overpour_and_undo(before, cell, grams, [], [])
}

// All that's new is one rescue in the cell's bowl.
spec fn is_one_rescue_on(before: Day, day: Day, cell: Cell) -> Bool {
  start = before.weighings.size
  identical(day.book, before.book)
    and day.weighings.size > start
    and day.weighings[..start] == before.weighings
    and day.weighings[start].role == :begins_rescue
    and every at, it in day.weighings {
      (at < start or it.bowl == cell.bowl) and (at <= start or it.role is :plain | :addition)
    }
}
