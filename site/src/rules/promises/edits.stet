// What an edit promises her. Nothing here runs: these are the words of `Day.apply`'s claims.
import ../bake { work_out }
import ../book { Book, Grams, Id, Starter }
import ../bowls { Bake, Bowl, BowlId, total_drawn }
import ../day { Day, Edit }
import ../fields { Cell }
import ../marks { Mark }
import ../plan { plan_bake }
import ../weighings { Role, Weighing, has_open_rescue, is_in_box, is_recorded_start, written_in }
import ./starter { potted }
import ./supplies { tub_gives }

// Whether one box now holds `grams`, while the book and every other box are as they were.
pub spec fn has_filled(before: Day, after: Day, cell: Cell, grams: Int?) -> Bool {
  identical(after.book, before.book)
    and written_in(after.weighings, cell.bowl, cell.line) == grams
    and every other: Cell {
      other == cell
        or written_in(after.weighings, other.bowl, other.line)
          == written_in(before.weighings, other.bowl, other.line)
    }
}

pub spec fn has_recorded(before: Day, after: Day, cell: Cell, grams: Int?, role: Role) -> Bool {
  last = after.weighings.last() else return false
  after.weighings == before.weighings + [last]
    and is_in_box(last, cell.bowl, cell.line)
    and last.grams == grams
    and last.role == role
}

// A weight that leaves a rescue with nothing to add is recorded a second time, as an addition.
pub spec fn has_recorded_weight(before: Day, after: Day, cell: Cell, grams: Grams) -> Bool {
  (all, at) = (after.weighings, before.weighings.size)
  if all.size <= at { return false }
  role: Role = if begins_rescue(before, cell, grams) { :begins_rescue } else { :plain }
  is_finished = has_open_rescue(all[..at + 1], cell.bowl)
    and not has_more_to_add(after.book, all[..at + 1], cell.bowl)
  all[..at] == before.weighings
    and all[at].role == role
    and (every later in at..all.size {
      is_in_box(all[later], cell.bowl, cell.line) and all[later].grams == grams
    })
    and if is_finished {
      all.size == at + 2 and all[at + 1].role == :addition
    } else {
      all.size == at + 1
    }
}

// Emptying a box calls off its bowl's rescues, if that leaves nothing over.
pub spec fn has_recorded_emptying(before: Day, after: Day, cell: Cell) -> Bool {
  if written_in(before.weighings, cell.bowl, cell.line) is none { return identical(after, before) }
  role: Role = if has_overpour(before.with_box(cell, none), cell.bowl) {
    :plain
  } else {
    :calls_off_rescues
  }

  has_recorded(before, after, cell, none, role)
}

// A new day wipes the boxes and the marks, and changes nothing else but the jar. That gets the kept
// starter, and none that a made levain holds or she has written is in one, though a jar can't be
// put down as under a gram.
pub spec fn has_turned_over(before: Day, after: Day) -> Bool {
  (book, jar) = (before.book, after.book.starter.in_jar)
  bake = work_out(book, before.weighings)
  left = tub_gives(book, bake.feed) - starter_in(bake.bowls)
  after.weighings.is_empty()
    and identical(after.book, Book {
      ..book,
      marks: [],
      starter: Starter { ..book.starter, in_jar: jar },
    })
    and jar
      == if book.starter.kept == 0 {
        book.starter.in_jar
      } else {
        max(1, min(book.starter.kept, left))
      }
}

spec fn starter_in(bowls: [Bowl]) -> Int {
  claim result == total_drawn(bowls, :starter, :poured)

  bowls.sum(bowl => {
    bowl.rows.sum(row => if row.line.kind == :starter {
      if row.is_made() { row.planned } else { row.written else 0 }
    } else {
      0
    })
  })
}

// What's potted up and what goes in tomorrow's jar are both there to be had. With nothing kept
// back, none of the feed goes in the jar.
pub spec fn keeps_the_sale_from_the_jar(before: Day, after: Day) -> Bool {
  bake = work_out(before.book, before.weighings)
  (pot, poured) = (potted(before.book, bake), total_drawn(bake.bowls, :starter, :poured))
  pot == 0
    or before.book.starter.kept == 0
    or after.book.starter.in_jar + pot + poured <= tub_gives(before.book, bake.feed)
}

// Marking only adds marks. Each is of a bowl on the sheet that has nothing to add, as it stands.
pub spec fn has_marked(before: Book, after: Book, bake: Bake) -> Bool {
  count = before.marks.size
  identical(after, Book { ..before, marks: after.marks })
    and after.marks.size >= count
    and after.marks[..count] == before.marks
    and every mark in after.marks[count..] {
      any bowl in bake.bowls + [bake.feed] { holds_all_of(mark, bowl) and not bowl.has_additions() }
    }
}

// An empty box counts as weighed as planned.
pub spec fn holds_all_of(mark: Mark, bowl: Bowl) -> Bool {
  mark.bowl == bowl.id and mark.lines.size == bowl.rows.size and every at, row in bowl.rows {
    mark.lines[at] == row.line and mark.weights[at] == (row.written else row.planned)
  }
}

// It takes back just that mark, unless a made bowl draws on it.
pub spec fn has_unmarked(before: Book, after: Book, id: BowlId) -> Bool {
  if any mark in before.marks { mark.draws_on(id) } { return identical(after, before) }
  identical(after, Book { ..before, marks: after.marks })
    and after.marks == before.marks.filter(mark => mark.bowl != id)
}

pub spec fn is_to_the_book(change: Edit) -> Bool {
  change is not :set(:written(_), _)
    | :top_up(_, _)
    | :rub_out(_)
    | :rub_out_bowl(_)
    | :undo_rescue(_)
    | :new_day
    | :replace(_)
}

// Whether `grams` is more than the sheet says to weigh there. Where a made tub is short, it has to
// be more than the full need.
pub spec fn is_over_plan(day: Day, bowl: BowlId, line: Id, grams: Int?) -> Bool {
  planned = plan_bake(day.book, day.weighings).bowl(bowl) else return false
  any row in planned.rows {
    row.line.id == line and (grams else 0) > row.planned + row.short_in_plan()
  }
}

pub spec fn is_box_over(day: Day, bowl: BowlId, line: Id) -> Bool {
  is_over_plan(day, bowl, line, written_in(day.weighings, bowl, line))
}

// A rescue begins with a new weight that's over the plan, or that puts another of its bowl's boxes
// over, unless one is under way there.
pub spec fn begins_rescue(day: Day, cell: Cell, grams: Grams) -> Bool {
  not day.book.is_marked(cell.bowl)
    and written_in(day.weighings, cell.bowl, cell.line) != grams
    and not has_rescue_under_way(day, cell.bowl)
    and any line: Id {
      is_box_over(day.with_box(cell, grams), cell.bowl, line)
        and (line == cell.line or not is_box_over(day, cell.bowl, line))
    }
}

// The bowl's latest rescue is unfinished, with something still over and more to add.
pub spec fn has_rescue_under_way(day: Day, bowl: BowlId) -> Bool {
  has_open_rescue(day.weighings, bowl)
    and has_overpour(day, bowl)
    and has_more_to_add(day.book, day.weighings, bowl)
}

pub spec fn has_overpour(day: Day, bowl: BowlId) -> Bool {
  any line: Id { is_box_over(day, bowl, line) }
}

// Levain that the bowl has to go without isn't something to add.
pub spec fn has_more_to_add(book: Book, weighings: [Weighing], id: BowlId) -> Bool {
  bowl = work_out(book, weighings).bowl(id) else return false
  any row in bowl.rows { row.target > (row.written else row.planned) }
}

// Undoing goes back to where the bowl's latest rescue began. If anything is over, one did.
pub spec fn has_undone(before: Day, after: Day, bowl: BowlId) -> Bool {
  (any start in 0..before.weighings.size {
    is_latest_start(before, bowl, start) and has_gone_back(before, after, bowl, start)
  }) or (identical(after, before) and not has_overpour(before, bowl))
}

// The bowl's boxes hold what they did before the weighing at `start`, and nothing else has changed.
pub spec fn has_gone_back(before: Day, after: Day, bowl: BowlId, start: Int) -> Bool {
  all = before.weighings
  0 <= start <= all.size
    and identical(after.book, before.book)
    and after.weighings == all[..start] + all[start..].filter(it => it.bowl != bowl)
    and every box: Cell {
      written_in(after.weighings, box.bowl, box.line)
        == written_in(if box.bowl == bowl { all[..start] } else { all }, box.bowl, box.line)
    }
}

pub spec fn is_latest_start(day: Day, bowl: BowlId, start: Int) -> Bool {
  if any at in 0..day.weighings.size { is_recorded_start(day.weighings, bowl, at) } {
    is_recorded_start(day.weighings, bowl, start)
  } else {
    is_likely_start(day, bowl, start)
      and every later in start + 1..day.weighings.size { not is_likely_start(day, bowl, later) }
  }
}

// A new weight that's over today's plan, and was written while its bowl had nothing over or nothing
// to add.
pub spec fn is_likely_start(day: Day, bowl: BowlId, at: Int) -> Bool {
  weighing = day.weighings.get(at) else return false
  weighing.bowl == bowl
    and is_over_plan(day, bowl, weighing.line, weighing.grams)
    and written_in(day.weighings[..at], bowl, weighing.line) != weighing.grams
    and is_settled(day, at, bowl)
}

pub spec fn is_settled(day: Day, count: Int, id: BowlId) -> Bool {
  if not 0 <= count <= day.weighings.size { return false }
  earlier = day.weighings[..count]
  (every line: Id {
    not is_over_plan(day, id, line, written_in(earlier, id, line))
  }) or not has_more_to_add(day.book, earlier, id)
}
