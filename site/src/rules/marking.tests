import json
import ./book { Id, starter_id }
import ./bowls { feed_id }
import ./day { Day, Edit }
import ./sample { country, rye, rye_sour, seed_soaker, seeded, white_levain }
import ./sample_days { cell_in, line_in, load, pour, sample_after, water }

const levain = BowlId { formula: white_levain }
fn marked(day: Day) -> List<Id> { day.book.marks.map(mark => mark.bowl.formula).sorted() }

test "a bowl is marked with the tubs behind it, and no others" {
  expect marked(sample_after([:mark(BowlId { formula: seeded })]))
    == [0, seeded, white_levain, seed_soaker]
  expect marked(sample_after([:mark(levain), :mark(load), :mark(load)]))
    == [0, country, white_levain]
  expect marked(sample_after([:mark(BowlId { formula: seed_soaker })])) == [seed_soaker]
  expect marked(sample_after([:mark(feed_id)])) == [0]
}

test "a bowl that's planned at nothing, or isn't on the sheet, can't be marked" {
  day = sample_after([:set(:ordered(rye), 0)])
  expect day.after([:mark(BowlId { formula: each(rye_sour, rye, 77) })]) == day
}

test "nothing is marked while any bowl behind it has something to add" {
  day = sample_after([
    pour(cell_in(white_levain, "Water"), 5_000),
    pour(cell_in(starter_id, "White flour"), 800),
  ])
  expect day.after([:mark(load)]) == day
  expect refusal_to_mark(day.book, work_out(day.book, day.weighings), load)
    == some(:has_additions([levain, feed_id]))
}

test "nothing is marked while a dough has no flour" {
  var day = sample_after([])
  day.book.breads[1].lines = [copy day.book.breads[1].lines[2]]
  expect day.after([:mark(levain)]) == day
}

test "a tub's mark can't be taken back before those of the bowls that draw on it" {
  day = sample_after([:mark(load)])
  expect day.after([:unmark(each(levain, feed_id))]) == day
  expect marked(day.after([:unmark(load)])) == [0, white_levain]
  expect day.after([:unmark(load), :unmark(levain), :unmark(feed_id)]) == sample_after([])
}

test "a made bowl's boxes can't be changed, as another tab might try to" {
  day = sample_after([pour(water, 9_195), :mark(load)])
  expect day.book.is_marked(load)
  change = each(
    pour(water, 9_999),
    Edit.top_up(water, 9_999),
    Edit.rub_out(water),
    Edit.rub_out_bowl(load),
    Edit.undo_rescue(load),
  )
  expect day.after([change]) == day
}

test "a made bowl's formula stays in the book, and so does a tub that it names" {
  day = sample_after([:mark(BowlId { formula: rye }), :remove_line(rye, line_in(rye, "Rye sour"))])
  expect day.after([:remove_formula(each(rye, rye_sour))]) == day

  // The seeded tin holds none of its soaker, which isn't marked with it.
  tin = sample_after([
    :set(:ordered(seeded), 1),
    :set(:percent(line_in(seeded, "Seed soaker")), 1),
    :mark(BowlId { formula: seeded }),
    :remove_line(seeded, line_in(seeded, "Seed soaker")),
  ])
  expect marked(tin) == [0, seeded, white_levain]
  expect tin.after([:remove_formula(seed_soaker)]) == tin
}

test "a new day wipes the marks, and starter in a made levain isn't in the jar" {
  day = sample_after([:mark(levain), :set(:kept, 600), :new_day])
  expect marked(day) == [] and day.book.starter.in_jar == 1_725 - 40 - 1_138
}

test "marks are saved, and a day that was saved before there were any still opens" {
  day = sample_after([:mark(load)])
  expect Day.read(json.encode(day)) == day
  earlier = json.encode(sample_after([])).replace(`,"marks":[]`, "")
  expect not earlier.contains("marks") and Day.read(earlier) == sample_after([])
}
