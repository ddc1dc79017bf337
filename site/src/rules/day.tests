import json
import ./bake { work_out }
import ./bowls { Bowl }
import ./fields { cell_of }
import ./sample { baguette, bakery, country, porridge, white_levain }
import ./sample_days { bowl_in, cell_in, flour, line_in, load, pour, salt, sample_after, water }
import ./weighings { bowls_written }

// Two loads of one bread, another that shares their levain, and the two tubs behind them.
const benches: List<BowlId> = [
  BowlId { formula: country },
  BowlId { formula: country, load: 2 },
  BowlId { formula: baguette },
  BowlId { formula: white_levain },
  BowlId { formula: starter_id },
]

// `write` is for a weight from a little under the plan to well over it.
// `nudge` is for a gram more than is asked, which may leave nothing to add.
type Act =
  | write(row: u8, size: u8)
  | write_and_add(row: u8, size: u8)
  | write_and_add_by_hand(row: u8, size: u8)
  | nudge(row: u8)
  | empty(row: u8)
  | add
  | undo

type Step = here(Act) | twice_here(Act, Act) | anywhere(bowl: u8, act: Act) | order(u8) | reload
type Steps = List<Step> where it.size <= 40

fn boxes_of(bowl: Bowl) -> List<Grams?> { bowl.rows.map(row => row.written) }

// What a baker would remember of one bowl. `past` is how it stood before each weight, by how many
// weighings it had by then, and `starts` says which of those began a rescue.
data Memory {
  boxes: List<Grams?>,
  starts: List<Int> = [],
  is_rescue_open: Bool = false,
  past: Map<Int, (List<Grams?>, List<Int>, Bool)> = Map(),
}

fn count_in(day: Day, id: BowlId) -> Int { day.weighings.count(it => it.bowl == id) }

fn Memory.note(edit self, count: Int) { @past[count] = (@boxes, @starts, @is_rescue_open) }

fn Memory.go_back(edit self, count: Int) {
  (boxes, starts, is_rescue_open) = @past.get(count) else panic("no weight was written then")
  self = Memory { ..self, boxes, starts, is_rescue_open }
}

fn Memory.has_overpour(self, bowl: Bowl) -> Bool {
  for at, box in @boxes {
    if (box else 0) > bowl.rows[at].planned { return true }
  }

  false
}

fn shows_additions(bowl: Bowl) -> Bool { bowl.rows.any(row => row.to_add() > 0) }

fn write_in(edit day: Day, edit memory: Memory, id: BowlId, at: Int, grams: Grams) {
  (bowl, count) = (bowl_in(day, id), count_in(day, id))
  memory.note(count)
  day.apply(:set(:written(cell_of(bowl, bowl.rows[at])), grams))
  is_under_way = memory.is_rescue_open and memory.has_overpour(bowl) and shows_additions(bowl)
  if grams > bowl.rows[at].planned and memory.boxes[at] != grams and not is_under_way {
    memory.starts.push(count)
    memory.is_rescue_open = true
  }

  memory.boxes[at] = grams
  if not shows_additions(bowl_in(day, id)) { memory.is_rescue_open = false }
}

// Does one thing as the page does, both to the day and to what she remembers.
fn perform(edit day: Day, edit memory: Memory, id: BowlId, act: Act) {
  bowl = bowl_in(day, id)
  match act {
    :write(row, size) => {
      at = Int(row) % bowl.rows.size
      write_in(
        edit day,
        edit memory,
        id,
        at,
        bowl.rows[at].planned * (120 - Int(size) % 7 * 5) / 100,
      )
    }
    :nudge(row) => {
      at = Int(row) % bowl.rows.size
      write_in(edit day, edit memory, id, at, bowl.rows[at].target + 1)
    }
    :write_and_add_by_hand(row, size) => {
      perform(edit day, edit memory, id, :write(row, size))
      for at, asked in bowl_in(day, id).rows {
        if asked.to_add() > 0 { write_in(edit day, edit memory, id, at, asked.target) }
      }
    }
    :write_and_add(row, size) => {
      perform(edit day, edit memory, id, :write(row, size))
      perform(edit day, edit memory, id, :add)
    }
    :empty(row) => {
      at = Int(row) % bowl.rows.size
      day.apply(:rub_out(cell_of(bowl, bowl.rows[at])))
      if memory.boxes[at].take() is not none and not memory.has_overpour(bowl) {
        memory = Memory { boxes: memory.boxes, past: memory.past }
      }
    }
    :add => for at, row in bowl.rows {
      if row.to_add() == 0 { continue }
      target: Grams = row.target
      memory.note(count_in(day, id))
      day.apply(:top_up(cell_of(bowl, row), target))
      memory.boxes[at] = target
      memory.is_rescue_open = false
    }
    :undo if memory.has_overpour(bowl) => {
      count = day.weighings.size
      day.apply(:undo_rescue(id))
      expect day.weighings.size < count

      // If she wrote no overpour, then an order made one, and the sheet says where it began.
      start = memory.starts.last() else count_in(day, id)
      memory.go_back(start)
    }
    :undo => {
      day.apply(:rub_out_bowl(id))
      memory = Memory { boxes: bowl.rows.map(_ => none) }
    }
  }
}

// Checks every box of every bowl after each step.
fn day_after(here: Int, steps: [Step]) -> Day {
  var day = Day { book: bakery() }, ordered = 47
  var memories = benches.map(id => Memory { boxes: boxes_of(bowl_in(day, id)) })
  for step in steps {
    match step {
      :here(act) => perform(edit day, edit memories[here], benches[here], act)
      :twice_here(first, second) => for act in [first, second] {
        perform(edit day, edit memories[here], benches[here], act)
      }
      :anywhere(bowl, act) => {
        there = Int(bowl) % benches.size
        perform(edit day, edit memories[there], benches[there], act)
      }
      :order(loaves) => {
        ordered = 40 + Int(loaves) % 15
        day.apply(:set(:ordered(country), ordered))
      }
      :reload => day = Day.read(json.encode(day)) else panic("the day couldn't be read back")
    }

    expect day.book == Day { book: bakery() }.after([:set(:ordered(country), ordered)]).book
    for at, id in benches { expect boxes_of(bowl_in(day, id)) == memories[at].boxes }
  }

  day
}

test "each undo puts one bowl's boxes back as they stood before its latest rescue" (
  bowl: u8,
  steps: Steps,
) {
  set_time_limit(120s)
  _ = day_after(Int(bowl) % benches.size, steps + List.filled(4, Step.here(:undo)))
}

test "undoing a rescue restores the whole bake, whatever the bowls held before" (
  bowl: u8,
  steps: Steps,
  slip: u8,
  emptied: List<u8>,
  is_added: Bool,
) {
  set_time_limit(120s)
  here = Int(bowl) % benches.size
  id = benches[here]

  // Topping up a short pour ends any rescue that the steps left unfinished.
  before = day_after(here, steps + [Step.here(:write_and_add(0, 6))])
  held = bowl_in(before, id)
  row = held.rows[Int(slip) % held.rows.size]
  var day = before.after([:set(:written(cell_of(held, row)), row.target + 50)])
  for at, other in bowl_in(day, id).rows {
    if other.line == row.line { continue }
    if emptied.any(it => Int(it) % 8 == at) { day.apply(:rub_out(cell_of(held, other))) }
    if is_added { day.apply(:top_up(cell_of(held, other), other.target)) }
  }

  day.apply(:undo_rescue(id))
  expect boxes_of(bowl_in(day, id)) == boxes_of(held)
  expect work_out(day.book, day.weighings) == work_out(before.book, before.weighings)
}

const baguette_water = cell_in(baguette, "Water")

test "an emptied box gives up its turn at the levain, and its bowl is no longer listed" {
  day = sample_after([pour(water, 10_000), pour(baguette_water, 10_560), :rub_out(water)])
  expect bowls_written(day.weighings) == [baguette_water.bowl]
  expect bowl_in(day.after([pour(water, 10_000)]), load).rows[3].to_add() == 364 - 354
  expect day.after([:rub_out(water)]) == day
}

test "an overpour that's rubbed out leaves no rescue for a later one to join" {
  before = sample_after([pour(water, 10_000), :rub_out(water), pour(flour, 10_000)])
  expect before.after([pour(salt, 330), :undo_rescue(load)]) == before
}

test "a new order or formula doesn't move the start of a rescue, and isn't undone with it" {
  change = each(Edit.set(:ordered(country), 40), Edit.set(:percent(water.line), 90_00))
  rescued = sample_after([pour(flour, 10_000), pour(water, 10_000), pour(salt, 330), change])
  expect rescued.after([:undo_rescue(load)]) == sample_after([pour(flour, 10_000), change])
}

test "when a smaller order makes an overpour, its rescue began with the weight that's now over" {
  fewer = Edit.set(:ordered(country), 44)
  day = sample_after([pour(salt, 200), pour(flour, 10_856), pour(water, 9_195), fewer])
  expect day.after([:undo_rescue(load)]) == sample_after([pour(salt, 200), fewer])
  expect day.after([pour(salt, 330), :undo_rescue(load)]) == day
}

test "a bowl keeps its turn at the levain through a second slip, and once that's undone or emptied" {
  levain = cell_in(country, "White levain")
  tub_flour = cell_in(white_levain, "White flour")

  // The loaves have had all 364 g and want more, and so do the baguettes. Then the tub grows by 110
  // g.
  waiting = sample_after([
    pour(water, 14_400),
    :top_up(levain, 2_554 + 364),
    pour(baguette_water, 10_560),
    pour(tub_flour, 5_742),
  ])
  slipped = waiting.after([pour(salt, 500)])
  expect bowl_in(waiting, load).rows[3].to_add() == 110
  expect bowl_in(slipped, load).rows[3].to_add() == 110
  expect bowl_in(slipped, baguette_water.bowl).rows[2].to_add() == 0
  mended = slipped.after([each(Edit.undo_rescue(load), Edit.rub_out(salt))])
  expect bowl_in(mended, load).rows[3].to_add() == 110
}

fn added_by_hand(day: Day, id: BowlId) -> Day {
  bowl = bowl_in(day, id)
  day.after(bowl.rows.filter(it => it.to_add() > 0).map(it => pour(cell_of(bowl, it), it.target)))
}

test "a rescue that she finished by hand stays finished when there comes to be more to add" {
  var day = added_by_hand(sample_after([pour(water, 12_000)]), load)

  // One more gram of flour begins a rescue, and finishes it too.
  if each(false, true) { day.apply(pour(flour, 14_167)) }
  expect not shows_additions(bowl_in(day, load))
  tub_water = cell_in(white_levain, "Water")
  day.apply(each(pour(tub_water, 5_810), Edit.set(:percent(salt.line), 2_30)))
  expect shows_additions(bowl_in(day, load))
  expect day.after([pour(salt, 400), :undo_rescue(load)]) == day
}

test "an overpour is undone by itself if another bowl took the last thing that there was to add" {
  day = sample_after([
    pour(water, 10_000),
    pour(flour, 11_805),
    pour(cell_in(country, "Whole wheat flour"), 2_083),
    pour(salt, 305),
    pour(cell_in(baguette, "White levain"), 3_646 + 364),
  ])
  expect not shows_additions(bowl_in(day, load))
  expect day.after([pour(salt, 330), :undo_rescue(load)]) == day
}

test "an unfinished rescue is under way again once the one after it is undone" {
  (more, fewer) = (Edit.set(:ordered(country), 49), Edit.set(:ordered(country), 40))
  day = sample_after([pour(flour, 10_857), more, pour(flour, 13_000), fewer, :undo_rescue(load)])
  expect day.after([pour(salt, 330), :undo_rescue(load)]) == sample_after([fewer])
}

test "undoing a rescue that an order made brings back the one that was called off since" {
  _ = day_after(3, [
    :twice_here(:write(0, 0), :write(0, 5)),
    :twice_here(:write_and_add_by_hand(1, 4), :empty(0)),
    :order(2),
    :twice_here(:undo, :write_and_add(0, 0)),
    :order(0),
    :twice_here(:undo, :nudge(0)),
    :here(:undo),
  ])
}

test "with nothing on record, a second slip in an unfinished rescue is undone with the first" {
  short = sample_after([pour(flour, 10_000)])
  var day = short.after([pour(water, 10_000), pour(salt, 330)])
  for edit weighing in day.weighings { weighing.role = :plain }

  expect day.after([:undo_rescue(load)]) == short
  expect short.after([:undo_rescue(load)]) == short
}

test "an overpour that begins a rescue takes nothing that another bowl was told to add" (
  steps: Steps,
  bowl: u8,
  size: u8,
) {
  set_time_limit(120s)
  here = Int(bowl) % 3

  // This dough has finished a small rescue, and another has one under way.
  var day = day_after(here, steps)
  held = bowl_in(day, benches[here])
  day.apply(pour(cell_of(held, held.rows[0]), held.rows[0].target + 100))
  for row in bowl_in(day, held.id).rows { day.apply(:top_up(cell_of(held, row), row.target)) }

  other = bowl_in(day, benches[(here + 1) % 3])
  day.apply(pour(cell_of(other, other.rows[0]), other.rows[0].target + 1_000))
  slipped =
    day.after([pour(cell_of(held, held.rows[0]), held.rows[0].target + 101 + 20 * Int(size))])
  for id in benches {
    if id != held.id { expect bowl_in(slipped, id) == bowl_in(day, id) }
  }
}

test "a copy doesn't open if it repeats an id, or draws on the wrong stage" {
  var book = bakery()
  match each(0..7) {
    0 => book.breads[1].lines[0].id = flour.line
    1 => book.preps[3].id = country
    2 => book.next_id = line_in(porridge, "Water")
    3 => book.breads[0].lines[3].kind = :starter
    4 => book.preps[1].lines[2].kind = :prep(white_levain)
    5 => book.starter.lines[0].kind = :flour
    else => book.starter.lines[1].kind = :jar
  }

  expect Day.read(json.encode(Day { book })) is none
}
