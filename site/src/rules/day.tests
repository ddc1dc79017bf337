import json
import ./bake { work_out }
import ./bowls { Bowl }
import ./drawn_days { Act, Choice, Habits, Move, counting, edits_for, edits_in, repeated }
import ./fields { cell_of }
import ./sample { baguette, bakery, country, porridge, white_levain }
import ./sample_days { bowl_in, cell_in, flour, line_in, load, pour, salt, sample_after, water }
import ./weighings { bowls_written }

// Two loads of one bread, another that shares their levain, and the two tubs behind them.
const benches: List<BowlId> = [
  BowlId { formula: country },
  BowlId { formula: country, load: 2 },
  BowlId { formula: baguette },
  BowlId { formula: white_levain },
  BowlId { formula: starter_id },
]

// It's from a little under the plan to well over it.
const weigh = Act.write(:all, counting(90, 120, apart: 5).reversed())

const moves_at_a_bowl: List<Move> = [
  [weigh],
  [weigh, :add],
  [weigh, :add_by_hand],
  [:nudge],
  [:empty],
  [:add],
  [:undo_or_clear],
]

// Two moves in three are at a bowl, and four in five of those are `here`.
fn working_at(here: BowlId) -> Habits {
  others: List<Move> = [[:set(:ordered(country), counting(40, 54))], [:reload]]
  Habits {
    bowls: :these(benches.flat_map(bench => [here, here, here, bench])),
    moves: repeated(4, moves_at_a_bowl) + repeated(7, others),
  }
}

type Steps = List<Choice> where it.size <= 48

fn boxes_of(bowl: Bowl) -> List<Grams?> { bowl.rows.map(row => row.written) }

// What a baker would remember of one bowl. `past` is how it stood before each weight, by how many
// weighings it had by then, and `starts` says which of those began a rescue.
data Memory {
  boxes: List<Grams?>,
  starts: List<Int> = [],
  is_rescue_open: Bool = false,
  past: Map<Int, (List<Grams?>, List<Int>, Bool)> = Map(),
}

fn count_in(day: Day, id: BowlId) -> Int { day.weighings.count(it => it.bowl == id) }

fn Memory.note(edit self, count: Int) { @past[count] = (@boxes, @starts, @is_rescue_open) }

fn Memory.go_back(edit self, count: Int) {
  (boxes, starts, is_rescue_open) = @past.get(count) else panic("no weight was written then")
  self = Memory { ..self, boxes, starts, is_rescue_open }
}

fn Memory.has_overpour(self, bowl: Bowl) -> Bool {
  for at, box in @boxes {
    if (box else 0) > bowl.rows[at].planned { return true }
  }

  false
}

fn shows_additions(bowl: Bowl) -> Bool { bowl.rows.any(row => row.to_add() > 0) }

// `before` and `after` are how the sheet has the bowl on each side of the change, and `counts` are
// how many weighings it has.
fn Memory.follow(edit self, change: Edit, before: Bowl, after: Bowl, counts: (Int, Int)) {
  match change {
    :set(:written(cell), number) => {
      (at, grams): (Int, Grams) = (place_of(cell, before), number)
      @note(counts.0)
      is_under_way = @is_rescue_open and @has_overpour(before) and shows_additions(before)
      if grams > before.rows[at].planned and @boxes[at] != grams and not is_under_way {
        @starts.push(counts.0)
        @is_rescue_open = true
      }

      @boxes[at] = grams
      if not shows_additions(after) { @is_rescue_open = false }
    }
    :top_up(cell, grams) => {
      @note(counts.0)
      @boxes[place_of(cell, before)] = grams
      @is_rescue_open = false
    }
    :rub_out(cell) => if @boxes[place_of(cell, before)].take() is not none
        and not @has_overpour(before) {
      self = Memory { boxes: @boxes, past: @past }
    }
    :undo_rescue(_) => {
      expect @has_overpour(before) and counts.1 < counts.0

      // If she wrote no overpour, then an order made one, and the sheet says where it began.
      start = @starts.last() else counts.1
      @go_back(start)
    }
    else => {
      expect change is :rub_out_bowl(_) and not @has_overpour(before)
      self = Memory { boxes: before.rows.map(_ => none) }
    }
  }
}

fn place_of(cell: Cell, bowl: Bowl) -> Int {
  bowl.rows.find_where(row => row.line.id == cell.line) else panic("the cell is in the bowl")
}

// A day, with what she remembers of each bench.
data Diary { day: Day, memories: List<Memory>, ordered: Int = 47 }

fn Diary.new() -> Diary {
  day = sample_after([])
  Diary { day, memories: benches.map(id => Memory { boxes: boxes_of(bowl_in(day, id)) }) }
}

// Checks every box of every bowl after each change.
fn Diary.follow(edit self, changes: [Edit]) {
  for change in changes {
    earlier = copy @day
    @day.apply(change)
    if change is :set(:ordered(_), loaves) { @ordered = loaves }
    for at, id in benches {
      bowl = bowl_in(@day, id)
      if change.bowl_written() == id {
        counts = (count_in(earlier, id), count_in(@day, id))
        @memories[at].follow(change, bowl_in(earlier, id), bowl, counts)
      }

      expect boxes_of(bowl) == @memories[at].boxes
    }

    expect @day.book == sample_after([:set(:ordered(country), @ordered)]).book
  }
}

fn Diary.act(edit self, id: BowlId, acts: [Act], row: u8 = 0) {
  for act in acts {
    changes = edits_for(@day, id, act, Choice { row })
    @follow(changes)
  }
}

fn diary_of(here: BowlId, steps: [Choice]) -> Diary {
  var diary = Diary()
  diary.follow(edits_in(steps, working_at(here)))
  diary
}

test "each undo puts one bowl's boxes back as they stood before its latest rescue" (
  bowl: u8,
  steps: Steps,
) {
  set_time_limit(120s)
  here = benches[Int(bowl) % benches.size]
  var diary = diary_of(here, steps)
  diary.act(here, List.filled(4, Act.undo_or_clear))
}

test "undoing a rescue restores the whole bake, whatever the bowls held before" (
  bowl: u8,
  steps: Steps,
  slip: u8,
  emptied: List<u8>,
  is_added: Bool,
) {
  set_time_limit(120s)
  id = benches[Int(bowl) % benches.size]
  var diary = diary_of(id, steps)

  // Topping up a short pour ends any rescue that the steps left unfinished.
  diary.act(id, [:write(:all, [90]), :add])
  before = diary.day
  held = bowl_in(before, id)
  row = held.rows[Int(slip) % held.rows.size]
  var day = before.after([:set(:written(cell_of(held, row)), row.target + 50)])
  for at, other in bowl_in(day, id).rows {
    if other.line == row.line { continue }
    if emptied.any(it => Int(it) % 8 == at) { day.apply(:rub_out(cell_of(held, other))) }
    if is_added { day.apply(:top_up(cell_of(held, other), other.target)) }
  }

  day.apply(:undo_rescue(id))
  expect boxes_of(bowl_in(day, id)) == boxes_of(held)
  expect work_out(day.book, day.weighings) == work_out(before.book, before.weighings)
}

const baguette_water = cell_in(baguette, "Water")

test "an emptied box gives up its turn at the levain, and its bowl is no longer listed" {
  day = sample_after([pour(water, 10_000), pour(baguette_water, 10_560), :rub_out(water)])
  expect bowls_written(day.weighings) == [baguette_water.bowl]
  expect bowl_in(day.after([pour(water, 10_000)]), load).rows[3].to_add() == 364 - 354
  expect day.after([:rub_out(water)]) == day
}

test "an overpour that's rubbed out leaves no rescue for a later one to join" {
  before = sample_after([pour(water, 10_000), :rub_out(water), pour(flour, 10_000)])
  expect before.after([pour(salt, 330), :undo_rescue(load)]) == before
}

test "a new order or formula doesn't move the start of a rescue, and isn't undone with it" {
  change = each(Edit.set(:ordered(country), 40), Edit.set(:percent(water.line), 90_00))
  rescued = sample_after([pour(flour, 10_000), pour(water, 10_000), pour(salt, 330), change])
  expect rescued.after([:undo_rescue(load)]) == sample_after([pour(flour, 10_000), change])
}

test "when a smaller order makes an overpour, its rescue began with the weight that's now over" {
  fewer = Edit.set(:ordered(country), 44)
  day = sample_after([pour(salt, 200), pour(flour, 10_856), pour(water, 9_195), fewer])
  expect day.after([:undo_rescue(load)]) == sample_after([pour(salt, 200), fewer])
  expect day.after([pour(salt, 330), :undo_rescue(load)]) == day
}

test "a bowl keeps its turn at the levain through a second slip, and once that's undone or emptied" {
  levain = cell_in(country, "White levain")
  tub_flour = cell_in(white_levain, "White flour")

  // The loaves have had all 364 g and want more, and so do the baguettes. Then the tub grows by 110
  // g.
  waiting = sample_after([
    pour(water, 14_400),
    :top_up(levain, 2_554 + 364),
    pour(baguette_water, 10_560),
    pour(tub_flour, 5_742),
  ])
  slipped = waiting.after([pour(salt, 500)])
  expect bowl_in(waiting, load).rows[3].to_add() == 110
  expect bowl_in(slipped, load).rows[3].to_add() == 110
  expect bowl_in(slipped, baguette_water.bowl).rows[2].to_add() == 0
  mended = slipped.after([each(Edit.undo_rescue(load), Edit.rub_out(salt))])
  expect bowl_in(mended, load).rows[3].to_add() == 110
}

fn added_by_hand(day: Day, id: BowlId) -> Day {
  bowl = bowl_in(day, id)
  day.after(bowl.rows.filter(it => it.to_add() > 0).map(it => pour(cell_of(bowl, it), it.target)))
}

test "a rescue that she finished by hand stays finished when there comes to be more to add" {
  var day = added_by_hand(sample_after([pour(water, 12_000)]), load)

  // One more gram of flour begins a rescue, and finishes it too.
  if each(false, true) { day.apply(pour(flour, 14_167)) }
  expect not shows_additions(bowl_in(day, load))
  tub_water = cell_in(white_levain, "Water")
  day.apply(each(pour(tub_water, 5_810), Edit.set(:percent(salt.line), 2_30)))
  expect shows_additions(bowl_in(day, load))
  expect day.after([pour(salt, 400), :undo_rescue(load)]) == day
}

test "an overpour is undone by itself if another bowl took the last thing that there was to add" {
  day = sample_after([
    pour(water, 10_000),
    pour(flour, 11_805),
    pour(cell_in(country, "Whole wheat flour"), 2_083),
    pour(salt, 305),
    pour(cell_in(baguette, "White levain"), 3_646 + 364),
  ])
  expect not shows_additions(bowl_in(day, load))
  expect day.after([pour(salt, 330), :undo_rescue(load)]) == day
}

test "an unfinished rescue is under way again once the one after it is undone" {
  (more, fewer) = (Edit.set(:ordered(country), 49), Edit.set(:ordered(country), 40))
  day = sample_after([pour(flour, 10_857), more, pour(flour, 13_000), fewer, :undo_rescue(load)])
  expect day.after([pour(salt, 330), :undo_rescue(load)]) == sample_after([fewer])
}

test "undoing a rescue that an order made brings back the one that was called off since" {
  (id, over) = (BowlId { formula: white_levain }, Act.write(:all, [120]))
  var diary = Diary()
  diary.act(id, [over, :write(:all, [95])])
  diary.act(id, [:write(:all, [100]), :add_by_hand], row: 1)
  diary.act(id, [:empty, :set(:ordered(country), [42])])
  diary.act(id, [:undo_or_clear, over, :add, :set(:ordered(country), [40])])
  diary.act(id, [:undo_or_clear, :nudge, :undo_or_clear])
}

test "with nothing on record, a second slip in an unfinished rescue is undone with the first" {
  short = sample_after([pour(flour, 10_000)])
  var day = short.after([pour(water, 10_000), pour(salt, 330)])
  for edit weighing in day.weighings { weighing.role = :plain }

  expect day.after([:undo_rescue(load)]) == short
  expect short.after([:undo_rescue(load)]) == short
}

test "an overpour that begins a rescue takes nothing that another bowl was told to add" (
  steps: Steps,
  bowl: u8,
  size: u8,
) {
  set_time_limit(120s)
  here = Int(bowl) % 3

  // This dough has finished a small rescue, and another has one under way.
  var day = diary_of(benches[here], steps).day
  held = bowl_in(day, benches[here])
  day.apply(pour(cell_of(held, held.rows[0]), held.rows[0].target + 100))
  for row in bowl_in(day, held.id).rows { day.apply(:top_up(cell_of(held, row), row.target)) }

  other = bowl_in(day, benches[(here + 1) % 3])
  day.apply(pour(cell_of(other, other.rows[0]), other.rows[0].target + 1_000))
  slipped =
    day.after([pour(cell_of(held, held.rows[0]), held.rows[0].target + 101 + 20 * Int(size))])
  for id in benches {
    if id != held.id { expect bowl_in(slipped, id) == bowl_in(day, id) }
  }
}

test "a copy doesn't open if it repeats an id, or draws on the wrong stage" {
  var book = bakery()
  match each(0..7) {
    0 => book.breads[1].lines[0].id = flour.line
    1 => book.preps[3].id = country
    2 => book.next_id = line_in(porridge, "Water")
    3 => book.breads[0].lines[3].kind = :starter
    4 => book.preps[1].lines[2].kind = :prep(white_levain)
    5 => book.starter.lines[0].kind = :flour
    else => book.starter.lines[1].kind = :jar
  }

  expect Day.read(json.encode(Day { book })) is none
}
