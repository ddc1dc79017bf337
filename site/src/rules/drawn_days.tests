// Generated days. A test gives the moves that its baker makes, and at each step she makes one of
// them, with whatever is on the sheet by then.
import json
import sim
import ./book { Book, Grams, Id, starter_id }
import ./bowls { Bowl, BowlId, Row, feed_id }
import ./day { Day, Edit }
import ./fields { Cell, Field, cell_of, limits }
import ./formulas { Template, lines_of, offers }
import ./plan { plan_bake }
import ./sample_days { bowl_in, pour, sample_after }

// For one step: which bowl, which row and how much. Each number picks from a list, and wraps around
// it.
pub data Choice { bowl: u8 = 0, row: u8 = 0, size: u8 = 0, number: u32 = 0 }

pub type Bowls = all | taking_a_tub | these(List<BowlId>)
pub type Rows = all | from_tubs | from_stores | of_water

pub type Act =
  // These are done to a bowl.
  | write(Rows, percents_of_plan: List<Int>)
  | write_any_weight
  | nudge  // A gram more than is asked, which may leave nothing to add.
  | empty
  | add  // She presses "I've added these".
  | add_by_hand
  | undo_rescue
  | undo_or_clear  // She presses whichever of those buttons the bowl shows.
  | mark
  // These are done to the book.
  | unmark
  | order(loaves: List<Int>)
  | set(Field, numbers: List<Int>)
  | set_any
  | set_any_to_most
  | add_formula
  | remove_formula
  | add_line
  | remove_line
  | reload

// A move is one or more acts at the same bowl. One that's listed twice is made twice as often.
pub type Move = List<Act>
pub data Habits { bowls: Bowls, moves: List<Move> }

// Anything that the page allows, out to its limits.
pub const any_edits = Habits {
  bowls: :all,
  moves: [
    [:write(:all, counting(0, 255))], [:write_any_weight], [:mark], [:unmark], [:set_any],
    [:set_any_to_most], [:add_formula], [:remove_formula], [:add_line], [:remove_line],
  ],
}

// Scoops are from 70% to 130% of the plan, so that a tub is as often short as not.
pub const scoop = Act.write(:from_tubs, List.filled_by(61, at => 70 + at * 13 % 61))
pub const small_overpour = Act.write(:from_stores, counting(100, 107))

pub const scooping = Habits {
  bowls: :taking_a_tub,
  moves: [
    [scoop],
    [scoop],
    [small_overpour],
    [:add],
    [:mark],
    [:order(counting(10, 99))],
    [:set(:to_sell, counting(0, 1_020, apart: 4))],
  ],
}

pub type ScoopingSteps = List<Choice> where 6 <= it.size <= 20

pub fn counting(first: Int, last: Int, apart: Int = 1) -> List<Int> {
  List.filled_by((last - first) / apart + 1, at => first + at * apart)
}

pub fn repeated<T: Copy>(times: Int, items: [T]) -> List<T> {
  List.filled_by(times * items.size, at => items[at % items.size])
}

pub fn day_after(steps: [Choice], habits: Habits, start: Day = sample_after([])) -> Day {
  var day = copy start
  _ = take_steps(edit day, steps, habits)
  day
}

// The edits that she makes to the sample, for a test that follows them one at a time.
pub fn edits_in(steps: [Choice], habits: Habits) -> List<Edit> {
  var day = sample_after([])
  take_steps(edit day, steps, habits)
}

fn take_steps(edit day: Day, steps: [Choice], habits: Habits) -> List<Edit> {
  var made = List<Edit>()
  for choice in steps {
    bowl = bowl_for(day, habits.bowls, choice)
    for act in sim.one_of(habits.moves) {
      changes = edits_for(day, bowl, act, choice)
      day = day.after(changes)
      made.append(changes)
    }
  }

  made
}

pub fn bowl_for(day: Day, bowls: Bowls, choice: Choice) -> BowlId {
  if bowls is :these(benches) { return pick(benches, choice.bowl) }
  plan = plan_bake(day.book, day.weighings)
  choices = ([plan.feed] + plan.bowls).filter(bowl => {
    bowls == :all or bowl.rows.any(row => row.line.kind.is_from_tub())
  })

  pick(choices, choice.bowl).id
}

pub fn edits_for(day: Day, id: BowlId, act: Act, choice: Choice) -> List<Edit> {
  book = day.book
  formulas = book.breads.map(it => it.id) + book.preps.map(it => it.id) + [starter_id]
  formula = pick(formulas, choice.bowl)
  match act {
    :write(rows, percents) =>
      write(bowl_in(day, id), rows, choice, row => row.planned * pick(percents, choice.size) / 100)
    :write_any_weight => write(bowl_in(day, id), :all, choice, _ => choice.number)
    :nudge => write(bowl_in(day, id), :all, choice, row => row.target + 1)
    :empty => [:rub_out(Cell { bowl: id, line: pick(bowl_in(day, id).rows, choice.row).line.id })]
    :add => additions(bowl_in(day, id)).map(((cell, grams)) => Edit.top_up(cell, grams))
    :add_by_hand => additions(bowl_in(day, id)).map(((cell, grams)) => pour(cell, grams))
    :undo_or_clear if bowl_in(day, id).rows.all(row => not row.is_overpoured()) => [
      :rub_out_bowl(id),
    ]
    :undo_or_clear | :undo_rescue => [:undo_rescue(id)]
    :mark => [:mark(id)]
    :unmark => [:unmark(pick(book.marks.map(it => it.bowl) + [feed_id], choice.bowl))]
    :order(_) if book.breads.is_empty() => []
    :order(loaves) => [:set(:ordered(pick(book.breads, choice.bowl).id), pick(loaves, choice.size))]
    :set(field, numbers) => [:set(field, pick(numbers, choice.size))]
    :set_any => [set_within_limits(field_for(book, formula, choice), choice.number)]
    :set_any_to_most => {
      field = field_for(book, formula, choice)
      [:set(field, limits(field).1)]
    }
    :add_formula => [:add_formula(pick(Template.all, choice.size))]
    :remove_formula => [:remove_formula(formula)]
    :add_line => {
      offered = offers(book, formula, "") + offers(book, formula, "No. {book.next_id}")
      [:add_line(formula, pick(offered, choice.size))]
    }
    :remove_line => [:remove_line(formula, line_for(book, formula, choice))]
    :reload => [:replace(Day.read(json.encode(day)) else panic("the day couldn't be read back"))]
  }
}

fn pick<T: Copy>(items: [T], which: u8) -> T { items[Int(which) % items.size] }

fn write(bowl: Bowl, rows: Rows, choice: Choice, grams: fn(Row) -> Int) -> List<Edit> {
  choices = bowl.rows.filter(row => match rows {
    :all => true
    :from_tubs => row.line.kind.is_from_tub()
    :from_stores => not row.line.kind.is_from_tub()
    :of_water => row.line.kind == :water
  })

  if choices.is_empty() { return [] }
  row = pick(choices, choice.row)
  [set_within_limits(:written(cell_of(bowl, row)), grams(row))]
}

// A weight that's too large for its box can't be added.
fn additions(bowl: Bowl) -> List<(Cell, Grams)> {
  bowl.rows
    .filter(row => row.to_add() > 0)
    .filter_map(row => Grams.of(row.target).map(grams => (cell_of(bowl, row), grams)))
}

fn line_for(book: Book, formula: Id, choice: Choice) -> Id {
  pick(lines_of(book, formula) else panic("the formula was picked from the book"), choice.row).id
}

fn field_for(book: Book, formula: Id, choice: Choice) -> Field {
  all: List<Field> = [
    :ordered(formula),
    :baked(formula),
    :loss(formula),
    :spare(formula),
    :percent(line_for(book, formula, choice)),
    :mixer,
    :bowl_scrapings,
    :tub_scrapings,
    :in_jar,
    :kept,
    :to_sell,
  ]
  pick(all, choice.size)
}

fn set_within_limits(field: Field, number: Int) -> Edit {
  (least, most) = limits(field)
  :set(field, least + number % (most - least + 1))
}
