// Makes a day from generated choices, each of which picks among the things that are there by then.
import ../rules/book { starter_id }
import ../rules/bowls { feed_id }
import ../rules/day { Day, Edit }
import ../rules/fields { Field, cell_of, limits }
import ../rules/formulas { Template, lines_of, offers }
import ../rules/plan { plan_bake }
import ../rules/sample

pub type Choice =
  | set(which: u8, formula: u8, number: u32)
  | set_to_most(which: u8, formula: u8)
  | pour(bowl: u8, row: u8, percent_of_plan: u8)
  | pour_grams(bowl: u8, row: u8, grams: u32)
  | mark(bowl: u8)
  | unmark(mark: u8)
  | add_formula(Template)
  | remove_formula(u8)
  | add_line(formula: u8, offer: u8)
  | remove_line(formula: u8, line: u8)

pub fn day_after(choices: [Choice]) -> Day {
  var today = Day { book: sample.bakery() }
  for choice in choices { today.apply(edit_for(today, choice)) }

  today
}

fn pick<T: Copy>(items: [T], choice: u8) -> T { items[Int(choice) % items.size] }

pub fn edit_for(today: Day, choice: Choice) -> Edit {
  book = today.book
  ids = book.breads.map(bread => bread.id) + book.preps.map(prep => prep.id) + [starter_id]
  match choice {
    :set(which, formula, number) =>
      set_within_limits(field_for(today, which, pick(ids, formula)), number)
    :set_to_most(which, formula) => {
      field = field_for(today, which, pick(ids, formula))
      :set(field, limits(field).1)
    }
    :pour(bowl, row, percent) => pour(today, bowl, row, planned => planned * percent / 100)
    :pour_grams(bowl, row, grams) => pour(today, bowl, row, _ => grams)
    :mark(bowl) => {
      bake = plan_bake(book, today.weighings)
      :mark(pick(bake.bowls + [bake.feed], bowl).id)
    }
    :unmark(mark) => :unmark(pick(book.marks.map(it => it.bowl) + [feed_id], mark))
    :add_formula(template) => :add_formula(template)
    :remove_formula(formula) => :remove_formula(pick(ids, formula))
    :add_line(formula, offer) => {
      id = pick(ids, formula)
      :add_line(id, pick(offers(book, id, "") + offers(book, id, "No. {book.next_id}"), offer))
    }
    :remove_line(formula, line) =>
      :remove_line(pick(ids, formula), line_for(today, pick(ids, formula), line))
  }
}

fn line_for(today: Day, formula: Int, which: u8) -> Int {
  pick(lines_of(today.book, formula) else panic("the formula was picked from the book"), which).id
}

fn field_for(today: Day, which: u8, id: Int) -> Field {
  all: List<Field> = [
    :ordered(id),
    :baked(id),
    :loss(id),
    :spare(id),
    :percent(line_for(today, id, which / 11)),
    :mixer,
    :bowl_scrapings,
    :tub_scrapings,
    :in_jar,
    :kept,
    :to_sell,
  ]
  pick(all, which)
}

fn pour(today: Day, which_bowl: u8, which_row: u8, grams: fn(Int) -> Int) -> Edit {
  bake = plan_bake(today.book, today.weighings)
  bowl = pick([bake.feed] + bake.bowls.reversed(), which_bowl)
  row = pick(bowl.rows, which_row)
  set_within_limits(:written(cell_of(bowl, row)), grams(row.planned))
}

fn set_within_limits(field: Field, number: Int) -> Edit {
  (least, most) = limits(field)
  :set(field, least + number % (most - least + 1))
}
