// All that she has written today, and the changes that she can make to it.
import json { Json }
import ./book { Book, Grams, Id, JarWeight, Shape, starter_id }
import ./bowls { BowlId }
import ./fields { Cell, Field }
import ./formulas { Ingredient, Template }
import ./weighings { Weighing, without_bowl, without_box }

pub data Day { book: Book, weighings: List<Weighing> = [] }
pub Day is Json

pub type Edit =
  | set(Field, Int)
  | rub_out(Cell)
  | rub_out_bowl(BowlId)
  | top_up(cell: Cell, to: Grams)
  | undo_rescue(BowlId)
  | add_formula(Template)
  | remove_formula(Id)
  | rename(formula: Id, name: Text)
  | reshape(bread: Id, shape: Shape)
  | add_line(formula: Id, ingredient: Ingredient)
  | remove_line(formula: Id, line: Id)
  | new_day
  | replace(Day)

pub fn Day.read(saved: Str) -> Day? {
  day = try json.try_decode<Day>(saved)
  if day.book.is_sound() { day } else { none }
}

// An edit to something that's no longer there does nothing.
pub fn Day.apply(edit self, change: Edit) {
  match change {
    :set(field, number) => @set(field, number)
    :rub_out(cell) => @weighings = without_box(@weighings, cell.bowl, cell.line)
    :rub_out_bowl(bowl) => @weighings = without_bowl(@weighings, bowl)
    :top_up(cell, grams) => @set(:written(cell), grams)
    :undo_rescue(bowl) => @weighings = without_bowl(@weighings, bowl)
    :add_formula(template) => formulas.add_formula(edit @book, template)
    :remove_formula(id) => formulas.remove_formula(edit @book, id)
    :rename(id, name) => formulas.rename(edit @book, id, name)
    :reshape(id, shape) => @book.change_bread(id, bread => bread.shape = shape)
    :add_line(id, ingredient) => formulas.add_line(edit @book, id, ingredient)
    :remove_line(id, line) => formulas.remove_line(edit @book, id, line)
    :new_day => @turn_over()
    :replace(other) => self = other
  }
}

pub fn Day.after(take self, changes: [Edit]) -> Day {
  var day = self
  for change in changes { day.apply(change) }

  day
}

// If she kept nothing back, the jar is left for her to fill in.
fn Day.turn_over(edit self) {
  @weighings = []
  @book.starter.in_jar = JarWeight.of(@book.starter.kept) else return
}

fn Day.set(edit self, field: Field, number: Int) {
  require field.takes(number)

  match field {
    :ordered(id) => @book.change_bread(id, bread => bread.ordered = number)
    :baked(id) => @book.change_bread(id, bread => bread.baked = number)
    :loss(id) => @book.change_bread(id, bread => bread.loss = number)
    :percent(id) => @book.change_lines(line => if line.id == id { line.percent = number })
    :spare(id) if id == starter_id => @book.starter.spare = number
    :spare(id) => @book.change_prep(id, prep => prep.spare = number)
    :mixer => @book.mixer = number
    :bowl_scrapings => @book.bowl_scrapings = number
    :tub_scrapings => @book.tub_scrapings = number
    :in_jar => @book.starter.in_jar = number
    :kept => @book.starter.kept = number
    :written(cell) => @weighings.push(Weighing { bowl: cell.bowl, line: cell.line, grams: number })
  }
}
