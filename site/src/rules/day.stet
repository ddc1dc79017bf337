// All that she has written today, and the changes that she can make to it.
import json { Json }
import ./bake { starter_to_keep, work_out }
import ./book { Book, Grams, Id, Shape, is_well_formed, starter_id }
import ./bowls { BowlId, Row }
import ./fields { Cell, Field }
import ./formulas { Ingredient, Template }
import ./marking
import ./plan { plan_bake }
import ./promises/edits {
  begins_rescue, has_filled, has_gone_back, has_marked, has_more_to_add, has_overpour, has_recorded,
  has_recorded_emptying, has_recorded_weight, has_rescue_under_way, has_turned_over, has_undone,
  has_unmarked, is_box_over, is_latest_start, is_likely_start, is_over_plan, is_settled,
  is_to_the_book, keeps_the_sale_from_the_jar,
}
import ./weighings {
  Role, Weighing, dropping_restores_the_boxes, is_rescue_open, latest_rescue, without_bowl,
  written_in,
}

pub data Day { book: Book, weighings: List<Weighing> = [] }
pub Day is Json

pub type Edit =
  | set(Field, Int)
  | rub_out(Cell)
  | rub_out_bowl(BowlId)
  | top_up(cell: Cell, to: Grams)
  | undo_rescue(BowlId)
  | mark(BowlId)
  | unmark(BowlId)
  | add_formula(Template)
  | remove_formula(Id)
  | rename(formula: Id, name: Text)
  | reshape(bread: Id, shape: Shape)
  | add_line(formula: Id, ingredient: Ingredient)
  | remove_line(formula: Id, line: Id)
  | new_day
  | replace(Day)

pub fn Day.read(saved: Str) -> Day? {
  claim if result is some(opened) { is_well_formed(opened.book) }

  day = try json.try_decode<Day>(saved)
  if day.book.is_sound() { day } else { none }
}

// The bowl whose boxes it changes.
pub fn Edit.bowl_written(self) -> BowlId? {
  match self {
    :set(:written(cell), _) | :top_up(cell, _) | :rub_out(cell) => cell.bowl
    :rub_out_bowl(bowl) | :undo_rescue(bowl) => bowl
    else => none
  }
}

// An edit to something that's no longer there does nothing, and nor does one to a made bowl's
// boxes.
pub fn Day.apply(edit self, change: Edit) {
  spec is_unmade = not (change.bowl_written() is some(bowl) and (old @book).is_marked(bowl))
  claim is_unmade or identical(self, old self)
  claim if is_unmade and change is :set(:written(cell), grams) {
    has_filled(old self, self, cell, grams)
  }

  claim if is_unmade and change is :top_up(cell, grams) { has_filled(old self, self, cell, grams) }
  claim if is_unmade and change is :rub_out(cell) { has_filled(old self, self, cell, none) }

  // Each of those goes on record with what it means to its bowl's rescues.
  claim if is_unmade and change is :set(:written(cell), grams) {
    has_recorded_weight(old self, self, cell, grams)
  }

  claim if is_unmade and change is :top_up(cell, grams) {
    has_recorded(old self, self, cell, grams, :addition)
  }

  claim if is_unmade and change is :rub_out(cell) { has_recorded_emptying(old self, self, cell) }

  // Undoing takes back a bowl's latest rescue, and clearing all that's written there.
  claim if is_unmade and change is :undo_rescue(bowl) and is_well_formed(old @book) {
    has_undone(old self, self, bowl)
  }

  claim if is_unmade and change is :rub_out_bowl(bowl) { has_gone_back(old self, self, bowl, 0) }

  claim if change is :new_day { has_turned_over(old self, self) }
  claim if change is :new_day { keeps_the_sale_from_the_jar(old self, self) }

  // Only these edits touch the marks.
  claim if change is :mark(_) {
    has_marked(old @book, @book, work_out(old @book, old @weighings))
  }

  claim if change is :unmark(bowl) { has_unmarked(old @book, @book, bowl) }
  claim change is :mark(_) | :unmark(_) | :new_day | :replace(_) or @book.marks == old @book.marks

  // Actual weights stay when an order, a formula or a mark changes.
  claim if is_to_the_book(change) { @weighings == old @weighings }

  // No edit spoils the book, so what's proved of a well-formed one holds all day.
  claim if change is :replace(other) {
    identical(self, other)
  } else if is_well_formed(old @book) {
    is_well_formed(@book)
  }

  if change.bowl_written() is some(bowl) and @book.is_marked(bowl) { return }
  match change {
    :set(field, number) => @set(field, number)
    :rub_out(cell) => @rub_out(cell)
    :rub_out_bowl(bowl) => @weighings = without_bowl(@weighings, bowl)
    :top_up(cell, grams) => @record(cell, grams, :addition)
    :undo_rescue(bowl) => @undo_rescue(bowl)
    :mark(bowl) => marking.mark(edit @book, @weighings, bowl)
    :unmark(bowl) => marking.unmark(edit @book, bowl)
    :add_formula(template) => formulas.add_formula(edit @book, template)
    :remove_formula(id) => formulas.remove_formula(edit @book, id)
    :rename(id, name) => formulas.rename(edit @book, id, name)
    :reshape(id, shape) => @book.change_bread(id, bread => bread.shape = shape)
    :add_line(id, ingredient) => formulas.add_line(edit @book, id, ingredient)
    :remove_line(id, line) => formulas.remove_line(edit @book, id, line)
    :new_day => @turn_over()
    :replace(other) => self = other
  }
}

pub fn Day.after(take self, changes: [Edit]) -> Day {
  var day = self
  for change in changes { day.apply(change) }

  day
}

pub fn Day.without_marks(self) -> Day { Day { ..self, book: Book { ..@book, marks: [] } } }

// If she kept nothing back, the jar is left for her to fill in.
fn Day.turn_over(edit self) {
  if @book.starter.kept > 0 {
    @book.starter.in_jar = max(1, starter_to_keep(@book, work_out(@book, @weighings)))
  }

  @weighings = []
  @book.marks = []
}

fn Day.set(edit self, field: Field, number: Int) {
  require field.takes(number)
  proved require not (field is :written(cell) and @book.is_marked(cell.bowl))
  claim @book.marks == old @book.marks
  claim if is_well_formed(old @book) { is_well_formed(@book) }

  match field {
    :ordered(id) => @book.change_bread(id, bread => bread.ordered = number)
    :baked(id) => @book.change_bread(id, bread => bread.baked = number)
    :loss(id) => @book.change_bread(id, bread => bread.loss = number)
    :percent(id) => @book.change_lines(line => if line.id == id { line.percent = number })
    :spare(id) if id == starter_id => @book.starter.spare = number
    :spare(id) => @book.change_prep(id, prep => prep.spare = number)
    :mixer => @book.mixer = number
    :bowl_scrapings => @book.bowl_scrapings = number
    :tub_scrapings => @book.tub_scrapings = number
    :in_jar => @book.starter.in_jar = number
    :kept => @book.starter.kept = number
    :to_sell => @book.starter.to_sell = number
    :written(cell) => @write(cell, number)
  }
}

fn Day.write(edit self, cell: Cell, grams: Grams) {
  proved require not @book.is_marked(cell.bowl)
  claim has_recorded_weight(old self, self, cell, grams)

  @record(cell, grams, if @would_begin_rescue(cell, grams) { :begins_rescue } else { :plain })

  // The finish is a weighing of its own, since one weight can both begin a rescue and finish it.
  if is_rescue_open(@weighings, cell.bowl) and not @has_additions(cell.bowl) {
    @record(cell, grams, :addition)
  }
}

// Typing the weight that a box already holds isn't another overpour.
fn Day.would_begin_rescue(self, cell: Cell, grams: Grams) -> Bool {
  proved require not @book.is_marked(cell.bowl)
  claim result == begins_rescue(self, cell, grams)

  if written_in(@weighings, cell.bowl, cell.line) == grams or @is_rescue_under_way(cell.bowl) {
    return false
  }

  // More from a made tub means less from the stores, which can put another box over.
  over = @with_box(cell, grams).lines_over(cell.bowl)
  if over.is_empty() { return false }
  if over.has(cell.line) { return true }
  were_over = @lines_over(cell.bowl)
  over.any(line => not were_over.has(line))
}

// Whether another overpour would join the bowl's latest rescue.
pub fn Day.is_rescue_under_way(self, id: BowlId) -> Bool {
  claim result == has_rescue_under_way(self, id)

  is_rescue_open(@weighings, id) and @is_over(id) and @has_additions(id)
}

pub fn Day.is_over(self, id: BowlId) -> Bool {
  claim result == has_overpour(self, id)

  not @lines_over(id).is_empty()
}

fn Day.lines_over(self, id: BowlId) -> List<Id> {
  claim every line: Id { result.has(line) == is_box_over(self, id, line) }

  @rows_of(id)
    .filter(row => row.is_too_much(written_in(@weighings, id, row.line.id)))
    .map(row => row.line.id)
}

// The day as it would be with that in one box.
pub fn Day.with_box(self, cell: Cell, grams: Grams?) -> Day {
  Day { ..self, weighings: @weighings + [Weighing { bowl: cell.bowl, line: cell.line, grams }] }
}

pub fn Day.has_additions(self, id: BowlId) -> Bool {
  claim result == has_more_to_add(@book, @weighings, id)

  (work_out(@book, @weighings).bowl(id) else return false).has_additions()
}

fn Day.rub_out(edit self, cell: Cell) {
  if written_in(@weighings, cell.bowl, cell.line) is none { return }
  is_still_over = @with_box(cell, none).is_over(cell.bowl)
  @record(cell, none, if is_still_over { :plain } else { :calls_off_rescues })
}

fn Day.record(edit self, cell: Cell, grams: Grams?, role: Role) {
  @weighings.push(Weighing { bowl: cell.bowl, line: cell.line, grams, role })
}

fn Day.undo_rescue(edit self, bowl: BowlId) {
  // Orders, formulas and other bowls' weights stay as they are.
  claim identical(@book, old @book)
  claim without_bowl(@weighings, bowl) == without_bowl(old @weighings, bowl)
  claim if is_well_formed(@book) { has_undone(old self, self, bowl) }

  start = latest_rescue(@weighings, bowl) else @likely_rescue(bowl) else return
  prove if is_well_formed(@book) { is_latest_start(self, bowl, start) }
  proof dropping_restores_the_boxes(@weighings, bowl, start)
  @weighings = @weighings[..start] + without_bowl(@weighings[start..], bowl)
  prove has_gone_back(old self, self, bowl, start)
}

// However a rescue goes on, undoing it drops just its own weighings. Earlier rescues stay whole.
pub proof fn undoing_keeps_all_that_came_before(
  day: Day,
  before: [Weighing],
  first: Weighing,
  since: [Weighing],
) {
  require day.weighings == before + [first] + since and first.role == :begins_rescue
  require not day.book.is_marked(first.bowl)
  require every later in since { later.bowl != first.bowl or later.role is :plain | :addition }
  claim day.after([:undo_rescue(first.bowl)]).weighings == before + without_bowl(since, first.bowl)
}

// Where a rescue is taken to have begun if no weighing says, because the plan has shrunk since or
// the day was saved without roles. That's the last overpour that found no rescue unfinished.
fn Day.likely_rescue(self, id: BowlId) -> Int? {
  claim if is_well_formed(@book) and result is some(start) {
    is_likely_start(self, id, start)
      and every later in start + 1..@weighings.size { not is_likely_start(self, id, later) }
  }

  claim if is_well_formed(@book) and has_overpour(self, id) { result is not none }

  rows = @rows_of(id)
  for at, weighing in reverse @weighings {
    invariant every later in at..@weighings.size { not is_likely_start(self, id, later) }
    invariant if is_well_formed(@book) and has_overpour(self, id) {
      any first in 0..at {
        @weighings[first].bowl == id
          and is_over_plan(self, id, @weighings[first].line, @weighings[first].grams)
      }
    }

    if weighing.bowl != id { continue }
    grams = weighing.grams else continue
    if not rows.any(row => row.line.id == weighing.line and row.is_too_much(grams)) { continue }
    if written_in(@weighings[..at], id, weighing.line) == grams { continue }
    if @was_settled(at, id) { return at }
  }

  none
}

// Whether the first `count` weighings left the bowl with nothing over today's plan, or nothing to
// add.
fn Day.was_settled(self, count: Int, id: BowlId) -> Bool {
  proved require 0 <= count <= @weighings.size
  claim result == is_settled(self, count, id)
  claim if every it in @weighings[..count] {
    it.bowl != id or not is_over_plan(self, id, it.line, it.grams)
  } {
    result
  }

  earlier = @weighings[..count]
  not @rows_of(id).any(row => row.is_too_much(written_in(earlier, id, row.line.id)))
    or not Day { ..self, weighings: earlier }.has_additions(id)
}

// A bowl's rows as they're planned, or no rows if it has left the sheet.
fn Day.rows_of(self, id: BowlId) -> List<Row> {
  claim every line: Id, grams: Grams? {
    is_over_plan(self, id, line, grams)
      == any row in result { row.line.id == line and row.is_too_much(grams) }
  }

  plan_bake(@book, @weighings).bowl(id)?.rows else []
}
