// Changes to the formulas themselves. Each leaves the book sound, or does nothing.
import text_search
import unicode { name_key }
import ./book { Book, Bread, Id, Kind, Line, Lines, Percent, Prep, is_well_formed, starter_id }

pub data Ingredient { name: Text, kind: Kind }

pub type Template = bread | levain | soaker

pub fn add_formula(edit book: Book, template: Template) {
  claim if is_well_formed(old book) { is_well_formed(book) }
  claim book.marks == old book.marks

  id = new_id(edit book)
  name = unused_name(book, "New {template.name}")
  var lines = List<Line>()
  for (ingredient, kind, percent) in starting_lines(template) {
    lines.push(Line { id: new_id(edit book), name: ingredient, kind, percent })
  }

  if template != :bread {
    return book.preps.push(Prep { id, name, spare: 3_00, lines })
  }

  book.breads.push(Bread { id, name, shape: :batard, ordered: 12, baked: 800, loss: 12_00, lines })
  levain = copy (book.preps.first_where(prep => prep.is_levain()) else return)
  add_line(edit book, id, as_ingredient(levain))
}

fn starting_lines(template: Template) -> List<(Text, Kind, Percent)> {
  match template {
    :bread => [("White flour", :flour, 100_00), ("Water", :water, 70_00), ("Salt", :other, 2_20)]
    :levain => [
      ("White flour", :flour, 100_00), ("Water", :water, 60_00), ("Starter", :starter, 20_00),
    ]
    :soaker => [("Cracked rye", :other, 100_00), ("Water", :water, 100_00)]
  }
}

fn new_id(edit book: Book) -> Id {
  book.next_id += 1
  book.next_id - 1
}

fn unused_name(book: Book, stem: Str) -> Text {
  var name: Text = stem, number = 1
  while formula_named(book, name) is not none {
    number += 1
    name = "{stem} {number}"
  }

  name
}

pub fn formula_named(book: Book, name: Str) -> Id? {
  if book.breads.first_where(it => name_key(it.name) == name_key(name)) is some(bread) {
    return bread.id
  }

  book.preps.first_where(it => name_key(it.name) == name_key(name))?.id
}

pub fn rename(edit book: Book, id: Id, name: Str) {
  claim if is_well_formed(old book) { is_well_formed(book) }
  claim book.marks == old book.marks

  book.change_bread(id, bread => bread.name = name)
  book.change_prep(id, prep => prep.name = name)
  book.change_lines(line => if line.kind == :prep(id) { line.name = name })
}

pub fn breads_using(book: Book, prep: Id) -> List<Bread> {
  book.breads.filter(bread => bread.lines.any(line => line.kind == :prep(prep)))
}

// Whether a made bowl is of this formula, or has it as an ingredient.
pub fn is_in_a_made_bowl(book: Book, id: Id) -> Bool {
  book.marks.any(mark => mark.bowl.formula == id or mark.lines.any(line => line.kind == :prep(id)))
}

// A levain or a soaker stays for as long as a dough calls for it.
pub fn remove_formula(edit book: Book, id: Id) {
  claim if is_well_formed(old book) { is_well_formed(book) }
  claim book.marks == old book.marks

  if is_in_a_made_bowl(book, id) { return }
  book.breads.retain(bread => bread.id != id)
  if breads_using(book, id).is_empty() { book.preps.retain(prep => prep.id != id) }
}

pub fn lines_of(book: Book, formula: Id) -> Lines? {
  if formula == starter_id { return book.starter.lines }
  if book.bread(formula) is some(bread) { return bread.lines }
  book.prep(formula)?.lines
}

fn set_lines(edit book: Book, formula: Id, lines: Lines) {
  if formula == starter_id { book.starter.lines = lines }
  book.change_bread(formula, bread => bread.lines = lines)
  book.change_prep(formula, prep => prep.lines = lines)
}

pub fn add_line(edit book: Book, formula: Id, ingredient: Ingredient) {
  claim if is_well_formed(old book) { is_well_formed(book) }
  claim book.marks == old book.marks

  var lines: List<Line> = lines_of(book, formula) else return
  (name, kind) = (ingredient.name, ingredient.kind)
  if not can_add(book, formula, ingredient) { return }
  lines.push(Line { id: new_id(edit book), name, kind, percent: usual_percent(kind) })
  set_lines(edit book, formula, lines.sorted_by(line => weighing_order(line.kind)))
}

// The sheet would make none of something from the stores, though she would scoop it from her tub.
fn can_add(book: Book, formula: Id, ingredient: Ingredient) -> Bool {
  if ingredient.kind.is_from_tub() { return preps_for(book, formula).has(ingredient) }
  not names_a_tub(book, ingredient.name)
}

// Whether it's the name of the starter, or of one of her levains or soakers.
pub fn names_a_tub(book: Book, name: Str) -> Bool {
  (book.preps.map(prep => prep.name) + ["Starter"]).any(tub => name_key(tub) == name_key(name))
}

table usual_percent(kind: Kind) -> Percent {
  :flour or :water => 10_00
  :other           => 2_00
  else             => 20_00
}

table weighing_order(kind: Kind) -> Int {
  :jar                 => 0
  :flour               => 1
  :water               => 2
  :prep(_) or :starter => 3
  :other               => 4
}

// A formula keeps its starter and its last line, and all but a soaker keep their last flour.
pub fn can_remove_line(book: Book, formula: Id, line: Line) -> Bool {
  lines = lines_of(book, formula) else return false
  is_soaker = book.prep(formula)?.is_levain() == false
  is_last_flour = line.kind == :flour and lines.count(it => it.kind == :flour) == 1

  // The feed needs one food beside its old starter.
  fewest = if formula == starter_id { 2 } else { 1 }
  lines.size > fewest and line.kind is not :starter | :jar and (is_soaker or not is_last_flour)
}

pub fn remove_line(edit book: Book, formula: Id, id: Id) {
  claim if is_well_formed(old book) { is_well_formed(book) }
  claim book.marks == old book.marks

  lines = lines_of(book, formula) else return
  kept = lines.filter(line => line.id != id or not can_remove_line(book, formula, line))
  set_lines(edit book, formula, kept)
}

// What she might mean by `typed` that the formula doesn't have yet. A name that's new to the book
// is offered three ways, since hydration depends on which it is.
pub fn offers(book: Book, formula: Id, typed: Str) -> List<Ingredient> {
  name = unicode.trim(typed)
  var seen = Set.of((lines_of(book, formula) else return []).map(line => name_key(line.name)))
  var offered = List<Ingredient>()
  for known in preps_for(book, formula) + pantry(book) {
    if not seen.has(name_key(known.name)) and text_search.contains(known.name, name) {
      offered.push(known)
    }

    seen.add(name_key(known.name))
  }

  if not name.is_empty() and not seen.has(name_key(name)) {
    offered.extend([Kind.flour, :water, :other].map(kind => Ingredient { name, kind }))
  }

  offered.filter(ingredient => can_add(book, formula, ingredient))
}

fn preps_for(book: Book, formula: Id) -> List<Ingredient> {
  if book.bread(formula) is none { [] } else { book.preps.map(as_ingredient) }
}

fn as_ingredient(prep: Prep) -> Ingredient { Ingredient { name: prep.name, kind: :prep(prep.id) } }

fn pantry(book: Book) -> List<Ingredient> {
  lines = book.breads.flat_map(bread => bread.lines)
    + book.preps.flat_map(prep => prep.lines)
    + book.starter.lines
  lines
    .filter(line => not line.kind.is_from_tub())
    .map(line => Ingredient { name: line.name, kind: line.kind })
}
