// The book is all that the plan is worked out from: the baker's orders, her formulas, the facts of
// her bakehouse and the bowls that she has already made.
import json { Json }
import ./bowls { BowlId, feed_id }
import ./marks { Mark }

// Formulas and their lines draw their ids from one series, and an id is never used again.
pub type Id = Int

pub const starter_id = 0

// Percentages count in hundredths, so 72_50 is 72.5%.
pub const hundred_percent = 100_00

pub type Percent = Int where 1 <= it <= 2000_00
pub type Allowance = Int where 0 <= it <= 50_00
pub type Loaves = Int where 0 <= it <= 999
pub type Grams = Int where 0 <= it <= 999_999
pub type LoafWeight = Int where 20 <= it <= 5_000
pub type MixerWeight = Int where 2_000 <= it <= 999_999
pub type Scrapings = Int where 0 <= it <= 1_000
pub type JarWeight = Int where 1 <= it <= 999_999
pub type SaleWeight = Int where 0 <= it <= 20_000

// The first three are poured from the stores. The others come from a tub, so there's only so much
// of each: a levain or a soaker, tonight's fed starter, and the old starter in the jar.
pub type Kind = flour | water | other | prep(Id) | starter | jar

pub fn Kind.is_from_tub(self) -> Bool { self is :prep(_) | :starter | :jar }

// One ingredient of a formula, as a baker's percentage of the flour that's poured.
pub data Line { key id: Id, name: Text, kind: Kind, percent: Percent }

pub type Lines = List<Line> where it.size >= 1

pub type Shape = boule | batard | baguette | tin

pub data Bread {
  key id: Id,
  name: Text,
  shape: Shape,
  ordered: Loaves,
  baked: LoafWeight,
  loss: Allowance,
  lines: Lines,
}

// A levain or a soaker, which is one tub for all the doughs that call for it. `spare` is
// how much more it makes than they need.
pub data Prep { key id: Id, name: Text, spare: Allowance, lines: Lines }

pub fn Prep.is_levain(self) -> Bool { @lines.any(line => line.kind == :starter) }

// The feed's first line is the old starter from the jar, and the rest are what it's fed.
pub data Starter {
  in_jar: JarWeight,
  kept: Grams,
  to_sell: SaleWeight = 0,
  spare: Allowance,
  lines: Lines,
} where lines.size >= 2

// The part of the feed that no levain and no rescue may have.
pub fn Starter.set_aside(self) -> Int { @kept + @to_sell }

pub data Book {
  breads: List<Bread>,
  preps: List<Prep>,
  starter: Starter,
  mixer: MixerWeight,
  bowl_scrapings: Scrapings,
  tub_scrapings: Scrapings,
  next_id: Id,
  marks: List<Mark> = [],
}

pub Kind is Json
pub Line is Json
pub Shape is Json
pub Bread is Json
pub Prep is Json
pub Starter is Json
pub Book is Json

pub fn Book.bread(self, id: Id) -> Bread? { @breads.first_where(bread => bread.id == id) }

pub fn Book.prep(self, id: Id) -> Prep? { @preps.first_where(prep => prep.id == id) }

pub fn Book.mark_of(self, bowl: BowlId) -> Mark? { @marks.first_where(mark => mark.bowl == bowl) }

pub fn Book.marks_of(self, formula: Id) -> List<Mark> {
  @marks.filter(mark => mark.bowl.formula == formula)
}

pub fn Book.made_tubs(self) -> List<Mark> {
  claim if is_well_formed(self) { result.all_distinct(tub => tub.bowl.formula) }

  @marks.filter(mark => not @breads.any(bread => bread.id == mark.bowl.formula))
}

pub fn Book.is_marked(self, bowl: BowlId) -> Bool { @marks.any(mark => mark.bowl == bowl) }

// Whether the levain, the soaker or the feed that it's scooped from is made. The jar never is.
pub fn Book.is_tub_made(self, kind: Kind) -> Bool {
  match kind {
    :prep(formula) => @is_marked(BowlId { formula })
    :starter => @is_marked(feed_id)
    else => false
  }
}

// Whether every id is its own, and each formula draws only on the stage before it: a dough on
// levains and soakers, a levain on the starter, and the feed on the jar.
pub fn Book.is_sound(self) -> Bool {
  claim if result { is_well_formed(self) }

  dough_lines = @breads.flat_map(bread => bread.lines)
  prep_lines = @preps.flat_map(prep => prep.lines)
  ids = @breads.map(bread => bread.id)
    + @preps.map(prep => prep.id)
    + (dough_lines + prep_lines + @starter.lines).map(line => line.id)

  Set.of(ids).size == ids.size
    and ids.all(id => starter_id < id < @next_id)
    and @are_for_a_dough(dough_lines)
    and are_for_a_prep(prep_lines)
    and are_for_the_feed(@starter.lines)
    and Set.of(@marks.map(mark => mark.bowl)).size == @marks.size
    and @marks.all(mark => @has_place_for(mark))
    and (@marks.is_empty() or @flourless() is none)
}

// The name of a bread or a levain that might have nothing to make up its weight with, if a made tub
// were short. No edit takes out the last flour, so it would have to come from a copy.
pub fn Book.flourless(self) -> Text? {
  if @breads.first_where(it => not has_flour(it.lines)) is some(bread) { return bread.name }
  @preps.first_where(it => it.is_levain() and not has_flour(it.lines))?.name
}

fn has_flour(lines: [Line]) -> Bool { lines.any(line => line.kind == :flour) }

fn Book.has_place_for(self, mark: Mark) -> Bool {
  claim if result { suits_its_bowl(mark, self) }

  if Set.of(mark.lines.map(line => line.id)).size != mark.lines.size { return false }
  if mark.bowl == feed_id { return are_for_the_feed(mark.lines) }
  if @preps.any(prep => mark.bowl == BowlId { formula: prep.id }) {
    return are_for_a_prep(mark.lines)
  }

  @breads.any(bread => bread.id == mark.bowl.formula) and @are_for_a_dough(mark.lines)
}

fn Book.are_for_a_dough(self, lines: [Line]) -> Bool {
  lines.all(line => not line.kind.is_from_tub() or @preps.any(prep => line.kind == :prep(prep.id)))
}

fn are_for_a_prep(lines: [Line]) -> Bool {
  lines.all(line => not line.kind.is_from_tub() or line.kind == :starter)
}

fn are_for_the_feed(lines: [Line]) -> Bool {
  lines[0].kind == :jar and lines[1..].all(line => not line.kind.is_from_tub())
}

// As much of being sound as the claims about the sheet rely on. It leaves out the lines' ids.
pub spec fn is_well_formed(book: Book) -> Bool {
  has_own_ids(book)
    and (every bread in book.breads { suits_a_dough(bread.lines, book.preps) })
    and (every prep in book.preps { suits_a_prep(prep.lines) })
    and suits_the_feed(book.starter.lines)
    and book.marks.all_distinct(mark => mark.bowl)
    and (every mark in book.marks { suits_its_bowl(mark, book) })
}

pub spec fn suits_its_bowl(mark: Mark, book: Book) -> Bool {
  (mark.bowl == feed_id and suits_the_feed(mark.lines))
    or ((any prep in book.preps { mark.bowl == BowlId { formula: prep.id } })
      and suits_a_prep(mark.lines))
    or ((any bread in book.breads { mark.bowl.formula == bread.id })
      and suits_a_dough(mark.lines, book.preps))
}

pub spec fn has_own_ids(book: Book) -> Bool {
  book.breads.all_distinct(bread => bread.id)
    and book.preps.all_distinct(prep => prep.id)
    and (every bread in book.breads {
      every prep in book.preps { bread.id != prep.id }
    })
    and (every bread in book.breads { starter_id < bread.id < book.next_id })
    and (every prep in book.preps { starter_id < prep.id < book.next_id })
    and starter_id < book.next_id
}

pub spec fn suits_a_dough(lines: [Line], preps: [Prep]) -> Bool {
  every line in lines {
    not line.kind.is_from_tub() or any prep in preps { line.kind == :prep(prep.id) }
  }
}

pub spec fn suits_a_prep(lines: [Line]) -> Bool {
  every line in lines { not line.kind.is_from_tub() or line.kind == :starter }
}

pub spec fn suits_the_feed(lines: [Line]) -> Bool {
  every at, line in lines {
    if at == 0 { line.kind == :jar } else { not line.kind.is_from_tub() }
  }
}

pub fn Book.change_bread(edit self, id: Id, change: fn(edit Bread)) {
  for edit bread in @breads {
    if bread.id == id { change(edit bread) }
  }
}

pub fn Book.change_prep(edit self, id: Id, change: fn(edit Prep)) {
  for edit prep in @preps {
    if prep.id == id { change(edit prep) }
  }
}

// Goes through every line of every formula.
pub fn Book.change_lines(edit self, change: fn(edit Line)) {
  for edit bread in @breads {
    for edit line in bread.lines { change(edit line) }
  }

  for edit prep in @preps {
    for edit line in prep.lines { change(edit line) }
  }

  for edit line in @starter.lines { change(edit line) }
}
