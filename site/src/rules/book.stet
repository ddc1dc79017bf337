// The book is all that the baker has typed before the weighing starts: her orders, her formulas and
// the facts of her bakehouse. Everything else is worked out from it.

// Formulas and their lines draw their ids from one series, and an id is never used again.
pub type Id = Int

pub const starter_id = 0

// Percentages count in hundredths, so 72_50 is 72.5%.
pub const hundred_percent = 100_00

pub type Percent = Int where 1 <= it <= 2000_00
pub type Allowance = Int where 0 <= it <= 50_00
pub type Loaves = Int where 0 <= it <= 999
pub type Grams = Int where 0 <= it <= 999_999
pub type LoafWeight = Int where 20 <= it <= 5_000
pub type MixerWeight = Int where 2_000 <= it <= 999_999
pub type Scrapings = Int where 0 <= it <= 1_000
pub type JarWeight = Int where 1 <= it <= 999_999

// The first three are poured from the stores. The others are made in the bakehouse, so there's only
// so much of each: a levain or a soaker, tonight's fed starter, and the old starter in the jar.
pub type Kind = flour | water | other | prep(Id) | starter | jar

pub fn Kind.is_made(self) -> Bool { self is :prep(_) | :starter | :jar }

// One ingredient of a formula, as a baker's percentage of the flour that's poured.
pub data Line { key id: Id, name: Text, kind: Kind, percent: Percent }

pub type Lines = List<Line> where it.size >= 1

pub type Shape = boule | batard | baguette | tin

pub data Bread {
  key id: Id,
  name: Text,
  shape: Shape,
  ordered: Loaves,
  baked: LoafWeight,
  loss: Allowance,
  lines: Lines,
}

// A levain or a soaker, which is made once and shared by the doughs that call for it. `spare` is
// how much more is made than they need.
pub data Prep { key id: Id, name: Text, spare: Allowance, lines: Lines }

pub fn Prep.is_levain(self) -> Bool { @lines.any(line => line.kind == :starter) }

// The feed's first line is the old starter from the jar, and the rest are what it's fed.
pub data Starter { in_jar: JarWeight, kept: Grams, spare: Allowance, lines: Lines }
  where lines.size >= 2

pub data Book {
  breads: List<Bread>,
  preps: List<Prep>,
  starter: Starter,
  mixer: MixerWeight,
  bowl_scrapings: Scrapings,
  tub_scrapings: Scrapings,
  next_id: Id,
}

pub fn Book.bread(self, id: Id) -> Bread? { @breads.first_where(bread => bread.id == id) }

pub fn Book.prep(self, id: Id) -> Prep? { @preps.first_where(prep => prep.id == id) }
