// A bowl is anything that's weighed up in one go: a mixer load, a levain, a soaker or the feed.
import ./book { Grams, Id, Kind, Line }

// Loads count from 1, and only a bread has more than one.
pub data BowlId { formula: Id, load: Int = 1 }

// One ingredient of a bowl. `written` is the actual weight, if she has written one in its box.
// `wanted` is what the formula asks for after any overpour, and `target` is as much of that as can
// be had.
pub type Row {
  pub readonly line: Line,
  pub readonly planned: Int,
  pub readonly written: Grams?,
  pub readonly wanted: Int,
  pub readonly target: Int,
}
  // Nothing ever has to come out, whether it went in as planned or as she wrote.
  claim 0 <= @planned <= @target <= @wanted
  claim if @written is some(grams) { grams <= @target }

pub fn Row.new(line: Line, grams: Int) -> Row {
  proved require grams >= 0

  Row { line, planned: grams, written: none, wanted: grams, target: grams }
}

pub fn Row.with_written(self, written: Grams?) -> Row {
  least = max(@planned, written else 0)
  Row { ..self, written, wanted: least, target: least }
}

pub fn Row.raised_to(self, grams: Int) -> Row {
  wanted = max(@wanted, grams)
  Row { ..self, wanted, target: wanted }
}

// A box that's empty is taken to have been weighed as planned.
pub fn Row.in_bowl(self) -> Int { @written else @planned }

pub fn Row.to_add(self) -> Int {
  claim result >= 0

  @target - @in_bowl()
}

pub fn Row.is_overpoured(self) -> Bool { @in_bowl() > @planned }

// What no other bowl may take. A row that's only partly weighed is still owed its planned weight.
pub fn Row.spoken_for(self) -> Int { max(@planned, @in_bowl()) }

pub fn Row.shortfall(self) -> Int { @wanted - @target }

// `total` is what the plan has it make.
pub type Bowl { pub readonly id: BowlId, pub readonly total: Int, pub readonly rows: List<Row> }
  // The ingredients add up to what they make.
  claim @rows.sum(row => row.planned) == @total

pub fn Bowl.new(id: BowlId, total: Int, take rows: List<Row>) -> Bowl {
  proved require rows.sum(row => row.planned) == total

  Bowl { id, total, rows }
}

// What it makes in the end, with any rescue.
pub fn Bowl.made(self) -> Int { @rows.sum(row => row.target) }

pub fn Bowl.has_writing(self) -> Bool { @rows.any(row => row.written is not none) }

pub fn Bowl.planned_of(self, kind: Kind) -> Int {
  @rows.sum(row => if row.line.kind == kind { row.planned } else { 0 })
}

// `bowls` has the mixer loads, the levains and the soakers, in no particular order.
pub data Bake { feed: Bowl, bowls: List<Bowl> }

// A formula's bowls, in the order that they're mixed.
pub fn Bake.bowls_of(self, formula: Id) -> List<Bowl> {
  if formula == @feed.id.formula { return [@feed] }
  @bowls.filter(bowl => bowl.id.formula == formula).sorted_by(bowl => bowl.id.load)
}
