// What a bowl held when she marked it as made. The rest of the bake is planned around that.
// In the code, "made" always means marked like this.
import json { Json }
import ./book { Id, Kind, Lines, starter_id }
import ./bowls { Bowl, BowlId, Row }
import ./promises/planning { is_as_marked }

// A planned weight can be more than a box takes.
pub type Held = Int where it >= 0

// It has its own copy of the formula's lines, and a weight for each.
pub data Mark { bowl: BowlId, lines: Lines, weights: List<Held> } where weights.size == lines.size
pub Mark is Json

pub fn Mark.new(bowl: Bowl) -> Mark {
  Mark {
    bowl: bowl.id,
    lines: bowl.rows.map(row => row.line),
    weights: bowl.rows.map(row => row.in_bowl()),
  }
}

pub fn Mark.total(self) -> Int { @weights.sum() }

// To the rest of the sheet, it's a bowl that's planned at just what it holds.
pub fn Mark.as_bowl(self) -> Bowl {
  claim is_as_marked(self, result)

  var rows = List<Row>()
  for at, grams in @weights { rows.push(Row.already_made(@lines[at], grams)) }

  Bowl(@bowl, @total(), rows)
}

pub fn Mark.draws_on(self, tub: BowlId) -> Bool {
  claim result
    == any at, line in @lines { line.kind == scooped_from(tub.formula) and @weights[at] > 0 }

  for at, line in @lines {
    if line.kind == scooped_from(tub.formula) and @weights[at] > 0 { return true }
  }

  false
}

// The kind of ingredient that a levain, a soaker or the feed is to the bowls that take it.
pub fn scooped_from(tub: Id) -> Kind {
  if tub == starter_id { :starter } else { :prep(tub) }
}
