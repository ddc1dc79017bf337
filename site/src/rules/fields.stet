// The boxes in which she types a number.
import ./amounts { Unit }
import ./book { Id, Kind }
import ./bowls { Bowl, BowlId, Row }

// One ingredient of one bowl.
pub data Cell { bowl: BowlId, line: Id }

pub fn cell_of(bowl: Bowl, row: Row) -> Cell { Cell { bowl: bowl.id, line: row.line.id } }

// The cells in which the bowls take one kind of thing.
pub fn cells_of(bowls: [Bowl], kind: Kind) -> List<Cell> {
  bowls.flat_map(
    bowl => bowl.rows.filter(row => row.line.kind == kind).map(row => cell_of(bowl, row))
  )
}

pub type Field =
  | ordered(bread: Id)
  | baked(bread: Id)
  | loss(bread: Id)
  | percent(line: Id)
  | spare(formula: Id)
  | mixer
  | bowl_scrapings
  | tub_scrapings
  | in_jar
  | kept
  | written(Cell)

pub fn Field.unit(self) -> Unit {
  match self {
    :ordered(_) => :count
    :loss(_) | :percent(_) | :spare(_) => :percent
    else => :grams
  }
}
