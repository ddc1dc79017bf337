// The boxes in which she types a number.
import ./amounts { Amount, Unit }
import ./book { Id, Kind }
import ./bowls { Bowl, BowlId, Row }

// One ingredient of one bowl.
pub data Cell { bowl: BowlId, line: Id }

pub fn cell_of(bowl: Bowl, row: Row) -> Cell { Cell { bowl: bowl.id, line: row.line.id } }

// The cells in which the bowls take one kind of thing.
pub fn cells_of(bowls: [Bowl], kind: Kind) -> List<Cell> {
  bowls.flat_map(
    bowl => bowl.rows.filter(row => row.line.kind == kind).map(row => cell_of(bowl, row))
  )
}

pub type Field =
  | ordered(bread: Id)
  | baked(bread: Id)
  | loss(bread: Id)
  | percent(line: Id)
  | spare(formula: Id)
  | mixer
  | bowl_scrapings
  | tub_scrapings
  | in_jar
  | kept
  | to_sell
  | written(Cell)

pub fn Field.unit(self) -> Unit {
  match self {
    :ordered(_) => :count
    :loss(_) | :percent(_) | :spare(_) => :percent
    else => :grams
  }
}

// The least and the most that a box takes.
pub table limits(field: Field) -> (Int, Int) {
  :ordered(_)                       => (0, 999)
  :baked(_)                         => (20, 5_000)
  :loss(_) or :spare(_)             => (0, 50_00)
  :percent(_)                       => (1, 2000_00)
  :mixer                            => (2_000, 999_999)
  :bowl_scrapings or :tub_scrapings => (0, 1_000)
  :in_jar                           => (1, 999_999)
  :to_sell                          => (0, 20_000)
  :kept or :written(_)              => (0, 999_999)
}

pub fn Field.takes(self, number: Int) -> Bool {
  (least, most) = limits(self)
  least <= number <= most
}

pub fn Field.read(self, typed: Str) -> Int? {
  number = try @unit().read(typed)
  if @takes(number) { number } else { none }
}

// What to tell her when a box can't take what she typed.
pub fn Field.advice(self) -> Text {
  (least, most) = limits(self)
  unit = @unit()
  range = "from {Amount { number: least, unit }.text()} to {Amount { number: most, unit }.text()}"
  match unit {
    :count => "Write a whole number {range}."
    :grams => "Write whole grams {range}."
    :percent | :fine_percent | :hydration => "Write a percentage {range}, such as 2.25."
  }
}
