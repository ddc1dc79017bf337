import ./bowls { BowlId }
import ./sample { bakery, country }

const load = BowlId { formula: country }
const flour = Cell { bowl: load, line: 20 }
const water = Cell { bowl: load, line: 22 }
const salt = Cell { bowl: load, line: 24 }

test "a rescue that writes over a short pour, empties it and tops it up is undone whole" {
  before = Day { book: bakery() }.after([:set(:written(flour), 10_000)])
  slips: List<Edit> = [:set(:written(flour), 11_000), :set(:written(salt), 330), :rub_out(flour)]
  expect overpour_and_undo(before, water, 10_000, slips, [:top_up(flour, 12_750)]) == before
}
