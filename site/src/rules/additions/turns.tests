import ../bake { work_out }
import ../book { Book, starter_id }
import ../bowls { Bake, BowlId }
import ../day { Day }
import ../drawn_days { Choice, Habits, counting, day_after }
import ../fields { Cell, cell_of }
import ../sample { baguette, bakery, country, rye_sour, seed_soaker, seeded, white_levain }
import ../sample_days { add_tub_to_baguette, rows_taking, supply_of }

// These share a levain, a soaker and the feed. The last draws on the jar.
const benches: List<BowlId> = [
  BowlId { formula: country },
  BowlId { formula: baguette },
  BowlId { formula: seeded },
  BowlId { formula: white_levain },
  BowlId { formula: rye_sour },
  BowlId { formula: starter_id },
]

// The baguettes take some soaker too, and name it twice, as two tabs can make them do.
fn crowded_bakery() -> Book {
  var book = bakery()
  for _ in 0..2 { add_tub_to_baguette(edit book, seed_soaker, 2_00) }

  book.starter.in_jar = 170
  book
}

// A pour is from a little under the plan to 14% over, so a tub's margin lasts for a few.
const percents = List.filled_by(16, at => 99 + (at + 7) % 16)

const overpouring = Habits {
  bowls: :these(benches),
  moves: [
    [:write(:all, percents)],
    [:write(:of_water, percents)],
    [:empty],
    [:add],
    [:undo_rescue],
    [:set(:ordered(country), counting(44, 50))],
    [:set(:to_sell, counting(0, 255))],
  ],
}

type Steps = List<Choice> where 8 <= it.size <= 24

fn bench(bake: Bake, which: Int) -> Bowl {
  bake.bowl(benches[which % benches.size]) else panic("the bowl has left the sheet")
}

// A plain queue, with a ticket for each gram that a cell needs beyond its plan.
fn tickets_for(day: Day, kind: Kind) -> List<Cell> {
  var tickets = List<Cell>()
  for count in 1..=day.weighings.size {
    for cell, row in rows_taking(day.book, work_out(day.book, day.weighings[..count]), kind) {
      more = row.wanted - row.planned - tickets.count(it => it == cell)
      for _ in 0..more { tickets.push(cell) }

      for _ in more..0 {
        _ = tickets.remove(tickets.find_last_where(it => it == cell) else panic("it was counted"))
      }
    }
  }

  tickets
}

test "each tub goes gram by gram to whatever has been needed longest" (steps: Steps) {
  set_time_limit(120s)
  day = day_after(steps, overpouring, start: Day { book: crowded_bakery() })
  bake = work_out(day.book, day.weighings)
  for kind in [Kind.prep(white_levain), :prep(seed_soaker), :starter, :jar] {
    rows = rows_taking(day.book, bake, kind)
    var left = supply_of(day.book, bake, kind) - rows.values().sum(row => row.spoken_for())
    var called = Map<Cell, Int>(), given = Map<Cell, Int>()
    for cell in tickets_for(day, kind) {
      row = rows.get(cell) else panic("the ticket was for a row")
      edit grams = called.get_or_insert(cell, row.planned)
      grams += 1

      // What's in the bowl already has used up its first tickets.
      if grams > row.spoken_for() and left > 0 {
        given.get_or_insert(cell, 0) += 1
        left -= 1
      }
    }

    for cell, row in rows { expect row.extra() == (given.get(cell) else 0) }
  }
}

test "a heavier weight from the stores never lowers what another bowl is told to add" (
  steps: Steps,
  size: u8,
) {
  set_time_limit(120s)
  day = day_after(steps, overpouring, start: Day { book: crowded_bakery() })
  before = work_out(day.book, day.weighings)
  for here in 0..benches.size {
    bowl = bench(before, here)
    for slip in bowl.rows.filter(row => not row.line.kind.is_from_tub()) {
      grams = slip.in_bowl() + 1 + slip.planned * size / 500
      slipped = day.after([:set(:written(cell_of(bowl, slip)), grams)])
      after = work_out(slipped.book, slipped.weighings)
      for there in 0..benches.size {
        for at, row in bench(after, there).rows {
          expect there == here or row.to_add() >= bench(before, there).rows[at].to_add()
        }
      }
    }
  }
}
