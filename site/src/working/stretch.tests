// What each card says of each tub, against a plain model of the rules in README.md.
import ../rules/additions/overdrafts { overdrawn_tubs }
import ../rules/additions/stretch { Verdict, verdict_on }
import ../rules/book { Book, Kind }
import ../rules/bowls { Bake, BowlId, feed_id }
import ../rules/day { Day }
import ../rules/drawn_days { ScoopingSteps, day_after, scooping }
import ../rules/sample { baguette, bakery, line, seeded, white_levain }
import ../rules/sample_days { add_tub_to_baguette, cell_in, pour, sample_after }
import ./audit { faults }
import ./figures { Figure }
import ./sheet { Sheet }

const levain = Kind.prep(white_levain)

fn verdicts(book: Book, bake: Bake, bowl: Bowl, kind: Kind) -> List<Verdict?> {
  bowl.rows.filter(row => row.line.kind == kind).map(row => verdict_on(row, bowl, book, bake))
}

// Two days in five have nothing made to begin with.
fn day_with_a_tub_made(made: u8, steps: ScoopingSteps) -> Day {
  tubs = [feed_id, BowlId { formula: white_levain }, BowlId { formula: seeded }]
  start = sample_after(if tubs.get(made % 5) is some(id) { [:mark(id)] } else { [] })
  day_after(steps, scooping, start: start)
}

test "a card says whether a tub will stretch, and how short the others go, as the model has it" (
  steps: ScoopingSteps,
  made: u8,
) {
  set_time_limit(120s)
  day = day_with_a_tub_made(made, steps)
  sheet = Sheet(day.book, day.weighings)
  for kind in day.book.preps.map(prep => Kind.prep(prep.id)) + [Kind.starter] {
    rows = sheet.bake.bowls.flat_map(bowl => bowl.rows).filter(row => row.line.kind == kind)
    short = rows.sum(row => (row.needed else row.planned) - row.planned)
      + rows.sum(row => max(0, row.planned - row.target))
    var is_shown = false
    for bowl in sheet.bake.bowls {
      row = bowl.rows.first_where(it => it.line.kind == kind) else continue
      expected: Verdict? = if row.target < row.wanted {
        :short_in_additions
      } else if bowl.rows.all(it => (it.written else 0) <= it.planned)
          or row.planned < (row.needed else 0) {
        none
      } else if short > 0 {
        :others_short_of_need
      } else if row.wanted > row.planned and sheet.ledger.number(:spare(kind)) >= 0 {
        :will_stretch
      } else {
        none
      }

      expect verdicts(day.book, sheet.bake, bowl, kind) == [expected]
      if expected == :others_short_of_need { is_shown = true }
    }

    expect sheet.ledger.entries.get(:others_short(kind))?.amount.number
      == if is_shown { short } else { none }
  }

  expect faults(sheet.ledger) == []
}

test "a tub is overdrawn just when the figures that its warnings print are below zero" (
  steps: ScoopingSteps,
  made: u8,
) {
  set_time_limit(120s)
  day = day_with_a_tub_made(made, steps)
  Sheet { bake, ledger } = Sheet(day.book, day.weighings)
  for kind in day.book.preps.map(prep => Kind.prep(prep.id)) + [Kind.starter, :jar] {
    var figures: List<Figure> = [:spare(kind), :left(kind)]
    if day.book.is_tub_made(kind) { figures.push(:remainder(kind)) }
    expect day.book.is_tub_made(kind) == ledger.has(:remainder(kind))
    for figure in figures {
      expect (ledger.number(figure) < 0) == overdrawn_tubs(day.book, bake).has(kind)
    }
  }
}

fn baguette_verdicts(book: Book, ingredient: Str, grams: Int) -> List<Verdict?> {
  day = Day { book }.after([pour(cell_in(baguette, ingredient), grams)])
  sheet = Sheet(day.book, day.weighings)
  verdicts(day.book, sheet.bake, sheet.bake.bowls_of(baguette)[0], levain)
}

test "a bowl that names a tub twice, and goes short on one line, says only that" {
  var book = bakery()
  add_tub_to_baguette(edit book, white_levain, 25_00)
  made = Day { book }.after([:mark(BowlId { formula: white_levain })]).book
  expect baguette_verdicts(each(book, made), "White levain", each(3_600, 4_500))
    == [none, some(:short_in_additions)]
}

test "a bowl that's planned short doesn't speak of the others, though its rescue wants no more" {
  var day = Day { book: bakery() }
  day.apply(:set(:ordered(baguette), 65))
  day.apply(:mark(BowlId { formula: white_levain }))

  // That takes the tub's margin, and three grams more.
  day.apply(:set(:tub_scrapings, 40 + 344 + 3))
  rows = Sheet(day.book, []).bake.bowls_of(baguette)[0].rows
  expect (rows[0].planned, rows[2].planned, rows[2].short_in_plan()) == (11_874, 2_968, 1)
  expect baguette_verdicts(day.book, "White flour", 11_875) == [none]
}
