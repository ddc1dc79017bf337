// Lines of working that go through the rows that take a tub, and add up one part of each.
import ../rules/book { Kind }
import ../rules/bowls { Bowl, Part, Row, rows_drawn, total_drawn }
import ../rules/fields { Cell, cell_of }
import ./entered { shows_actual, shows_short_in_top_up, shows_written }
import ./ledger { Ledger, Step, minus, plus }
import ./row_figures { full_need, in_bowl, known_weight }
import ./sums { value_in }

// What's added to a sum, or taken off it.
pub table Tally         | part: Part        | is_taken_off: Bool {
  plus_planned          | :planned          | false
  plus_asked            | :asked            | false
  plus_short_over_share | :short_over_share | false
  plus_short_of_need    | :short_of_need    | false
  less_over             | :over             | true
  less_in_bowl          | :in_bowl          | true
  less_poured           | :poured           | true
  less_taken            | :taken            | true
}

// Carries `start` on through the bowls, in their order. Only the claims read `ledger`.
pub fn tallied(
  ledger: Ledger,
  start: [Step],
  tally: Tally,
  bowls: [Bowl],
  kind: Kind,
) -> List<Step> {
  spec so_far = value_in(ledger.entries, start).top
  proved require ledger.comes_to(start, so_far) and can_tally(ledger, tally, bowls, kind)
  claim ledger.comes_to(result, carried(so_far, tally, total_drawn(bowls, kind, tally.part)))

  var steps: List<Step> = start
  for at, bowl in bowls {
    spec before = carried(so_far, tally, total_drawn(bowls[..at], kind, tally.part))

    // The bowls so far have all their lines.
    invariant ledger.comes_to(steps, before)

    for count, row in bowl.rows {
      invariant ledger.comes_to(
        steps,
        carried(before, tally, rows_drawn(bowl.rows[..count], kind, tally.part)),
      )

      if row.line.kind == kind {
        add_lines(ledger, edit steps, tally, cell_of(bowl, row), row)
      }
    }
  }

  steps
}

fn add_lines(ledger: Ledger, edit steps: List<Step>, tally: Tally, cell: Cell, row: Row) {
  spec so_far = value_in(ledger.entries, old steps).top
  proved require ledger.comes_to(steps, so_far) and shows_part(ledger, tally, cell, row)
  claim ledger.comes_to(steps, carried(so_far, tally, row.draw(row.line.kind, tally.part)))

  match tally {
    :plus_planned => steps.push(plus(:weight(cell)))
    :plus_asked => if row.is_sharing() { steps.push(plus(full_need(cell, row))) }
    :plus_short_over_share => if row.is_over_share and row.short_in_plan() > 0 {
      steps.push(plus(:full_need(cell)))
      steps.push(minus(:typed(:written(cell))))
    }
    :plus_short_of_need => {
      if row.short_in_plan() > 0 { steps.push(plus(:short_in_plan(cell))) }
      if row.short_in_top_up() > 0 { steps.push(plus(:short_in_top_up(cell))) }
    }
    :less_over => if row.is_overpoured() { steps.push(minus(:overpour(cell))) }
    :less_in_bowl => steps.push(minus(in_bowl(cell, row)))
    :less_poured => if row.known_weight() > 0 { steps.push(minus(known_weight(cell, row))) }
    :less_taken => if row.is_made() or (row.is_over_share and row.written is not none) {
      steps.push(minus(known_weight(cell, row)))
    }
  }
}

pub spec fn carried(so_far: Int, tally: Tally, grams: Int) -> Int {
  if tally.is_taken_off { so_far - grams } else { so_far + grams }
}

pub spec fn can_tally(ledger: Ledger, tally: Tally, bowls: [Bowl], kind: Kind) -> Bool {
  every bowl in bowls {
    every row in bowl.rows {
      row.line.kind != kind or shows_part(ledger, tally, cell_of(bowl, row), row)
    }
  }
}

// The figures that the row's lines name have been entered.
pub spec fn shows_part(ledger: Ledger, tally: Tally, cell: Cell, row: Row) -> Bool {
  has_weight = ledger.shown(:weight(cell)) == row.planned
  has_need = ledger.shown(:full_need(cell)) == row.planned + row.short_in_plan()
  match tally {
    :plus_planned => has_weight
    :plus_asked => row.line.kind.is_from_tub()
      and if row.short_in_plan() > 0 { has_need } else { has_weight }
    :plus_short_over_share => row.draw(row.line.kind, :short_over_share) == 0
      or (has_need and shows_written(ledger, cell, row) and row.written == row.planned)
    :plus_short_of_need => (row.short_in_plan() == 0
        or ledger.shown(:short_in_plan(cell)) == row.short_in_plan())
      and shows_short_in_top_up(ledger, cell, row)
    :less_over => shows_actual(ledger, cell, row)
    :less_in_bowl => has_weight and shows_written(ledger, cell, row)
    :less_poured | :less_taken =>
      (has_weight or not row.is_made()) and shows_written(ledger, cell, row)
  }
}
