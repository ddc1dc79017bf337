// Traces flour and water through the formulas, for the hydration on their cards. Every figure here
// is a percentage, so no order or weight comes into it.
import ../rules/amounts { Amount }
import ../rules/book { Book, Id, Line, starter_id }
import ../rules/makeup { true_hydration }
import ./figures { Figure, Mix, Traced }
import ./ledger { Ledger, Step, constant, over, plus, times }
import ./typed { feed_place }

pub fn enter_formula_hydration(edit ledger: Ledger, book: Book) {
  claim ledger.keeps(old ledger)

  enter_contents(edit ledger, starter_id, feed_place, book.starter.lines[1..])
  for prep in book.preps {
    enter_formula(edit ledger, book, prep.id, prep.name, prep.lines)
  }

  for bread in book.breads {
    enter_formula(edit ledger, book, bread.id, bread.name, bread.lines)
  }
}

fn enter_formula(edit ledger: Ledger, book: Book, id: Id, name: Str, lines: [Line]) {
  claim ledger.keeps(old ledger)

  mix = Mix.formula(id)
  enter_contents(edit ledger, id, name, lines)
  if ledger.number(:poured(mix, :flour)) == 0 { return }
  as_poured = [plus(:poured(mix, :water)), over(:poured(mix, :flour))]
  ledger.work(:poured_hydration(mix), "Hydration as poured", as_poured)
  in_truth = [plus(:held(mix, :water)), over(:held(mix, :flour))]
  steps = corrected(ledger, in_truth, true_hydration(book, lines, :fine_percent))
  ledger.work(:true_hydration(mix), "True hydration", steps)
}

// The flour and water are rounded, which once in a long while tips their ratio to the wrong tenth.
// The working then has one more line, which brings it to `truth`.
fn corrected(ledger: Ledger, steps: [Step], truth: Int) -> List<Step> {
  rough = ledger.exact(steps)
  lost = truth - rough.floor(:fine_percent)
  amount = Amount { number: lost.abs(), unit: :fine_percent }
  mended = steps
    + [constant(if lost < 0 { :minus } else { :plus }, "For the rounding in those two", amount)]
  is_tipped =
    ledger.exact(mended).rounded(:hydration, :nearest) != rough.rounded(:hydration, :nearest)
  if is_tipped { mended } else { steps }
}

fn enter_contents(edit ledger: Ledger, id: Id, name: Str, lines: [Line]) {
  claim ledger.keeps(old ledger)

  ledger.turn_to("{name}, formula")
  for traced in Traced.all { enter_traced(edit ledger, :formula(id), lines, traced) }
}

fn enter_traced(edit ledger: Ledger, mix: Mix, lines: [Line], traced: Traced) {
  claim ledger.keeps(old ledger)

  poured = lines.filter(line => line.kind == traced.kind).map(line => plus(percent_of(line)))
  ledger.work(:poured(mix, traced), "{traced.title} poured", poured)

  var held: List<Step> = [plus(:poured(mix, traced))]
  for line in lines {
    (tub, whole) = match line.kind {
      :prep(id) => (id, Figure.total_percent(id))
      :starter => (starter_id, Figure.fresh_percent)
      else => continue
    }

    part = Figure.held(:formula(tub), traced)
    if ledger.number(part) == 0 { continue }
    steps = [plus(percent_of(line)), times(part), over(whole)]
    ledger.work(:tucked_percent(line.id, traced), "{traced.title} inside {line.name}", steps)
    held.push(plus(:tucked_percent(line.id, traced)))
  }

  ledger.work(:held(mix, traced), "{traced.title} in all", held)
}

fn percent_of(line: Line) -> Figure { :typed(:percent(line.id)) }
