// Goes over a ledger as a wary baker would, with a calculator.
import ../rules/book { Book, Kind, Line }
import ./figures { Figure }
import ./ledger { Ledger }
import ./trails { trail_from }

// Returns what's wrong: a figure that isn't what its steps come to, or that doesn't lead down to
// what she typed.
pub fn faults(ledger: Ledger) -> List<Text> {
  var found = List<Text>(), earlier = Set<Figure>()
  for figure, working in ledger.entries {
    if not working.sources().all(source => earlier.has(source)) {
      found.push("{working.label()} rests on a figure that isn't above it")
    }

    earlier.add(figure)
    if figure.is_typed() { continue }
    (number, unit) = (working.amount.number, working.amount.unit)
    exact = ledger.exact(working.steps)
    is_right = match working.rounding {
      :to_add_up => exact.floor(unit) <= number <= exact.ceiling(unit)
      else => exact.rounded(unit, working.rounding) == number
    }

    if not is_right { found.push("{working.label()} doesn't come to {number}") }

    // A zero may be a sum of nothing, such as the flour in a soaker of seeds.
    if number != 0 and trail_from(ledger, figure).last()?.is_typed() != true {
      found.push("{working.label()} isn't followed down to what she typed")
    }
  }

  found
}

// How much of a formula is flour or water, traced back to what the starter is fed with no rounding.
fn share_of(book: Book, lines: [Line], kind: Kind) -> F64 {
  var part = 0.0
  for line in lines {
    part += F64(line.percent) * match line.kind {
      :prep(id) => share_of(book, book.prep(id)?.lines else panic("the book is sound"), kind)
      :starter => share_of(book, book.starter.lines[1..], kind)
      else => if line.kind == kind { 1.0 } else { 0.0 }
    }
  }

  part / F64(lines.sum(line => line.percent))
}

// A formula's hydration, poured and true, in tenths of a percent.
pub fn hydrations_of(book: Book, lines: [Line]) -> List<Int> {
  if not lines.any(line => line.kind == :flour) { return [] }
  [lines.filter(line => not line.kind.is_from_tub()), lines].map(counted => {
    tenths = 1_000.0 * share_of(book, counted, :water) / share_of(book, counted, :flour)

    // An exact half goes up, though floats can leave it a hair under.
    (tenths * (1.0 + 1e-14)).round().to_int() else panic("it has flour")
  })
}
