// Goes over a ledger as a wary baker would, with a calculator.
import ./figures { Figure }
import ./ledger { Ledger }
import ./trails { trail_from }

// Returns what's wrong: a figure that isn't what its steps come to, or that doesn't lead down to
// what she typed.
pub fn faults(ledger: Ledger) -> List<Text> {
  var found = List<Text>(), earlier = Set<Figure>()
  for figure, working in ledger.entries {
    if not working.sources().all(source => earlier.has(source)) {
      found.push("{working.label()} rests on a figure that isn't above it")
    }

    earlier.add(figure)
    if figure is :typed(_) { continue }
    (number, unit) = (working.amount.number, working.amount.unit)
    exact = ledger.exact(working.steps)
    is_right = match working.rounding {
      :shared => exact.floor(unit) <= number <= exact.ceiling(unit)
      else => exact.rounded(unit, working.rounding) == number
    }

    if not is_right { found.push("{working.label()} doesn't come to {number}") }

    // A zero may be a sum of nothing, such as the flour in a soaker of seeds.
    if number != 0 and trail_from(ledger, figure).last() is not some(:typed(_)) {
      found.push("{working.label()} isn't followed down to what she typed")
    }
  }

  found
}
