// What it means for a figure to equal its working. Nothing here runs.
import ../rules/amounts { Amount }
import ./arithmetic { Exact, Rounding }
import ./figures { Figure }
import ./ledger { Entries, Operand, Step }

pub spec fn all_add_up(entries: Entries) -> Bool {
  opaque
  every figure, it in entries {
    is_explained(entries, figure, it.amount.number, it.steps, it.rounding)
  }
}

pub spec fn follow_their_sources(entries: Entries) -> Bool {
  opaque
  every at, entry in entries.entry_list() {
    every step in entry.value.steps {
      if step.operand is :figure(source) {
        any above in 0..at { entries.entry_list()[above].key == source }
      }
    }
  }
}

// What she typed has no working, and any other figure is what its steps come to.
pub spec fn is_explained(
  entries: Entries,
  figure: Figure,
  number: Int,
  steps: [Step],
  rounding: Rounding,
) -> Bool {
  if figure.is_typed() and steps.is_empty() { return true }
  has_sources(entries, steps)
    and value_in(entries, steps).rounds_to(number, figure.unit(), rounding)
}

pub spec fn has_sources(entries: Entries, steps: [Step]) -> Bool {
  every step in steps {
    if step.operand is :figure(source) { number_in(entries, source) is not none }
  }
}

// What the steps come to from zero, with the numbers that are printed beside them.
pub spec fn value_in(entries: Entries, steps: [Step]) -> Exact {
  last = steps.last() else return whole(0)
  value_in(entries, steps[..steps.size - 1]).then(last.operation, printed(entries, last.operand))
}

pub spec fn whole(number: Int) -> Exact { Exact { top: number, bottom: 1 } }

pub spec fn printed(entries: Entries, operand: Operand) -> Amount {
  match operand {
    :figure(source) => Amount { number: number_in(entries, source) else 0, unit: source.unit() }
    :constant(_, fixed) => fixed
  }
}

pub spec fn number_in(entries: Entries, figure: Figure) -> Int? {
  opaque
  entries.get(figure)?.amount.number
}

pub spec fn keeps_numbers(entries: Entries, earlier: Entries) -> Bool {
  every figure: Figure {
    number_in(earlier, figure) is none or number_in(entries, figure) == number_in(earlier, figure)
  }
}

pub proof fn later_entries_change_no_sum(entries: Entries, earlier: Entries, steps: [Step]) {
  require keeps_numbers(entries, earlier) and has_sources(earlier, steps)
  claim has_sources(entries, steps) and value_in(entries, steps) == value_in(earlier, steps)

  if steps.size > 0 {
    later_entries_change_no_sum(entries, earlier, steps[..steps.size - 1])
  }
}
