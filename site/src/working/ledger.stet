// The ledger holds each figure with the lines of arithmetic that lead to it.
import ../rules/amounts { Amount, Unit }
import ../rules/bowls { BowlId }
import ../rules/fields { Field }
import ./arithmetic { Fraction, Operation, Rounding }
import ./figures { Figure }
import ./sums {
  all_add_up, follow_their_sources, has_sources, is_explained, keeps_numbers,
  later_entries_change_no_sum, number_in, value_in, whole,
}

pub type Operand = figure(Figure) | constant(name: Text, amount: Amount)

pub data Step { operation: Operation, operand: Operand }

pub fn plus(figure: Figure) -> Step { Step { operation: :plus, operand: :figure(figure) } }
pub fn minus(figure: Figure) -> Step { Step { operation: :minus, operand: :figure(figure) } }
pub fn times(figure: Figure) -> Step { Step { operation: :times, operand: :figure(figure) } }
pub fn over(figure: Figure) -> Step { Step { operation: :over, operand: :figure(figure) } }
pub fn at_most(figure: Figure) -> Step { Step { operation: :at_most, operand: :figure(figure) } }
pub fn at_least(figure: Figure) -> Step { Step { operation: :at_least, operand: :figure(figure) } }

pub fn constant(operation: Operation, name: Str, amount: Amount) -> Step {
  Step { operation, operand: :constant(name, amount) }
}

pub fn not_below_zero(unit: Unit = :grams) -> Step {
  constant(:at_least, "Nothing", Amount { number: 0, unit })
}

// `place` is the part of the sheet that a figure belongs to, such as "Baguette, load 2".
pub data Working { place: Text, name: Text, amount: Amount, steps: List<Step>, rounding: Rounding }

pub fn Working.label(self) -> Text { "{@place}: {@name}" }

pub fn Working.sources(self) -> List<Figure> {
  @steps.filter_map(step => if step.operand is :figure(source) { some(source) } else { none })
}

pub type Entries = Map<Figure, Working>

pub type Ledger { pub readonly entries: Entries = Map(), place: Text = "" }
  claim every figure, working in @entries { working.amount.unit == figure.unit() }
  // Each figure equals the arithmetic that's shown for it.
  claim all_add_up(@entries)
  // A figure is always entered after its sources, so no working can go round in a circle.
  claim follow_their_sources(@entries)

pub fn Ledger.new() -> Ledger { Ledger {} }

// The number that the page prints for a figure.
pub spec fn Ledger.shown(self, figure: Figure) -> Int? { number_in(@entries, figure) }

// A figure that has been entered never changes.
pub spec fn Ledger.keeps(self, earlier: Ledger) -> Bool { keeps_numbers(@entries, earlier.entries) }

pub spec fn Ledger.comes_to(self, steps: [Step], number: Int) -> Bool {
  has_sources(@entries, steps) and value_in(@entries, steps) == whole(number)
}

// Says where the figures that are entered next belong.
pub fn Ledger.turn_to(edit self, place: Str) {
  claim @keeps(old self)

  @place = place
}

pub fn Ledger.turn_to_bowl(edit self, bowl: BowlId) {
  claim @keeps(old self)

  @place = @name_of(bowl)
}

pub fn Ledger.name_of(self, bowl: BowlId) -> Text {
  @entries.get(:total(bowl))?.place else panic("a bowl was used before it was planned")
}

pub fn Ledger.typed(edit self, field: Field, name: Str, number: Int) {
  claim @keeps(old self) and @shown(:typed(field)) == number

  @record(:typed(field), name, number, [])
}

// Enters a number that the proved rules have worked out. The steps only explain it, and each
// caller proves that they come to the same answer.
pub fn Ledger.record(
  edit self,
  figure: Figure,
  name: Str,
  number: Int,
  take steps: List<Step>,
  rounding: Rounding = :nearest,
) {
  require not @has(figure)
  proved require is_explained(@entries, figure, number, steps, rounding)
  claim @keeps(old self) and @shown(figure) == number

  amount = Amount { number, unit: figure.unit() }
  @entries[figure] = Working { place: @place, name, amount, steps, rounding }
  prove keeps_numbers(@entries, old @entries)
  prove every other, it in @entries {
    is_explained(@entries, other, it.amount.number, it.steps, it.rounding)
  } by {
    later_entries_change_no_sum(@entries, old @entries, it.steps)
  }
}

// Enters whatever the steps come to.
pub fn Ledger.work(
  edit self,
  figure: Figure,
  name: Str,
  take steps: List<Step>,
  rounding: Rounding = :nearest,
) {
  claim @keeps(old self)
  claim @shown(figure) is some(answer)
    and value_in(old @entries, old steps).rounds_to(answer, figure.unit(), rounding)

  number = @exact(steps).rounded(figure.unit(), rounding)
  @record(figure, name, number, steps, rounding)
}

pub fn Ledger.exact(self, steps: [Step]) -> Fraction {
  claim has_sources(@entries, steps) and result.exact() == value_in(@entries, steps)

  var exact = arithmetic.zero
  for at, step in steps {
    invariant has_sources(@entries, steps[..at])
      and exact.exact() == value_in(@entries, steps[..at])

    amount = match step.operand {
      :figure(figure) => @amount(figure)
      :constant(_, fixed) => fixed
    }

    exact = exact.apply(step.operation, amount)
  }

  exact
}

pub fn Ledger.has(self, figure: Figure) -> Bool { @entries.has(figure) }

pub fn Ledger.amount(self, figure: Figure) -> Amount {
  @entries.get(figure)?.amount else panic("a figure was used before it was worked out")
}

pub fn Ledger.number(self, figure: Figure) -> Int { @amount(figure).number }

pub fn Ledger.sources(self, figure: Figure) -> List<Figure> {
  @entries.get(figure)?.sources() else []
}
