// The ledger holds each figure with the lines of arithmetic that lead to it.
import ../rules/amounts { Amount, Unit }
import ../rules/bowls { BowlId }
import ../rules/fields { Field }
import ./arithmetic { Exact, Fraction, Operation, Rounding }
import ./figures { Figure }

pub type Operand = figure(Figure) | constant(name: Text, amount: Amount)

pub data Step { operation: Operation, operand: Operand }

pub fn plus(figure: Figure) -> Step { Step { operation: :plus, operand: :figure(figure) } }
pub fn minus(figure: Figure) -> Step { Step { operation: :minus, operand: :figure(figure) } }
pub fn times(figure: Figure) -> Step { Step { operation: :times, operand: :figure(figure) } }
pub fn over(figure: Figure) -> Step { Step { operation: :over, operand: :figure(figure) } }
pub fn at_most(figure: Figure) -> Step { Step { operation: :at_most, operand: :figure(figure) } }
pub fn at_least(figure: Figure) -> Step { Step { operation: :at_least, operand: :figure(figure) } }

pub fn constant(operation: Operation, name: Str, amount: Amount) -> Step {
  Step { operation, operand: :constant(name, amount) }
}

// `place` is the part of the sheet that a figure belongs to, such as "Baguette, load 2".
pub data Working { place: Text, name: Text, amount: Amount, steps: List<Step>, rounding: Rounding }

pub fn Working.label(self) -> Text { "{@place}: {@name}" }

pub fn Working.sources(self) -> List<Figure> {
  @steps.filter_map(step => if step.operand is :figure(source) { some(source) } else { none })
}

// A figure is always entered after its sources, so no working can go round in a circle.
pub type Ledger { pub readonly entries: Map<Figure, Working> = Map(), place: Text = "" }
  claim every figure, working in @entries { working.amount.unit == figure.unit() }

pub fn Ledger.new() -> Ledger { Ledger {} }

// The number that the page prints for a figure.
pub spec fn Ledger.shown(self, figure: Figure) -> Int? {
  opaque
  @entries.get(figure)?.amount.number
}

// A figure that has been entered never changes.
pub spec fn Ledger.keeps(self, earlier: Ledger) -> Bool {
  every figure: Figure {
    earlier.shown(figure) is none or @shown(figure) == earlier.shown(figure)
  }
}

// Says where the figures that are entered next belong.
pub fn Ledger.turn_to(edit self, place: Str) {
  claim @keeps(old self)

  @place = place
}

pub fn Ledger.turn_to_bowl(edit self, bowl: BowlId) {
  claim @keeps(old self)

  @place = @name_of(bowl)
}

pub fn Ledger.name_of(self, bowl: BowlId) -> Text {
  @entries.get(:total(bowl))?.place else panic("a bowl was used before it was planned")
}

pub fn Ledger.typed(edit self, field: Field, name: Str, number: Int) {
  claim @keeps(old self) and @shown(:typed(field)) == number

  @record(:typed(field), name, number, [])
}

// Enters a number that the proved rules have worked out. The steps only explain it, and a test
// holds them to the same answer.
pub fn Ledger.record(
  edit self,
  figure: Figure,
  name: Str,
  number: Int,
  take steps: List<Step>,
  rounding: Rounding = :nearest,
) {
  require not @has(figure)
  claim @keeps(old self) and @shown(figure) == number

  amount = Amount { number, unit: figure.unit() }
  @entries[figure] = Working { place: @place, name, amount, steps, rounding }
}

// Enters whatever the steps come to.
pub fn Ledger.work(
  edit self,
  figure: Figure,
  name: Str,
  take steps: List<Step>,
  rounding: Rounding = :nearest,
) {
  claim @keeps(old self)
  claim @shown(figure) is some(answer)
    and (old self).comes_to(old steps, answer, figure.unit(), rounding)

  number = @exact(steps).rounded(figure.unit(), rounding)
  @record(figure, name, number, steps, rounding)
}

pub fn Ledger.exact(self, steps: [Step]) -> Fraction {
  claim @knows(steps) and result.exact() == @value(steps)

  var exact = arithmetic.zero
  for at, step in steps {
    invariant @knows(steps[..at]) and exact.exact() == @value(steps[..at])

    amount = match step.operand {
      :figure(figure) => @amount(figure)
      :constant(_, fixed) => fixed
    }

    exact = exact.apply(step.operation, amount)
  }

  exact
}

pub spec fn Ledger.comes_to(
  self,
  steps: [Step],
  number: Int,
  unit: Unit,
  rounding: Rounding,
) -> Bool {
  @knows(steps) and @value(steps).rounds_to(number, unit, rounding)
}

pub spec fn Ledger.knows(self, steps: [Step]) -> Bool {
  every step in steps {
    if step.operand is :figure(source) { @shown(source) is not none }
  }
}

// What the steps come to from zero, with the numbers that are printed beside them.
pub spec fn Ledger.value(self, steps: [Step]) -> Exact {
  last = steps.last() else return Exact { top: 0, bottom: 1 }
  @value(steps[..steps.size - 1]).then(last.operation, @printed(last.operand))
}

pub spec fn Ledger.printed(self, operand: Operand) -> Amount {
  match operand {
    :figure(source) => Amount { number: @shown(source) else 0, unit: source.unit() }
    :constant(_, fixed) => fixed
  }
}

pub fn Ledger.has(self, figure: Figure) -> Bool { @entries.has(figure) }

pub fn Ledger.amount(self, figure: Figure) -> Amount {
  @entries.get(figure)?.amount else panic("a figure was used before it was worked out")
}

pub fn Ledger.number(self, figure: Figure) -> Int { @amount(figure).number }

pub fn Ledger.sources(self, figure: Figure) -> List<Figure> {
  @entries.get(figure)?.sources() else []
}
