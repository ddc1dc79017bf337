// Exact arithmetic, done one line after another as on an adding machine.
import ../rules/amounts { Amount, Unit }

pub table Operation | sign: Str {
  plus              | "+"
  minus             | "−"
  times             | "×"
  over              | "÷"
  at_most           | "at most"
  at_least          | "at least"
}

// A figure that's rounded `to_add_up` goes up or down, whichever makes it and its fellows add up.
pub type Rounding = up | down | nearest | to_add_up

pub data Fraction { top: i128, bottom: i128 } where bottom > 0

// The same for claims, in which it can't overflow.
pub spec data Exact { top: Int, bottom: Int }

pub spec fn Fraction.exact(self) -> Exact { Exact { top: @top, bottom: @bottom } }

pub spec fn Exact.then(self, operation: Operation, amount: Amount) -> Exact {
  (number, scale) = (amount.number, amount.unit.scale)
  signed = if operation == :minus { -number } else { number }
  is_less = @top * scale < number * @bottom
  match operation {
    :plus | :minus => if @bottom == scale {
      Exact { top: @top + signed, bottom: scale }
    } else {
      Exact { top: @top * scale + signed * @bottom, bottom: @bottom * scale }
    }
    :times => Exact { top: @top * number, bottom: @bottom * scale }
    :over => Exact { top: @top * scale, bottom: @bottom * number }
    :at_most => if is_less { self } else { Exact { top: number, bottom: scale } }
    :at_least => if is_less { Exact { top: number, bottom: scale } } else { self }
  }
}

pub spec fn Exact.rounds_to(self, number: Int, unit: Unit, rounding: Rounding) -> Bool {
  // What rounding took off, where `bottom` would be one whole step.
  lost = @top * unit.scale - number * @bottom
  match rounding {
    :up => -@bottom < lost <= 0
    :down => 0 <= lost < @bottom
    :nearest => -@bottom <= 2 * lost < @bottom
    :to_add_up => -@bottom < lost < @bottom
  }
}

pub const zero = Fraction { top: 0, bottom: 1 }

pub fn Fraction.apply(self, operation: Operation, amount: Amount) -> Fraction {
  claim result.exact() == @exact().then(operation, amount)

  other = Fraction { top: amount.number, bottom: amount.unit.scale }
  match operation {
    :plus => @plus(other)
    :minus => @plus(Fraction { ..other, top: -other.top })
    :times => Fraction { top: @top * other.top, bottom: @bottom * other.bottom }
    :over => Fraction { top: @top * other.bottom, bottom: @bottom * other.top }
    :at_most => if @is_below(other) { self } else { other }
    :at_least => if @is_below(other) { other } else { self }
  }
}

// A column of like amounts keeps its denominator, however long it is.
fn Fraction.plus(self, other: Fraction) -> Fraction {
  if @bottom == other.bottom { return Fraction { ..self, top: @top + other.top } }
  Fraction { top: @top * other.bottom + other.top * @bottom, bottom: @bottom * other.bottom }
}

fn Fraction.is_below(self, other: Fraction) -> Bool { @top * other.bottom < other.top * @bottom }

pub fn Fraction.floor(self, unit: Unit) -> Int { Int((@top * unit.scale).floor_div(@bottom)) }

pub fn Fraction.ceiling(self, unit: Unit) -> Int { -Fraction { ..self, top: -@top }.floor(unit) }

pub fn Fraction.rounded(self, unit: Unit, rounding: Rounding) -> Int {
  claim @exact().rounds_to(result, unit, rounding)

  match rounding {
    :up => @ceiling(unit)
    :down => @floor(unit)
    :nearest | :to_add_up => Int((2 * @top * unit.scale + @bottom).floor_div(2 * @bottom))
  }
}

// The result before it's rounded, such as "1,022.72… g". It's none if there's nothing to round.
pub fn Fraction.unrounded_text(self, unit: Unit) -> Text? {
  if @floor(unit) == @ceiling(unit) { return none }
  places = if unit == :fine_percent { 6 } else { 2 }
  one = 10.pow(places)
  scaled = @top * one * (if unit.scale == 1 { 1 } else { 100 })
  digits = Int(scaled / @bottom)
  more = if scaled % @bottom == 0 { "" } else { "…" }
  "{(digits / one).with_commas()}.{(digits % one).zero_pad(places)}{more}{unit.sign}"
}
