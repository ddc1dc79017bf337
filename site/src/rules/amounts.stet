// Numbers as she reads and writes them.

// `scale` is how many of a unit's steps make one, so that 72% can be used as 0.72 in a sum.
pub table Unit | scale: Int | sign: Str {
  count        | 1          | ""
  grams        | 1          | " g"
  percent      | 100_00     | "%"
  fine_percent | 100_0000   | "%"
  hydration    | 100_0      | "%"
}

pub data Amount { number: Int, unit: Unit }

pub fn Amount.text(self) -> Text { "{@digits()}{@unit.sign}" }

pub fn Amount.digits(self) -> Text {
  size = @number.abs()
  digits = match @unit {
    :count | :grams => size.with_commas()
    :percent => decimal_text(size, 2)
    :fine_percent => decimal_text(size, 4)
    :hydration => "{(size / 10).with_commas()}.{size % 10}"
  }

  if @number < 0 { "−{digits}" } else { digits }
}

// It leaves off any zeros at the end of the decimals.
fn decimal_text(number: Int, places: Int) -> Text {
  if places == 0 { return "{number}" }
  if number % 10 == 0 { return decimal_text(number / 10, places - 1) }
  "{number / 10.pow(places)}.{(number % 10.pow(places)).zero_pad(places)}"
}

// Reads "9,195", "9195 g", "9.195 kg" or "72.5%". What's finer than the unit is refused and not
// rounded, since "9.195" for a weight was probably meant as kilograms.
pub fn Unit.read(self, typed: Str) -> Int? {
  text = typed.trim().lower_ascii()
  match self {
    :count => read_decimal(text, 0)
    :grams => if text.strip_suffix("kg") is some(kilos) {
      read_decimal(kilos, 3)
    } else {
      read_decimal(text.strip_suffix("g") else text, 0)
    }
    :percent => read_decimal(text.strip_suffix("%") else text, 2)
    :fine_percent => read_decimal(text.strip_suffix("%") else text, 4)
    :hydration => read_decimal(text.strip_suffix("%") else text, 1)
  }
}

// Where there may be decimals, "1,500" could be read in two ways, so it isn't read at all.
fn read_decimal(text: Str, places: Int) -> Int? {
  if places == 0 { return read_whole(text.trim()) }
  (whole, after_point) = text.trim().cut('.')
  decimals = after_point else ""
  if decimals.size > places or whole.size + decimals.size == 0 { return none }
  "{whole}{decimals}{"0".repeat(places - decimals.size)}".parse_digits(10)
}

// Commas may only mark thousands.
fn read_whole(text: Str) -> Int? {
  number = try text.replace(",", "").parse_digits(10)
  if text.has(',') and number.with_commas() != text { return none }
  number
}
