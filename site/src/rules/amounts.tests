test "amounts are written without needless zeros" {
  expect Amount { number: 10_856, unit: :grams }.text() == "10,856 g"
  expect Amount { number: -40, unit: :grams }.text() == "−40 g"
  expect Amount { number: 72_00, unit: :percent }.text() == "72%"
  expect Amount { number: 2_20, unit: :percent }.text() == "2.2%"
  expect Amount { number: 5, unit: :percent }.text() == "0.05%"
  expect Amount { number: 110_0000, unit: :fine_percent }.text() == "110%"
  expect Amount { number: 91_0520, unit: :fine_percent }.text() == "91.052%"
  expect Amount { number: 72_0, unit: :hydration }.text() == "72.0%"
}

test "a weight may be typed in several ways" {
  expect Unit.grams.read(each("9195", " 9,195 ", "9195g", "9,195 g", "9.195 KG")) == 9_195
  expect Unit.grams.read(".5kg") == 500
  expect Unit.percent.read(each("72.5", "72.50 %")) == 72_50
}

test "what could be misread is refused" {
  expect Unit.grams.read(
    each("", "kg", ".kg", "9.195", "9,5", "1,500 kg", "-3", "1e3", "9".repeat(30))
  ) is none
  expect Unit.percent.read(each("2,5", "0.005", "1.2.3", "%", "-.5")) is none
}

test "what's shown can be typed back" (number: u32) {
  unit = each(Unit.count, Unit.grams, Unit.percent)
  expect unit.read(Amount { number, unit }.text()) == Int(number)
}
