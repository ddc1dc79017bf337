fn grams(number: Int) -> Amount { Amount { number, unit: :grams } }

test "900 g at a yield of 88% is a little under 1,023 g" {
  exact = zero.apply(:plus, grams(900)).apply(:over, Amount { number: 88_00, unit: :percent })
  expect exact.unrounded_text(:grams) == "1,022.72… g"
  expect [Rounding.down, :nearest, :up].map(it => exact.rounded(:grams, it))
    == [1_022, 1_023, 1_023]
}

test "one weight over another is a percentage" {
  exact = zero.apply(:plus, grams(2_977)).apply(:over, grams(4_000))
  expect exact.unrounded_text(:hydration) == "74.42…%"
  expect exact.apply(:over, grams(7)).unrounded_text(:fine_percent) == "10.632142…%"
  expect exact.rounded(:hydration, :nearest) == 74_4
}

test "a limit only bites when it's passed" {
  owed = zero.apply(:minus, grams(5))
  expect owed.apply(:at_least, grams(0)).floor(:grams) == 0
  expect owed.apply(:at_most, grams(0)).floor(:grams) == -5
  expect owed.unrounded_text(:grams) is none
}
