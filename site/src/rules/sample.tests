test "each bread's flours come to 100%" {
  for bread in bakery().breads {
    expect bread.lines.filter(it => it.kind == :flour).sum(it => it.percent) == 100_00
  }
}

test "a prep is a levain if it's seeded with starter" {
  expect bakery().preps.map(prep => prep.is_levain()) == [true, true, false, false]
}

// The proofs that no edit spoils a book start from here.
test "the sample is sound" { expect bakery().is_sound() }
