// Dividing a weight into whole grams, so that rounding never gains or loses one.

// Whether `grams` is less than a gram from `part` in `whole` of `total`.
pub spec fn is_rounded_part(grams: Int, total: Int, part: Int, whole: Int) -> Bool {
  -whole < total * part - grams * whole < whole
}

// Divides `total` in proportion to `parts`. Every piece is rounded down, and then the grams that
// are left go to the pieces that lost the most by that.
pub fn divide_up(total: Int, parts: [Int]) -> List<Int> {
  require total >= 0 and parts.sum() > 0
  require every part in parts { part >= 0 }
  claim result.size == parts.size and result.sum() == total
  claim every i in 0..parts.size {
    result[i] >= 0 and is_rounded_part(result[i], total, parts[i], parts.sum())
  }

  whole = parts.sum()
  var pieces = List<Int>(), losses = List<Int>()
  for at, part in parts {
    invariant pieces.sum() * whole + losses.sum() == total * parts[..at].sum()

    pieces.push(total * part / whole)
    losses.push(total * part % whole)
  }

  while pieces.sum() < total {
    invariant pieces.sum() <= total and losses.sum() == (total - pieces.sum()) * whole
    invariant every i in 0..parts.size {
      pieces[i] >= 0
        and -whole < losses[i] < whole
        and losses[i] == total * parts[i] - pieces[i] * whole
    }

    at = position_of_largest(losses)
    pieces[at] += 1
    losses[at] -= whole
  }

  pieces
}

// The first one wins a tie.
fn position_of_largest(numbers: [Int]) -> Int {
  require numbers.size > 0
  claim 0 <= result < numbers.size
  claim if numbers.sum() > 0 { numbers[result] > 0 }

  var best = 0
  for at, number in numbers {
    if number > numbers[best] { best = at }
  }

  best
}
