// Dividing a weight into whole grams, so that rounding never gains or loses one.

// Whether `grams` is less than a gram from `part` in `whole` of `total`.
pub spec fn is_near_share(grams: Int, total: Int, part: Int, whole: Int) -> Bool {
  -whole < total * part - grams * whole < whole
}

// Divides `total` in proportion to `parts`. Every share is rounded down, and then the grams that
// are left go to the shares that lost the most by that.
pub fn share_out(total: Int, parts: [Int]) -> List<Int> {
  require total >= 0 and parts.sum() > 0
  require every part in parts { part >= 0 }
  claim result.size == parts.size and result.sum() == total
  claim every i in 0..parts.size {
    result[i] >= 0 and is_near_share(result[i], total, parts[i], parts.sum())
  }

  whole = parts.sum()
  var shares = List<Int>(), losses = List<Int>()
  for at, part in parts {
    invariant shares.sum() * whole + losses.sum() == total * parts[..at].sum()

    shares.push(total * part / whole)
    losses.push(total * part % whole)
  }

  while shares.sum() < total {
    invariant shares.size == parts.size and losses.size == parts.size
    invariant shares.sum() <= total and losses.sum() == (total - shares.sum()) * whole
    invariant every i in 0..parts.size {
      shares[i] >= 0
        and -whole < losses[i] < whole
        and losses[i] == total * parts[i] - shares[i] * whole
    }

    at = position_of_largest(losses)
    shares[at] += 1
    losses[at] -= whole
  }

  shares
}

// The first one wins a tie.
fn position_of_largest(numbers: [Int]) -> Int {
  require numbers.size > 0
  claim 0 <= result < numbers.size
  claim if numbers.sum() > 0 { numbers[result] > 0 }

  var best = 0
  for at, number in numbers {
    if number > numbers[best] { best = at }
  }

  best
}
