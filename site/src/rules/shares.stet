// Divides a whole number into whole parts, in proportion to some weights, and loses nothing to
// rounding. It shares the dough among the patches, and their weight among those that hold it up.
pub fn split(total: Int, weights: [Int]) -> List<Int> {
  proved require total >= 0 and weights.sum() > 0
  proved require every weight in weights { weight >= 0 }
  claim result.size == weights.size and result.sum() == total
  claim every part in result { part >= 0 }

  // Each part is less than 1 away from its exact proportion.
  claim every i, part in result { is_rounding(part, total * weights[i], weights.sum()) }

  whole = weights.sum()
  var parts = List<Int>(), carry = 0
  for at, weight in weights {
    invariant 0 <= carry < whole and parts.sum() * whole + carry == total * weights[..at].sum()

    due = total * weight + carry
    parts.push(due / whole)
    carry = due % whole
  }

  parts
}

pub spec fn is_rounding(part: Int, numerator: Int, denominator: Int) -> Bool {
  numerator - denominator < part * denominator < numerator + denominator
}

expect split(10, [1, 1, 1]) == [3, 3, 4]
expect split(100, [3, 0, 1]) == [75, 0, 25]
expect split(0, [5]) == [0]
