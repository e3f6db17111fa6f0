// Divides whole units among cells, so that rounding makes and loses none.

// Each share is in proportion to its weight, to within one unit.
pub fn shares_of(units: Int, weights: [Int]) -> List<Int> {
  proved require units >= 0 and every weight in weights { weight >= 0 }
  require weights.sum() > 0
  claim result.size == weights.size and result.sum() == units
  claim every share in result { share >= 0 }
  claim if units <= weights.sum() {
    every i in 0..result.size { result[i] <= weights[i] }
  }

  whole = weights.sum()
  var shares = List<Int>(), carry = 0
  for done, weight in weights {
    invariant 0 <= carry < whole and shares.sum() * whole + carry == units * weights[..done].sum()

    due = units * weight + carry
    shares.push(due / whole)
    carry = due % whole
  }

  shares
}

test shares_of {
  10, [1, 0, 4] => [2, 0, 8]
  10, [1, 1, 1] => [3, 3, 4]
  1, [5, 5, 5]  => [0, 0, 1]
  0, [2]        => [0]
}
