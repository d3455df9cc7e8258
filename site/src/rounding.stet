// The two ways that a figure is rounded to whole boardings.

// Divides to the nearest whole number, with a half going up.
pub fn divide_rounded(numerator: Int, denominator: Int) -> Int {
  require denominator > 0
  claim if numerator >= 0 { result >= 0 and is_rounded(result, numerator, denominator) }

  (2 * numerator + denominator) / (2 * denominator)
}

// Rounding the running total down, and not each share, makes the shares add up exactly.
pub fn share_by_weight(boardings: Int, weights: [Int]) -> List<Int> {
  claim result.size == weights.size
    and every at, share in result { share == share_at(at, boardings, weights) }

  whole = weights.sum()
  var shares = List<Int>(), through = 0, given = 0
  for at, weight in weights {
    invariant through == weights[..at].sum() and given == handed_out(at, boardings, weights)

    through += weight
    share = running_total(boardings, through, whole) - given
    given += share
    shares.push(share)
  }

  shares
}

// The boardings that have been handed out once `through` of the `whole` weight has had its share.
fn running_total(boardings: Int, through: Int, whole: Int) -> Int {
  claim result == if whole == 0 { 0 } else { boardings * through / whole }

  if whole == 0 { 0 } else { Int(i128(boardings) * through / whole) }
}

// The rest of this file is what those claims go by.

pub spec fn is_rounded(whole: Int, numerator: Int, denominator: Int) -> Bool {
  -denominator < 2 * (whole * denominator - numerator) <= denominator
}

pub spec fn share_at(at: Int, boardings: Int, weights: [Int]) -> Int {
  require 0 <= at < weights.size

  handed_out(at + 1, boardings, weights) - handed_out(at, boardings, weights)
}

// The running total after the first few weights, rounded down.
pub spec fn handed_out(taken: Int, boardings: Int, weights: [Int]) -> Int {
  require 0 <= taken <= weights.size

  if weights.sum() == 0 { 0 } else { boardings * weights[..taken].sum() / weights.sum() }
}

expect [0, 4, 5, 14, 15].map(tenths => divide_rounded(tenths, 10)) == [0, 0, 1, 1, 2]
expect share_by_weight(10, [1, 0, 1, 1]) == [3, 0, 3, 4] and share_by_weight(0, [0, 0]) == [0, 0]
