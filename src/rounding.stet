// Rounds exact shares to whole numbers without changing their total.

// Each share is `numerators[i] / denominator`. They're all rounded down, and then those that lost
// the most are rounded up until they come to `total` again. A share that's at its limit is only
// rounded up if no other can be.
pub fn round_shares(
  numerators: [i128],
  denominator: i128,
  total: Size,
  limits: [Int],
) -> List<Size> {
  proved require limits.size == numerators.size
  proved require denominator > 0 and numerators.sum() == total * denominator
  proved require every numerator in numerators { numerator >= 0 }
  claim result.size == numerators.size and result.sum() == total
  claim every i in 0..result.size {
    -denominator < numerators[i] - result[i] * denominator < denominator
  }

  // If a share was rounded up past its limit, all that were rounded down are at theirs.
  claim every i in 0..result.size {
    if result[i] * denominator > numerators[i] and result[i] == limits[i] + 1 {
      every j in 0..result.size {
        result[j] * denominator >= numerators[j] or result[j] == limits[j]
      }
    }
  }

  var shares = List<Size>(), lost = List<i128>()
  for at, numerator in numerators {
    invariant shares.size == at and lost.size == at
    invariant lost.sum() == numerators[..at].sum() - shares.sum() * denominator
    invariant every i in 0..at {
      lost[i] == numerators[i] - shares[i] * denominator and 0 <= lost[i] < denominator
    }

    shares.push(Size(numerator / denominator))
    lost.push(numerator % denominator)
  }

  positions = List.filled_by(numerators.size, at => at)
  for given in shares.sum()..total {
    invariant shares.size == numerators.size and lost.size == numerators.size
    invariant shares.sum() == given and lost.sum() == (total - given) * denominator
    invariant every i in 0..shares.size {
      lost[i] == numerators[i] - shares[i] * denominator and -denominator < lost[i] < denominator
    }

    invariant every i in 0..shares.size {
      if lost[i] < 0 and shares[i] == limits[i] + 1 {
        every j in 0..shares.size { lost[j] <= 0 or shares[j] == limits[j] }
      }
    }

    neediest = positions.find_max_by(at => (lost[at] > 0, shares[at] != limits[at], lost[at]))
      else panic("what's left was lost by some share")
    shares[neediest] += 1
    lost[neediest] -= denominator
  }

  shares
}

expect round_shares([10, 10, 10], 3, 10, [9, 9, 9]).sum() == 10
expect round_shares([14, 0, 27, 59], 10, 10, [9, 9, 9, 9]) == [1, 0, 3, 6]
expect round_shares([14, 0, 27, 59], 10, 10, [9, 9, 9, 5]) == [2, 0, 3, 5]
expect round_shares([14, 0, 27, 59], 10, 10, [1, 9, 2, 5]) == [1, 0, 3, 6]
expect round_shares([0, 0], 7, 0, [0, 0]) == [0, 0]
