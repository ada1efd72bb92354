// Rounds exact shares to whole numbers without changing their total.

// Each share is `numerators[i] / denominator`. They're all rounded down, and then those that lost
// the most are rounded up until they come to `total` again.
pub fn round_shares(numerators: [i128], denominator: i128, total: Size) -> List<Size> {
  proved require denominator > 0 and numerators.sum() == total * denominator
  proved require every numerator in numerators { numerator >= 0 }
  claim result.size == numerators.size and result.sum() == total
  claim every i in 0..result.size {
    -denominator < numerators[i] - result[i] * denominator < denominator
  }

  var shares = List<Size>(), lost = List<i128>()
  for at, numerator in numerators {
    invariant shares.size == at and lost.size == at
    invariant lost.sum() == numerators[..at].sum() - shares.sum() * denominator
    invariant every i in 0..at {
      lost[i] == numerators[i] - shares[i] * denominator and 0 <= lost[i] < denominator
    }

    shares.push(Size(numerator / denominator))
    lost.push(numerator % denominator)
  }

  for given in shares.sum()..total {
    invariant shares.size == numerators.size and lost.size == numerators.size
    invariant shares.sum() == given and lost.sum() == (total - given) * denominator
    invariant every i in 0..shares.size {
      lost[i] == numerators[i] - shares[i] * denominator and -denominator < lost[i] < denominator
    }

    neediest = lost.find_max_by(amount => amount) else panic("what's left was lost by some share")
    shares[neediest] += 1
    lost[neediest] -= denominator
  }

  shares
}

expect round_shares([10, 10, 10], 3, 10).sum() == 10
expect round_shares([14, 0, 27, 59], 10, 10) == [1, 0, 3, 6]
expect round_shares([0, 0], 7, 0) == [0, 0]
