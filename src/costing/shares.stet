// Divides whole seconds or cents so that none is lost to rounding.

type Whole = Decimal(0)

// Shares the total in proportion to the weights. What rounding leaves over goes to the largest
// remainders, and in a tie to the earlier share.
pub fn apportion(total: Int, weights: [Int]) -> List<Int> {
  require total >= 0 and weights.all(weight => weight >= 0)
  claim result.size == weights.size and result.sum() == total
  claim every i in 0..weights.size { result[i] >= 0 }
  claim every i in 0..weights.size {
    if weights[i] == 0 { result[i] == 0 }
  }

  claim if total <= weights.sum() {
    every i in 0..weights.size { result[i] <= weights[i] }
  }

  if total == 0 { return List.filled(weights.size, 0) }
  parts = Whole.units(total).split_by_weights(weights) else panic("a total needs a weight to go to")
  parts.map(part => part.units)
}

expect apportion(100, [1, 0, 1, 1]) == [34, 0, 33, 33]
expect apportion(1, [25, 75]) == [0, 1]
expect apportion(0, [0, 0]) == [0, 0]
