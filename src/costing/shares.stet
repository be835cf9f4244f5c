// Divides whole seconds or cents so that none is lost to rounding.

type Whole = Decimal(0)

pub spec type Rounding = down | up

// The part of the total that's due to one weight, out of weights that add up to `whole`.
pub spec fn share(total: Int, weight: Int, whole: Int, rounding: Rounding) -> Int {
  opaque

  claim if total == 0 or weight == 0 or whole == 0 { result == 0 }
  claim if total >= 0 and weight >= 0 { result >= 0 }
  claim if weight == whole and whole > 0 { result == total }

  if whole <= 0 { return 0 }

  match rounding {
    :down => (total * weight).floor_div(whole)
    :up => (total * weight).ceil_div(whole)
  }
}

pub spec fn is_share(part: Int, total: Int, weight: Int, whole: Int) -> Bool {
  share(total, weight, whole, :down) <= part <= share(total, weight, whole, :up)
}

pub proof fn scaling_changes_nothing(total: Int, weight: Int, whole: Int, scale: Int) {
  require scale > 0
  claim share(total, weight * scale, whole * scale, :down) == share(total, weight, whole, :down)
  claim share(total, weight * scale, whole * scale, :up) == share(total, weight, whole, :up)
}

// Shares the total in proportion to the weights. What rounding leaves over goes to the largest
// remainders, and in a tie to the earlier share.
pub fn apportion(total: Int, weights: [Int]) -> List<Int> {
  require total >= 0 and weights.all(weight => weight >= 0)
  claim result.size == weights.size and result.sum() == total
  claim every i in 0..weights.size { result[i] >= 0 }
  claim every i in 0..weights.size {
    if weights[i] == 0 { result[i] == 0 }
  }

  claim if total <= weights.sum() {
    every i in 0..weights.size { result[i] <= weights[i] }
  }

  claim every i in 0..weights.size { is_share(result[i], total, weights[i], weights.sum()) }

  if total == 0 { return List.filled(weights.size, 0) }
  parts = Whole.units(total).split_by_weights(weights) else panic("a total needs a weight to go to")
  parts.map(part => part.units)
}

expect apportion(100, [1, 0, 1, 1]) == [34, 0, 33, 33]
expect apportion(1, [25, 75]) == [0, 1]
expect apportion(0, [0, 0]) == [0, 0]
