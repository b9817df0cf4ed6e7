// Sharing a year's wood around the edge. It's all in whole units, so that none is lost to rounding.

// What one place on the edge asks for. Only the proportions between appetites matter.
pub data Bid { is_living: Bool, appetite: u32 }

// Gives out all of the wood, and gives it only to the living.
pub fn among_living(wood: Size, bids: [Bid]) -> List<Size> {
  require bids.any(bid => bid.is_living)
  claim result.size == bids.size
  claim result.sum() == wood
  claim every i in 0..bids.size { bids[i].is_living or result[i] == 0 }

  appetites = bids.map(bid => if bid.is_living { Size(bid.appetite) } else { Size(0) })
  if appetites.sum() > 0 { return in_proportion(wood, appetites) }

  // Nothing that lives is hungry, but the wood still has to go somewhere.
  in_proportion(wood, bids.map(bid => if bid.is_living { Size(1) } else { Size(0) }))
}

// What's left over from rounding each share down is carried on to the next.
fn in_proportion(total: Size, weights: [Size]) -> List<Size> {
  require weights.sum() > 0
  claim result.size == weights.size
  claim result.sum() == total
  claim every i in 0..weights.size { weights[i] > 0 or result[i] == 0 }

  // Each share is less than one unit from its exact proportion.
  claim every i in 0..weights.size {
    -weights.sum() < result[i] * weights.sum() - total * weights[i] < weights.sum()
  }

  whole = weights.sum()
  var shares = List<Size>(), carry = 0
  for at, weight in weights {
    invariant 0 <= carry < whole and shares.sum() * whole + carry == total * weights[..at].sum()

    due = total * weight + carry
    shares.push(due / whole)
    carry = due % whole
  }

  shares
}
