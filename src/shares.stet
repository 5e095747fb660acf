// Divides a pool of minutes in proportion to area, by largest remainder (R5).

// Returns each area's share of the pool.
pub fn apportion(pool: Int, areas: [Int]) -> List<Int> {
  require pool > 0, not areas.is_empty(), areas.all(area => area > 0)
  claim never panics
  claim terminates

  // An exact proportion is pool × area ÷ whole. The claims multiply through by whole.
  spec whole = areas.sum()

  // P1: there's one share for each area, they total the pool, and each is less than a minute from
  // its exact proportion.
  claim result.size == areas.size and result.sum() == pool
  claim every i in 0..areas.size { -whole < pool * areas[i] - result[i] * whole < whole }

  // No share is negative, or more than the pool.
  claim every share in result { 0 <= share <= pool }

  // P2: one share is rounded up and another down only if the first has the better right.
  claim every up in 0..areas.size {
    every down in 0..areas.size {
      if result[up] * whole > pool * areas[up] and result[down] * whole <= pool * areas[down] {
        outranks(pool * areas[up] % whole, up, pool * areas[down] % whole, down)
      }
    }
  }

  // P2: a larger area never gets a smaller share.
  claim every i in 0..areas.size {
    every j in 0..areas.size {
      if areas[i] > areas[j] { result[i] >= result[j] }
    }
  }

  // 128 bits hold the total and the products, whatever the pool and the areas.
  var total: i128 = 0
  for at, area in areas {
    invariant total == areas[..at].sum() and at <= total <= at * Int.max_value()

    total += area
  }

  // `owed` is how far each share is below its exact proportion, times the total. That's its
  // remainder at first. It's negative once the share is rounded up, so nobody wins twice.
  var shares = List<Int>(), owed = List<i128>(), leftover = pool
  for at, area in areas {
    invariant shares.size == at and owed.size == at

    // This is what ties the remainders to the claims.
    invariant every i in 0..at { owed[i] == pool * areas[i] - shares[i] * total }
    invariant every i in 0..at { 0 <= owed[i] < total and shares[i] >= 0 }
    invariant 0 <= leftover <= pool and leftover == pool - shares.sum()
    invariant owed.sum() == pool * areas[..at].sum() - shares.sum() * total

    exact = i128(pool) * area
    share = Int(exact / total)
    shares.push(share)
    owed.push(exact % total)
    prove areas[..at + 1].sum() <= total
    prove owed.sum() >= 0
    proof scaling_keeps_order(areas[..at + 1].sum(), total, pool)
    leftover -= share
  }

  while leftover > 0 {
    // Each area keeps its place in both lists, which the other invariants index by.
    invariant shares.size == areas.size and owed.size == areas.size
    invariant every i in 0..areas.size { owed[i] == pool * areas[i] - shares[i] * total }
    invariant every i in 0..areas.size { -total < owed[i] < total and shares[i] >= 0 }
    invariant leftover >= 0 and leftover == pool - shares.sum()
    invariant owed.sum() == leftover * total
    invariant every up in 0..areas.size {
      every down in 0..areas.size {
        if owed[up] < 0 and owed[down] >= 0 { outranks(owed[up] + total, up, owed[down], down) }
      }
    }

    winner = first_largest(owed)

    // While a minute is left, somebody is still owed part of one.
    prove owed[winner] > 0
    shares[winner] += 1
    owed[winner] -= total
    leftover -= 1
  }

  shares
}

// R5's order: the larger remainder first, and the earlier place in a tie.
spec fn outranks(remainder: Int, place: Int, other_remainder: Int, other_place: Int) -> Bool {
  remainder > other_remainder or (remainder == other_remainder and place < other_place)
}

fn first_largest(amounts: [i128]) -> Int {
  require not amounts.is_empty()
  claim 0 <= result < amounts.size
  claim every i in 0..amounts.size {
    i == result or outranks(amounts[result], result, amounts[i], i)
  }

  var best = 0
  for at, amount in amounts {
    if amount > amounts[best] { best = at }
  }

  best
}
