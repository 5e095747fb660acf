// Works out each farm's share, and how long its turn is before any loan.
import ./refusals { Refusal }
import ./shares { apportion }
import ./week { Minutes }

pub const max_farms = 1000

pub type Area = Int where 1 <= it <= 9_999_999  // In hundredths of an acre.

pub data Farm { area: Area, fill: Minutes, drain: Minutes }

// Both are in minutes.
pub data Turn { share: Int, length: Int }

// Returns each farm's turn in a week with that many open minutes. Fails with a Refusal if R4 or the
// first of R6's tests refuses.
pub fn plan(farms: [Farm], open: Int) -> List<Turn> {
  require 1 <= farms.size <= max_farms, 0 <= open <= week.minutes
  claim never panics
  claim terminates

  spec all_fills = farms.sum(farm => farm.fill)
  spec due =
    apportion(open - all_fills + farms.sum(farm => farm.drain), farms.map(farm => farm.area))

  // P3: it gives turns exactly when neither of those refuses.
  claim succeeds == (all_fills < open and every i, farm in farms { due[i] > farm.drain })

  // P3: they total the open minutes, and each exceeds its fill.
  claim if succeeds {
    result.size == farms.size and result.sum(turn => turn.length) == open
  }

  claim if succeeds {
    every i, farm in farms { result[i].length > farm.fill }
  }

  // Nobody is left with no time, or given more than is open.
  claim if succeeds {
    every turn in result { 1 <= turn.length <= open }
  }

  // R5, and R7 without the loans: each farm gets its own share, with its own credit and debit.
  claim if succeeds {
    every i, farm in farms {
      result[i].share == due[i] and result[i].length == due[i] + farm.fill - farm.drain
    }
  }

  // A refusal gives the right reason, and names the first farm that's short.
  claim (fails Refusal.no_water) == (all_fills >= open)
  claim if fails Refusal.too_short(at, shortfall) {
    shortfall is :share_within_drain
      and 0 <= at < farms.size
      and due[at] <= farms[at].drain
      and every i in 0..at { due[i] > farms[i].drain }
  }

  fills = farms.sum(farm => farm.fill)
  if fills >= open { fail Refusal.no_water }
  pool = open - fills + farms.sum(farm => farm.drain)
  shares = apportion(pool, farms.map(farm => farm.area))
  refusals.check_shares(farms, shares)

  var turns = List<Turn>()
  for at, farm in farms {
    share = shares[at]
    turns.push(Turn { share, length: share + farm.fill - farm.drain })
  }

  turns
}
