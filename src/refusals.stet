// Why a valid list may get no roster (R4 and R6), and R6's four tests in their order.
import ./stretches { Stretch }
import ./turns { Farm, Turn }

pub type Refusal =
  | no_water                          // R4: the fills take all the open minutes.
  | too_short(place: Int, Shortfall)  // R6: the first farm in the list that fails this test.

// What each of R6's tests finds, from the first to the last.
pub type Shortfall =
  | share_within_drain  // Its share is no more than its drain. This is judged without the loans.
  | whole_turn_lent     // It has lent its whole turn, or more.
  | turn_within_fill    // The loans leave its turn no longer than its fill.
  | lines_within_fill   // Closures cut its turn so that no line is longer than its fill.

pub fn check_shares(farms: [Farm], shares: [Int]) {
  proved require shares.size == farms.size

  claim succeeds == every i, farm in farms { shares[i] > farm.drain }
  claim if fails {
    fails Refusal.too_short(place, :share_within_drain)
      and 0 <= place < farms.size
      and shares[place] <= farms[place].drain
      and every i in 0..place { shares[i] > farms[i].drain }
  }

  for place, farm in farms {
    if shares[place] <= farm.drain { fail Refusal.too_short(place, :share_within_drain) }
  }
}

pub fn check_lending(turns: [Turn]) {
  claim succeeds == every turn in turns { turn.length > 0 }
  claim if fails {
    fails Refusal.too_short(place, :whole_turn_lent)
      and 0 <= place < turns.size
      and turns[place].length <= 0
      and every i in 0..place { turns[i].length > 0 }
  }

  for place, turn in turns {
    if turn.length <= 0 { fail Refusal.too_short(place, :whole_turn_lent) }
  }
}

pub fn check_turns(farms: [Farm], turns: [Turn]) {
  proved require turns.size == farms.size

  claim succeeds == every i, farm in farms { turns[i].length > farm.fill }
  claim if fails {
    fails Refusal.too_short(place, :turn_within_fill)
      and 0 <= place < farms.size
      and turns[place].length <= farms[place].fill
      and every i in 0..place { turns[i].length > farms[i].fill }
  }

  for place, farm in farms {
    if turns[place].length <= farm.fill { fail Refusal.too_short(place, :turn_within_fill) }
  }
}

// Only a farm that passes this last test is sure to get water. `layout` has each turn's stretches.
pub fn check_lines(farms: [Farm], layout: [List<Stretch>]) {
  proved require layout.size == farms.size

  claim succeeds == every i, farm in farms { gets_water(farm, layout[i]) }
  claim if fails {
    fails Refusal.too_short(place, :lines_within_fill)
      and 0 <= place < farms.size
      and not gets_water(farms[place], layout[place])
      and every i in 0..place { gets_water(farms[i], layout[i]) }
  }

  for place, farm in farms {
    if layout[place].all(stretch => stretch.length <= farm.fill) {
      fail Refusal.too_short(place, :lines_within_fill)
    }
  }
}

spec fn gets_water(farm: Farm, stretches: [Stretch]) -> Bool {
  any stretch in stretches { stretch.length > farm.fill }
}
