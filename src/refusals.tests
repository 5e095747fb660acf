import ./loans { turns_with, village }
import ./stretches { lay_out }

// Returns the lengths of the village's turns, if these loans pass R6's second and third tests.
fn check_loans(values: [Str]) -> List<Int> {
  turns = turns_with(values)
  check_lending(turns)
  check_turns(village.map(listed => listed.farm), turns)
  turns.map(turn => turn.length)
}

test "a farm can't lend its whole turn, and the first such farm in the list is named" {
  minutes = each(3373, 3374, 10079)
  expect check_loans(["Bano,Ali,{minutes}"]) fails Refusal.too_short(1, :whole_turn_lent)
  both = ["Chand,Ali,6000", "Bano,Ali,3373"]
  expect check_loans(both) fails Refusal.too_short(1, :whole_turn_lent)
}

test "what a farm keeps has to outlast its fill" {
  expect check_loans(["Ali,Bano,1676"]) == [31, 5049, 5000]
  expect check_loans(["Ali,Bano,{each(1677, 1706)}"]) fails Refusal.too_short(0, :turn_within_fill)
  expect check_loans(["Chand,Bano,4989"]) == [1707, 8362, 11]
  expect check_loans(["Chand,Bano,4990"]) fails Refusal.too_short(2, :turn_within_fill)
  both = ["Chand,Bano,4990", "Ali,Bano,1677"]
  expect check_loans(both) fails Refusal.too_short(0, :turn_within_fill)
}

// Three farms with these fills, whose stretches have 1 and 3 minutes, 2 and 2, and 3 and 1.
fn check_three(fills: [Int]) {
  turns = List.filled(3, Turn { share: 1, length: 4 })
  layout = lay_out([0, 2, 3, 4, 5, 6, 8, 9, 10, 11, 12, 14], turns)
  check_lines(fills.map(fill => Farm { area: 1, fill, drain: 0 }), layout)
}

test "one stretch that's longer than the fill is enough, and the first farm with none is named" {
  expect check_three([2, 1, 2]) succeeds
  expect check_three([3, 1, 2]) fails Refusal.too_short(0, :lines_within_fill)
  expect check_three([2, 2, 3]) fails Refusal.too_short(1, :lines_within_fill)
  expect check_three([2, 1, 3]) fails Refusal.too_short(2, :lines_within_fill)
}
