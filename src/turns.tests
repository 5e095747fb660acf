fn farm(area: Area, fill: Minutes, drain: Minutes) -> Farm { Farm { area, fill, drain } }

test "the spec's first example" {
  turns = plan([farm(1000, 30, 0), farm(2000, 20, 0), farm(3000, 10, 40)], 10080)
  expect turns.map(turn => turn.share) == [1677, 3353, 5030]
  expect turns.map(turn => turn.length) == [1707, 3373, 5000]
}

test "the fills have to leave a minute, whatever drains" {
  expect plan([farm(1, 10079, 0)], 10080) == [Turn { share: 1, length: 10080 }]
  expect plan([farm(1, 5040, 0), farm(1, 5040, 60)], 10080) fails Refusal.no_water
}

test "a share has to exceed its drain" {
  expect plan([farm(9900, 0, 0), farm(100, 0, 101)], 10080)[1] == Turn { share: 102, length: 1 }
  farms = [farm(9900, 0, 0), farm(100, 0, 102)]
  expect plan(farms, 10080) fails Refusal.too_short(1, :share_within_drain)
}

test "a share of nothing is too short, and the first such farm is named" {
  farms = [farm(9_999_999, 0, 0), farm(1, 5, 0), farm(1, 0, 0)]
  expect plan(farms, 10080) fails Refusal.too_short(1, :share_within_drain)
}

test "the most farms, with the largest areas and drains" {
  turns = plan(List.filled(1000, farm(9_999_999, 0, 10079)), 10080)
  expect turns[79] == Turn { share: 10090, length: 11 }
  expect turns[80] == Turn { share: 10089, length: 10 }
}

test "with a day closed, everyone bears the loss by acreage" {
  turns = plan([farm(1000, 30, 0), farm(2000, 20, 0), farm(3000, 10, 40)], 8640)
  expect turns.map(turn => turn.share) == [1437, 2873, 4310]
  expect turns.map(turn => turn.length) == [1467, 2893, 4280]
}

test "the fills have to leave an open minute" {
  expect plan([farm(1, 59, 0)], 60) == [Turn { share: 1, length: 60 }]
  expect plan([farm(1, 60, 5)], 60) fails Refusal.no_water
  expect plan([farm(1, 0, each(0, 5))], 0) fails Refusal.no_water
}
