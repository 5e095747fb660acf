expect apportion(10060, [1000, 2000, 3000]) == [1677, 3353, 5030]
expect apportion(10280, [9900, 100]) == [10177, 103]
expect apportion(7, [5]) == [7]

test "a tie goes to the earlier area" {
  expect apportion(5, [1, 1, 1]) == [2, 2, 1]
  expect apportion(2, [1, 3]) == [1, 1]
  expect apportion(2, [3, 1]) == [2, 0]
}

test "the largest numbers are exact" {
  most = Int.max_value()
  expect apportion(most, [most, most]) == [most / 2 + 1, most / 2]
  expect apportion(most, [1, most]) == [1, most - 1]
}

type SmallPool = Int where 1 <= it <= 20_000
type SmallArea = Int where 1 <= it <= 12  // With so few, remainders often tie.

test "matches R5 done by sorting" (pool: SmallPool, first: SmallArea, rest: List<SmallArea>) {
  var areas: List<Int> = [first]
  for area in rest { areas.push(area) }
  total = areas.sum()

  var expected = areas.map(area => pool * area / total)
  ranked = List.filled_by(areas.size, i => i).sorted_by(i => (-(pool * areas[i] % total), i))
  leftover = pool - expected.sum()
  for i in ranked[..leftover] { expected[i] += 1 }

  expect apportion(pool, areas) == expected
}
