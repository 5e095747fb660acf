// Gives the start and the length of each stretch.
fn laid_out(open: [week.Time], lengths: [Int]) -> List<List<(Int, Int)>> {
  layout = lay_out(open, lengths.map(length => Turn { share: length, length }))
  layout.map(stretches => stretches.map(stretch => (Int(stretch.start), Int(stretch.length))))
}

test "a turn that meets a closure pauses, and goes on at the next open minute" {
  expect laid_out([5, 6, 7, 9, 20, 21], [1, 5]) == [[(5, 1)], [(6, 2), (9, 1), (20, 2)]]
}

test "a turn that ends at a closure leaves no empty stretch on either side" {
  expect laid_out([5, 6, 20, 21], [2, 2]) == [[(5, 2)], [(20, 2)]]
}

test "the end of Sunday doesn't break a stretch, unless it's closed" {
  expect laid_out([10078, 10079, 0, 1], [4]) == [[(10078, 4)]]
  expect laid_out([10078, 0, 1], [3]) == [[(10078, 1), (0, 2)]]
}

test "the last stretch is never joined to the first" {
  expect laid_out([5, 6, 3, 4], [4]) == [[(5, 2), (3, 2)]]
}
