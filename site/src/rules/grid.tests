test "the grid doesn't wrap around at its edges" {
  expect neighbors(0) == [1, columns]
  expect neighbors(columns - 1) == [2 * columns - 1, columns - 2]
  expect junction_at(columns, 0) is none and junction_at(0, -1) is none
}

test "a line takes the fewest steps from one end to the other" (from: Junction, to: Junction) {
  line = line_between(from, to)
  expect line.first() == from and line.last() == to and line.size == blocks_apart(from, to) + 1
  for step in 1..line.size { expect blocks_apart(line[step - 1], line[step]) == 1 }
}

test "a diagonal line is a staircase" {
  expect line_between(0, 2 * columns + 2) == [0, 1, columns + 1, columns + 2, 2 * columns + 2]
}
