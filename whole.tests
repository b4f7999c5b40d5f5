test "two passes leave the squares constant" {
  expect difference([1, 4, 9, 16, 25], 2) == Differenced { starts: [1, 3], changes: [2, 2, 2] }
}

test "a change that's added continues the series" {
  var squares = difference([1, 4, 9], 2)
  squares.changes.push(2)
  expect restore(squares) == [1, 4, 9, 16]
}

test "numbers that a float would round come back exactly" {
  series: List<Int> = [Int.max_value(), Int.max_value() - 1, 1 << 62, (1 << 53) + 1]
  expect restore(difference(series, each(0..=4))) == series
}

test "what can't be represented is refused" {
  expect difference([1, 2], 3) fails :too_short
  expect difference([Int.min_value(), 0]) fails :overflow
  expect restore(Differenced { starts: [Int.max_value()], changes: [1] }) fails :overflow
}

test "any series comes back" (values: List<i32>) {
  series = values.map(value => Int(value))
  for times in 0..=min(series.size, 8) { expect restore(difference(series, times)) == series }
}

expect difference([1, 4, 9]) == Differenced { starts: [1], changes: [3, 5] }
