test "two passes leave the squares constant" {
  expect difference([1, 4, 9, 16, 25], 2) == Differenced { starts: [1, 3], changes: [2, 2, 2] }
}

test "a change that's added continues the series" {
  var squares = difference([1, 4, 9], 2)
  squares.changes.push(2)
  expect restore(squares) == [1, 4, 9, 16]
}

test "numbers that a float would round come back exactly" {
  series: List<Int> = [Int.max_value(), Int.max_value() - 1, 1 << 62, (1 << 53) + 1]
  expect restore(difference(series, each(0..=4))) == series
}

test "what can't be represented is refused" {
  expect difference([1, 2], 3) fails :too_short
  expect difference([Int.min_value(), 0]) fails :overflow
  expect restore(Differenced { starts: [Int.max_value()], changes: [1] }) fails :overflow
}

test "any series comes back" (values: List<i32>) {
  series = values.map(value => Int(value))
  for times in 0..=min(series.size, 8) { expect restore(difference(series, times)) == series }
}

expect difference([1, 4, 9]) == Differenced { starts: [1], changes: [3, 5] }

test "a series is differenced at a seasonal lag, alone or before an ordinary difference" {
  series: List<Int> = [3, 10, 4, 1, 5, 13, 9, 2, 8]
  alone = difference_seasonally(series, period: 4)
  expect alone.rest.changes == [2, 3, 5, 1, 3] and restore_seasonally(alone) == series

  both = difference_seasonally(series, period: 4, times: 1)
  expect both.rest.changes == [1, 2, -4, 2] and restore_seasonally(both) == series
}

test "a seasonal difference needs one whole season" {
  season = difference_seasonally([3, 10, 4, 1], period: 4)
  expect season.rest.changes.is_empty() and restore_seasonally(season) == [3, 10, 4, 1]
  expect difference_seasonally([3, 10, 4], period: each(4, Int.max_value())) fails :too_short
  expect difference_seasonally([3, 10, 4, 1], period: 4, times: 1) fails :too_short
}

test "only the values that are a season apart have to be near each other" {
  (low, high) = (Int.min_value(), Int.max_value())
  swings = difference_seasonally([low, high, low, high], period: 2)
  expect swings.rest.changes == [0, 0] and restore_seasonally(swings) == [low, high, low, high]
  expect difference_seasonally([low, 0, 1], period: 2) fails :overflow
}

test "any series comes back from a seasonal difference" (values: List<i32>) {
  series = values.map(value => Int(value))
  for period in 1..=min(series.size, 8) {
    for times in 0..=min(series.size - period, 3) {
      expect restore_seasonally(difference_seasonally(series, period, times)) == series
    }
  }
}

expect Period.of(0) is none
