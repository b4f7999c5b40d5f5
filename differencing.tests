import ./samples { all_near, noise, summed }
import ./whole

// These two are on the original scale.
fn steadied(series: [F64], max_d: Size = 5) -> Steadied {
  make_steady(Series(series, 1, :original), max_d, max_seasonal_d: 0)
}

fn differenced(series: [F64], d: Size, period: Period = 1, seasonal_d: Size = 0) -> Differenced {
  difference(Series(series, period, :original), d, seasonal_d)
}

fn passes(series: [F64]) -> Size { steadied(series).series.d() }

test "a series is differenced as often as it was summed" {
  steady = noise(seed: 1, size: 300)
  expect passes(steady) == 0
  expect passes(summed(steady)) == 1
  expect passes(summed(summed(steady))) == 2
}

test "the limit stops it, and the last test says that the series still drifts" {
  found = steadied(summed(summed(noise(seed: 1, size: 300))), max_d: 1)
  expect found.series.d() == 1 and found.drift_tests.map(each => each.is_steady) == [false, false]
}

test "each test is of the series as it was before that pass" {
  steady = noise(seed: 1, size: 300)
  tests = steadied(summed(summed(steady))).drift_tests
  levels = [summed(summed(steady)), summed(steady)[1..], steady[2..]]
  expected = levels.map(level => test_for_drift(level).statistic)
  expect all_near(tests.map(each => each.statistic), expected, 1e-9)
}

test "rounding isn't mistaken for drift or noise" {
  (start, step) = (each(0.0, -7.7, 1000.3), each(0.1, 0.33, -1.3))
  line = steadied(List.filled_by(200, at => start + step * F64(at))).series
  expect line.d() == 1 and line.is_constant()

  parabola = steadied(List.filled_by(200, at => F64(at * at) / 7.0)).series
  expect parabola.d() == 2 and parabola.is_constant()
}

test "small changes on a high level aren't mistaken for rounding" {
  expect not differenced([1e15, 1e15 + 1.0, 1e15, 1e15], 0).is_constant()
}

test "whole numbers are constant just when their exact differences are" (offsets: [Bool; 8]) {
  for level in [0, 1 << 40, 1 << 50, (1 << 53) - 1, -(1 << 53)] {
    series = offsets.map(offset => level + Int(offset))
    for d in 0..=4 {
      exact = whole.difference(series, d).changes
      expect differenced(series.map(value => F64(value)), d).is_constant()
        == exact.all(change => change == exact[0])
    }
  }
}

test "whole numbers past 2^53 may have been rounded" {
  expect differenced(List.filled_by(50, at => 1e16 + 3.0 * F64(at)), 1).is_constant()
}

// Near 1, neighboring floats are one epsilon apart. A blip's second differences are up to twice it.
test "rounding explains a gap of two epsilons, and twice as much after each pass" {
  (d, largest) = each((0, 2), (1, 4), (2, 4))
  for gap in 1..=9 {
    series = [1.0, 1.0, 1.0, 1.0 + F64(gap) * F64.epsilon(), 1.0, 1.0]
    expect differenced(series, d).is_constant() == (gap <= largest)
  }
}

test "a trend that's no more than rounding isn't drift" {
  series = List.filled(20, 1.0) + List.filled(20, 1.0 + F64.epsilon())
  expect not test_for_drift(series).is_steady
  expect steadied(series).drift_tests == [DriftTest { statistic: 0.0, is_steady: true }]
}

test "a series that can't be used is refused" {
  expect passes([1.0, 2.0, 3.0]) fails :too_short(4)
  expect passes([1.0, each(F64.nan(), F64.infinity()), 3.0, 4.0]) fails :not_finite(1)
  expect differenced([1e308, -1e308, 0.0, 0.0, 0.0], 1) fails :overflow
}

test "whole numbers that are held in floats come back exactly" (past: [i32; 8], later: List<i32>) {
  series = (past.map(value => F64(value))) + later.map(value => F64(value))
  for d in 0..=4 {
    future = differenced(series, d).values.last_items(later.size)
    expect undo(differenced(series[..8], d).ends, future) == series[8..]
  }
}

test "seasonal differences come first, and keep the last season of each pass" {
  series: List<F64> = [3, 10, 4, 1, 5, 13, 9, 2, 8]
  expect differenced(series, 0, period: 4, seasonal_d: 1).values == [2.0, 3.0, 5.0, 1.0, 3.0]

  both = differenced(series, 1, period: 4, seasonal_d: 1)
  expect both.values == [1.0, 2.0, -4.0, 2.0]
  expect both.last_seasons == [[13.0, 9.0, 2.0, 8.0]] and both.ends == [3.0]
}

test "a seasonal difference that overflows is refused" {
  expect differenced([1e308, 0.0, -1e308, 0.0, 0.0, 0.0], 0, 2, seasonal_d: 1) fails :overflow
}

test "whole numbers come back exactly from both kinds of pass" (past: [i32; 12], later: List<i32>) {
  series = (past.map(value => F64(value))) + later.map(value => F64(value))
  for (d, period, seasonal_d) in [(0, 2, 1), (0, 7, 1), (2, 5, 1), (0, 4, 2), (1, 3, 2)] {
    future = differenced(series, d, period, seasonal_d).values.last_items(later.size)
    known = differenced(series[..12], d, period, seasonal_d)
    expect undo_seasons(known.last_seasons, undo(known.ends, future)) == series[12..]
  }
}

// Every value after the first season is two epsilons higher, or else every season is.
test "rounding in each place of the season doesn't add up to a rise" {
  step = 2.0 * F64.epsilon()
  level = List.filled_by(36, at => 1.0 + step * F64(Int(at >= 12)))
  expect differenced(level, 0, period: 12, seasonal_d: 1).standardized().center == 0.0

  rising = List.filled_by(60, at => 1.0 + step * F64(at / 12))
  expect differenced(rising, 0, period: 12, seasonal_d: 1).standardized().center > 0.0
}

test "on the log scale, it's the logarithms that are differenced" {
  series: List<F64> = [3, 10, 4, 1, 5, 13, 9, 2, 8]
  found = difference(Series(series, period: 4, scale: :log), 1, seasonal_d: 1)
  by_hand = differenced(series.map(value => value.ln()), 1, period: 4, seasonal_d: 1)
  expect found.scale == :log and found.values == by_hand.values
  expect found.ends == by_hand.ends and found.last_seasons == by_hand.last_seasons
}
