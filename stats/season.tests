import ../samples { days, log_passengers, noise, summed }

// The strength as NOTES.md defines it.
fn plain_strength(values: [F64], period: Int) -> F64 {
  half = period / 2
  var groups = List.filled(period, List<F64>())
  if values.size < 3 * period {
    rises = List.filled_by(values.size - period, at => values[at + period] - values[at])
    slope = rises.sum() / F64(rises.size) / F64(period)
    for at, value in values { groups[at % period].push(value - slope * F64(at)) }
  } else {
    for at in half..values.size - half {
      var total = values[at - half..at + half + 1].sum()
      if period % 2 == 0 { total -= (values[at - half] + values[at + half]) / 2.0 }
      groups[at % period].push(values[at] - total / F64(period))
    }
  }

  left = groups.flat_map(group => group)
  within = groups.sum(group => squares_about_mean(group)) / F64(left.size - period)
  1.0 - within / (squares_about_mean(left) / F64(left.size - 1))
}

fn squares_about_mean(values: [F64]) -> F64 {
  mean = values.sum() / F64(values.size)
  values.sum(value => (value - mean).powi(2))
}

test "the well-known series have their strengths" {
  expect test_for_season(log_passengers(), 12, 0.0).strength.is_near(0.927, 1e-3)
  expect test_for_season(days, 7, 0.0).strength.is_near(0.989, 1e-3)
}

test "a growing pattern is seasonal once the plain formula passes a half" {
  (period, extra) = (each(2, 3, 4, 7, 12), each(0, 1, 20))
  walk = summed(noise(seed: 1, size: 3 * period + extra))
  var seasonal = 0
  for step in 0..200 {
    values = List.filled_by(walk.size, at => walk[at] + F64(at % period * step) / 40.0)
    outcome = test_for_season(values, period, 0.0)
    expect outcome.strength.is_near(plain_strength(values, period), 1e-9)
    expect outcome.is_seasonal == (plain_strength(values, period) > 0.5)
    seasonal += Int(outcome.is_seasonal)
  }

  expect 0 < seasonal < 200
}

test "with under three periods, it has to pass 0.9" {
  period = each(3, 4, 7, 12)
  walk = summed(noise(seed: 1, size: each(2 * period, 2 * period + 1, 3 * period - 1)))
  var seasonal = 0
  for step in 0..200 {
    values = List.filled_by(walk.size, at => walk[at] + F64(at % period * step) / 20.0)
    outcome = test_for_season(values, period, 0.0)
    expect outcome.strength.is_near(plain_strength(values, period), 1e-9)
    expect outcome.is_seasonal == (plain_strength(values, period) > 0.9)
    seasonal += Int(outcome.is_seasonal)
  }

  expect 0 < seasonal < 200
}

test "the units don't change the strength" {
  unit = each(1e-300, -1.0, 1.5e306)
  expect test_for_season(days.map(value => unit * value), 7, 0.0).strength.is_near(0.989, 1e-3)

  short = test_for_season(days[..20].map(value => unit * value), 7, 0.0)
  expect short.strength.is_near(plain_strength(days[..20], 7), 1e-9)
}

test "whole numbers show the smallest pattern, and no false one, however steep their trend" {
  (period, slope) = (each(2, 3, 7, 12), each(0, 1, 123_456_789_012_345))
  size = each(2 * period, 3 * period - 1, 40)
  line = List.filled_by(size, at => F64((1 << 51) + slope * at))
  expect test_for_season(line, period, 0.0).strength == 0.0

  spiked = List.filled_by(size, at => line[at] + F64(Int(at % period == 0)))
  expect test_for_season(spiked, period, 0.0).strength == 1.0
}

// With period 2, what's left of a seesaw is the seesaw itself.
test "a pattern that rounding explains has no strength" {
  seesaw = List.filled_by(12, at => F64(at % 2))
  expect test_for_season(seesaw, 2, rounding: 0.5).strength == 0.0
  expect test_for_season(seesaw, 2, rounding: 0.49).strength == 1.0
}

// The line through two periods of a seesaw is level, so that leaves the seesaw too.
test "in a short series, rounding explains half as much again" {
  seesaw = [0.0, 3.0, 0.0, 3.0]
  expect test_for_season(seesaw, 2, rounding: 1.0).strength == 0.0
  expect test_for_season(seesaw, 2, rounding: 0.99).strength == 1.0
}
