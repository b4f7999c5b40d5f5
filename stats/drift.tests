import ../samples

// The statistic as the paper defines it.
fn plain_kpss(deviations: [F64], lags: Int) -> F64 {
  size = deviations.size
  var total = 0.0, squared_totals = 0.0, variance = 0.0
  for i, deviation in deviations {
    total += deviation
    squared_totals += total * total
    for j, other in deviations {
      weight = max(1.0 - F64((i - j).abs()) / F64(lags + 1), 0.0)
      variance += weight * deviation * other / F64(size)
    }
  }

  squared_totals / (F64(size * size) * variance)
}

test "the statistic is the paper's" {
  deviations = standardize(samples.noise(seed: 1, size: each(5, 40))).deviations
  lags = each(0, 1, 4, 7)
  expect kpss(deviations, lags).is_near(plain_kpss(deviations, lags), 1e-12)
}

fn deviations_of(values: [F64]) -> List<F64> {
  mean = values.sum() / F64(values.size)
  values.map(value => value - mean)
}

// The sizes are on both sides of each step in 3 √size / 13, rounded down.
test "the number of lags grows with the square root of the size" {
  (size, lags) =
    each((4, 0), (18, 0), (19, 1), (75, 1), (76, 2), (168, 2), (169, 3), (300, 3), (301, 4))
  values = samples.noise(seed: 1, size)
  expect test_for_drift(values).statistic.is_near(plain_kpss(deviations_of(values), lags), 1e-12)
}

test "a growing trend counts as drift once the statistic passes the paper's 0.463" {
  shocks = samples.noise(seed: 1, size: 30)
  var just_under = 0, just_over = 0
  for step in 0..1000 {
    values = List.filled_by(30, at => shocks[at] + F64(at * step) / 10_000.0)
    statistic = plain_kpss(deviations_of(values), lags: 1)
    expect test_for_drift(values).is_steady == (statistic <= 0.463)
    just_under += Int(0.461 < statistic <= 0.463)
    just_over += Int(0.463 < statistic < 0.465)
  }

  expect just_under > 0 and just_over > 0
}

test "about one steady series in twenty is thought to drift" {
  var alarms = 0
  for seed in 0..1000 {
    alarms += Int(not test_for_drift(samples.noise(seed, 100)).is_steady)
  }

  expect 30 <= alarms <= 70
}

test "nearly every random walk is thought to drift" {
  var alarms = 0
  for seed in 0..100 {
    alarms += Int(not test_for_drift(samples.summed(samples.noise(seed, 200))).is_steady)
  }

  expect alarms >= 90
}

test "the units don't matter" {
  values = samples.noise(seed: 2, size: 50)
  unit = each(1e-300, 1e300)
  expect test_for_drift(values.map(value => value * unit)).statistic
    .is_near(test_for_drift(values).statistic, 1e-12)
}

expect test_for_drift([0.1; 30]) == DriftTest { statistic: 0.0, is_steady: true }
