import ../samples { all_near, arma, hormone, noise }

// These are what R's acf prints.
expect all_near(autocorrelations_of(hormone, 5), [0.576, 0.182, -0.145, -0.175, -0.150], 5e-4)

test "a small case agrees with working it out by hand" {
  checks = check_noise([1.0, -1.0, 1.0, -1.0], coefficient_count: 0)
  expect checks.autocorrelations == [-0.75, 0.5, -0.25] and checks.degrees_of_freedom == 3
  expect checks.statistic == 24.0 * (0.5625 / 3.0 + 0.25 / 2.0 + 0.0625 / 1.0)
  expect checks.p_value.is_near(0.02929, 1e-5) and not checks.looks_like_noise
  expect checks.bound.is_near(0.98, 1e-4)
}

test "it takes a lag for each five residuals, up to 24, and leaves three degrees of freedom" {
  (size, coefficient_count, lags) = each(
    (4, 0, 3),
    (19, 0, 3),
    (20, 0, 4),
    (54, 2, 10),
    (55, 2, 11),
    (55, 9, 12),
    (119, 0, 23),
    (120, 0, 24),
    (500, 0, 24),
    (500, 22, 25),
  )
  checks = check_noise(noise(seed: 1, size), coefficient_count)
  expect checks.autocorrelations.size == lags
    and checks.degrees_of_freedom == lags - coefficient_count
}

test "the lags go up to two periods, if that's more than 24" {
  (period, size, lags) = each(
    (52, 200, 40),
    (52, 600, 104),
    (7, 600, 24),
    (12, 600, 24),
    (13, 600, 26),
    (Int.max_value(), 600, 120),
  )
  checks = check_noise(noise(seed: 1, size), coefficient_count: 2, period)
  expect checks.autocorrelations.size == lags and checks.degrees_of_freedom == lags - 2
}

// The statistic as Ljung and Box define it.
fn plain_statistic(values: [F64], lags: Size) -> F64 {
  size = F64(values.size)
  mean = values.sum() / size
  squares = values.sum(value => (value - mean).powi(2))
  var total = 0.0
  for lag in 1..=lags {
    var products = 0.0
    for at in lag..values.size { products += (values[at] - mean) * (values[at - lag] - mean) }
    total += (products / squares).powi(2) / (size - F64(lag))
  }

  size * (size + 2.0) * total
}

// Ten lags less three coefficients leave seven degrees of freedom, whose 5% point is 14.06714.
test "a growing pattern fails once the statistic passes the tables' 5% point" {
  shocks = noise(seed: 1, size: 50)
  var just_under = 0, just_over = 0
  for step in 0..1000 {
    values = List.filled_by(50, at => shocks[at] + F64(at % 2 * step) / 500.0)
    statistic = plain_statistic(values, lags: 10)
    checks = check_noise(values, coefficient_count: 3)
    expect checks.statistic.is_near(statistic, 1e-9)
    expect checks.looks_like_noise == (statistic <= 14.06714)
    just_under += Int(13.9 < statistic <= 14.06714)
    just_over += Int(14.06714 < statistic < 14.2)
  }

  expect just_under > 0 and just_over > 0
}

// On 200 values, the Ljung-Box test is known to overshoot its 5% a little, at about 6.7%.
test "noise seldom fails" {
  var alarms = 0
  for seed in 0..2000 {
    alarms += Int(not check_noise(noise(seed, 200), 0).looks_like_noise)
  }

  expect 100 <= alarms <= 170
}

test "a pattern that repeats every twelve values is noticed" {
  checks = check_noise(
    arma(seed: 1, size: 200, ar: [], ma: List.filled(11, 0.0) + [0.8]),
    coefficient_count: 2,
  )
  expect not checks.looks_like_noise and checks.degrees_of_freedom == 22
  expect checks.autocorrelations[11] > checks.bound
}

expect check_noise([0.0; 10], coefficient_count: 0).p_value == 1.0

test "an error is wild once it's over ten times the median size, in any units" {
  (others, median) = each(([1.0, -2.0, 3.0, -9.0][..], 3.0), ([1.0, -2.0, 3.0, -4.0, 9.0][..], 3.5))
  unit = each(1.0, -1.0, 5e-324, F64(1).ldexp(1018))
  for (extra, expected) in [(0.0, none), (1.0, some(0))] {
    expect find_wild(([10.0 * median + extra] + others).map(size => unit * size)) == expected
  }
}

test "a tie for the largest error goes to the earlier one" {
  sign = each(1.0, -1.0)
  expect find_wild([1.0, sign * 50.0, 1.0, -50.0, 1.0]) == 1
}

test "if most errors are 0, any other is wild" {
  expect find_wild([0.0, 0.0, 1e-300, 0.0]) == 2
  expect find_wild([0.0; 4]) is none
}

expect find_wild([1.7e308, -1.7e308, 1.7e308, -1.6e308]) is none
