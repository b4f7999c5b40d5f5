import ../samples { all_near, arma, hormone, noise }

// These are what R's acf prints.
expect all_near(autocorrelations_of(hormone, 5), [0.576, 0.182, -0.145, -0.175, -0.150], 5e-4)

test "a small case agrees with working it out by hand" {
  checks = check_noise([1.0, -1.0, 1.0, -1.0], terms: 0)
  expect checks.autocorrelations == [-0.75, 0.5, -0.25] and checks.degrees_of_freedom == 3
  expect checks.statistic == 24.0 * (0.5625 / 3.0 + 0.25 / 2.0 + 0.0625 / 1.0)
  expect checks.p_value.is_near(0.02929, 1e-5) and not checks.looks_like_noise
  expect checks.bound.is_near(0.98, 1e-4)
}

// On 200 values, the Ljung-Box test is known to overshoot its 5% a little, at about 6.7%.
test "noise seldom fails" {
  var alarms = 0
  for seed in 0..2000 {
    alarms += Int(not check_noise(noise(seed, 200), 0).looks_like_noise)
  }

  expect 100 <= alarms <= 170
}

test "a pattern that repeats every twelve values is noticed" {
  checks = check_noise(arma(seed: 1, size: 200, ar: [], ma: List.filled(11, 0.0) + [0.8]), terms: 2)
  expect not checks.looks_like_noise and checks.degrees_of_freedom == 22
  expect checks.autocorrelations[11] > checks.bound
}

expect check_noise([0.0; 10], terms: 0).p_value == 1.0
