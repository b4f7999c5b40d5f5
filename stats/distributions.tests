expect normal_half_width(0.01).is_near(0.012533469508069, 1e-12)
expect normal_half_width(0.5).is_near(0.6744897501960817, 1e-12)
expect normal_half_width(0.8).is_near(1.2815515655446004, 1e-12)
expect normal_half_width(0.95).is_near(1.959963984540054, 1e-12)
expect normal_half_width(0.999999).is_near(4.891638475699, 1e-9)

test "the chi-squared tail is 5% at the tables' critical values" {
  (degrees, critical) = each((1, 3.841459), (2, 5.991465), (7, 14.067140), (100, 124.342113))
  expect chi_squared_tail(critical, degrees).is_near(0.05, 1e-7)
}

expect chi_squared_tail(0.0, 4) == 1.0
expect chi_squared_tail(1e9, 23) == 0.0

test "with two degrees of freedom the tail is an exponential, even close to 0" {
  statistic = each(0.001, 0.05, 1.0, 40.0)
  expect chi_squared_tail(statistic, 2).is_near((-statistic / 2.0).exp(), 1e-14)
}

test "rounding never takes the tail past 1" {
  for degrees in 1..=60 {
    for tenths in 1..=50 { expect chi_squared_tail(F64(tenths) / 10.0, degrees) <= 1.0 }
  }
}
