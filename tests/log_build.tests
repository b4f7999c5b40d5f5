import arima { Limits, Order }
import ../samples { all_near, days, hormone, passengers, quickening, users }
import ./helpers { figures }

const falling: List<F64> = [310, 260, 275, 205, 190, 200, 150, 120, 135, 96, 88, 95, 64, 58, 61, 42]

test "a falling series stays above 0 on the log scale" {
  report = arima.build(falling, steps: 6, scale: :log)
  expect report.model.order == Order { p: 2, d: 1, q: 0 }
  expect report.model.mean is some(mean) and mean.is_near(-0.128, 1e-3)
  expect report.model.aicc.is_near(-29.89, 0.01)

  expected = [40.2, 40.7, 28.7, 27.8, 27.3, 19.7]
  expect all_near(report.forecasts.map(each => each.value), expected, 0.1)
  expect all_near([report.forecasts[5].low, report.forecasts[5].high], [16.8, 23.0], 0.1)

  expect arima.build(falling, steps: 6).forecasts[5].value.is_near(-67.4, 0.1)
}

test "a series that quickens isn't forecast to quicken for good" {
  report = arima.build(quickening, steps: 1, scale: :log)
  expect report.model.mean is none and report.model.order == Order { p: 1, d: 2, q: 0 }
  expect report.model.aicc.is_near(-54.72, 0.01) and not report.checks.looks_like_noise
  expect all_near(figures(report.forecasts[0]), [470.9, 460.3, 481.7], 0.1)
}

test "the tests, the search and the checks are those of the logarithms" {
  (series, period) = each((hormone, 1), (users, 1), (falling, 3), (days, 7), (passengers, 12))
  limits = each(Limits {}, Limits { max_p: 1, max_d: 0, max_seasonal_d: 0 })
  report = arima.build(series, 5, limits, 0.8, period, :log)
  by_hand = arima.build(series.map(value => value.ln()), 5, limits, 0.8, period)
  expect report.season_test == by_hand.season_test and report.drift_tests == by_hand.drift_tests
  expect report.history == by_hand.history and report.checks == by_hand.checks
  expect report.forecasts.map(each => each.high) == by_hand.forecasts.map(each => each.high.exp())
}
