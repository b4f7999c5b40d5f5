// A model on the log scale is that of the logarithms, with its forecasts converted back.
import arima { Forecast, Limits, Order }
import ../samples { all_near, days, hormone, passengers, seasonal_order, users }
import ./helpers { mean_only }

test "a model says which scale it's on" {
  expect arima.fit(hormone, mean_only).scale == :original
  scale = each(arima.Scale.all)
  expect arima.fit(hormone, mean_only, scale).scale == scale
}

test "a fit is that of the logarithms, with each forecast converted back" {
  (series, order) = each(
    (hormone, Order { p: 1, d: 0, q: 1 }),
    (users, Order { p: 1, d: 1, q: 1 }),
    (users, Order { p: 2, d: 2, q: 0 }),
    (days, seasonal_order((1, 0, 0), (1, 1, 0), 7)),
    (passengers, seasonal_order((0, 1, 1), (0, 1, 1), 12)),
  )

  model = arima.fit(series, order, :log)
  by_hand = arima.fit(series.map(value => value.ln()), order)
  expect (model.ar, model.ma, model.mean) == (by_hand.ar, by_hand.ma, by_hand.mean)
  expect (model.seasonal_ar, model.seasonal_ma) == (by_hand.seasonal_ar, by_hand.seasonal_ma)
  expect (model.log_likelihood, model.aicc) == (by_hand.log_likelihood, by_hand.aicc)
  expect (model.noise_deviation, model.residuals) == (by_hand.noise_deviation, by_hand.residuals)
  expect model.check_residuals() == by_hand.check_residuals()

  confidence = each(0.5, 0.99)
  expect model.forecast(30, confidence) == by_hand.forecast(30, confidence).map(logs => Forecast {
    value: logs.value.exp(),
    standard_error: logs.value.exp() * logs.standard_error,
    low: logs.low.exp(),
    high: logs.high.exp(),
  })
}

test "a forecast that's too small for a float is 0" {
  model = arima.fit([1e-200, 1e-221, 1e-240, 1e-261, 1e-280], Order { p: 0, d: 1, q: 0 }, :log)
  forecasts = model.forecast(4)
  expect 0.0 < forecasts[0].low < forecasts[0].value < forecasts[0].high
  expect forecasts[3] == Forecast { value: 0.0, standard_error: 0.0, low: 0.0, high: 0.0 }
}

const falling: List<F64> = [310, 260, 275, 205, 190, 200, 150, 120, 135, 96, 88, 95, 64, 58, 61, 42]

test "a falling series stays above 0 on the log scale" {
  report = arima.build(falling, steps: 6, scale: :log)
  expect report.model.order == Order { p: 2, d: 1, q: 0 }
  expect report.model.mean is some(mean) and mean.is_near(-0.128, 1e-3)
  expect report.model.aicc.is_near(-29.89, 0.01)

  expected = [40.2, 40.7, 28.7, 27.8, 27.3, 19.7]
  expect all_near(report.forecasts.map(each => each.value), expected, 0.1)
  expect all_near([report.forecasts[5].low, report.forecasts[5].high], [16.8, 23.0], 0.1)

  expect arima.build(falling, steps: 6).forecasts[5].value.is_near(-67.4, 0.1)
}

test "the tests, the search and the checks are those of the logarithms" {
  (series, period) = each((hormone, 1), (users, 1), (falling, 3), (days, 7), (passengers, 12))
  limits = each(Limits {}, Limits { max_p: 1, max_d: 0, max_seasonal_d: 0 })
  report = arima.build(series, 5, limits, 0.8, period, :log)
  by_hand = arima.build(series.map(value => value.ln()), 5, limits, 0.8, period)
  expect report.season_test == by_hand.season_test and report.drift_tests == by_hand.drift_tests
  expect report.history == by_hand.history and report.checks == by_hand.checks
  expect report.forecasts.map(each => each.high) == by_hand.forecasts.map(each => each.high.exp())
}
