import arima { Limits, Order }
import ../samples { all_near, arma, hormone, noise, summed, users }

test "the report's forecasts and checks are its model's, at the confidence that was asked for" {
  (confidence, half_width) = each((0.5, 0.67449), (0.8, 1.28155), (0.99, 2.57583))
  report = arima.build(hormone, steps: 3, confidence: confidence)
  expect report.forecasts == report.model.forecast(3, confidence)
  expect report.checks == report.model.check_residuals()
  for forecast in report.forecasts {
    expect ((forecast.high - forecast.value) / forecast.standard_error).is_near(half_width, 1e-5)
  }
}

test "by default p and q go up to 5, d goes up to 2, and intervals are 95%" {
  expect Limits {} == Limits { max_p: 5, max_d: 2, max_q: 5 }

  report = arima.build(summed(summed(summed(noise(seed: 1, size: 100)))), steps: 2)
  expect report.model.order.d == 2 and not report.is_steady()
  expect report.history.map(attempt => attempt.order.p).max() == 5
  expect report.history.map(attempt => attempt.order.q).max() == 5
  expect report.forecasts == report.model.forecast(2, 0.95)
  expect report.forecasts == report.model.forecast(2)
}

test "by default P and Q go up to 2, and D goes up to 1" {
  expect Limits {} == Limits { max_seasonal_p: 2, max_seasonal_d: 1, max_seasonal_q: 2 }
}

// This is noise that has been smoothed four times over, so its four roots are all at 1 / 0.9.
test "a smooth series gets a model that follows it" {
  series = arma(seed: 1, size: 1000, ar: [3.6, -4.86, 2.916, -0.6561], ma: [])
  report = arima.build(series, steps: 1)
  expect report.model.noise_deviation.is_near(1.0, 0.05) and report.checks.looks_like_noise

  model = arima.fit(series, Order { p: 4, d: 0, q: 0 })
  expect all_near(model.ar, [3.6, -4.86, 2.916, -0.6561], 0.15)
}

test "each score in the history is that order's own" {
  for attempt in arima.build(users, 0, Limits { max_p: 2, max_q: 2 }).history {
    expect attempt.outcome == :scored(arima.fit(users, attempt.order).aicc)
  }
}

test "an unstable fit is recorded and passed over, however well it would score" {
  growth = List.filled_by(60, at => F64(1.1).powi(at))
  report = arima.build(growth, 1, Limits { max_p: 1, max_d: 0, max_q: 0 })
  expect report.history[1]
    == arima.Attempt { order: Order { p: 1, d: 0, q: 0 }, outcome: :unstable }
  expect report.model.order == Order { p: 0, d: 0, q: 0 }
  expect not report.is_steady() and not report.checks.looks_like_noise
}

// A perfect cycle's likelihood has no maximum.
test "a fit that doesn't converge is recorded as that, and passed over" {
  cycle = List.filled_by(60, at => F64(at % 3))
  order = Order { p: 5, d: 0, q: 0 }
  expect arima.fit(cycle, order) fails :not_converged

  report = arima.build(cycle, steps: 1)
  expect report.history.has(arima.Attempt { order, outcome: :not_converged })
  expect report.model.order != order
}

test "a trend under heavy noise is carried on" {
  shocks = noise(seed: each(1..=3), size: 100)
  report = arima.build(List.filled_by(100, at => 0.2 * F64(at) + shocks[at]), steps: 50)
  expect report.forecasts[49].value.is_near(0.2 * 149.0, 2.5)
}

test "a short series only gets the orders that it has room for" {
  expect arima.build([1.0, 5.0, 2.0, 4.0], steps: 1).history.size == 1
  expect arima.build([1.0, 5.0, 2.0], steps: 1) fails :too_short(4)
}
