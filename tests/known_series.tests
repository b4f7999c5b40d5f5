// Checks the published series against the models and forecasts that they're known to have.
import arima { Forecast, Order }
import ../samples { all_near, hormone, log_passengers, passengers, seasonal_order, users }
import ./helpers { figures }

// The expected numbers in the next four tests are what R prints for these series.
test "the hormone series gets its well-known fits" {
  first = arima.fit(hormone, Order { p: 1, d: 0, q: 0 })
  expect all_near(first.ar + [first.mean else 0.0], [0.5739, 2.4133], 2e-4)
  expect first.log_likelihood.is_near(-29.38, 0.005)

  third = arima.fit(hormone, Order { p: 3, d: 0, q: 0 })
  expect all_near(third.ar + [third.mean else 0.0], [0.6448, -0.0634, -0.2198, 2.3931], 2e-4)
  expect third.log_likelihood.is_near(-27.09, 0.005)

  mixed = arima.fit(hormone, Order { p: 1, d: 0, q: 1 })
  expect all_near(mixed.ar + mixed.ma + [mixed.mean else 0.0], [0.4522, 0.1982, 2.4101], 2e-4)
  expect mixed.log_likelihood.is_near(-28.76, 0.005)
}

test "the server's users get their well-known fit" {
  model = arima.fit(users, Order { p: 1, d: 1, q: 1 })
  expect all_near(model.ar + model.ma, [0.6504, 0.5256], 2e-4) and model.mean is none
  expect all_near([model.log_likelihood, model.aicc], [-254.15, 514.55], 0.005)
  expect model.noise_deviation.powi(2).is_near(9.995, 0.001)
  expect model.residuals.size == 99
}

test "the hormone series gets its well-known forecasts" {
  forecasts = arima.fit(hormone, Order { p: 3, d: 0, q: 0 }).forecast(5)
  expected = [2.460173, 2.270829, 2.198597, 2.260696, 2.346947]
  expect all_near(forecasts.map(forecast => forecast.value), expected, 1e-4)
}

test "the server's users get their well-known forecasts and intervals" {
  forecasts = arima.fit(users, Order { p: 1, d: 1, q: 1 }).forecast(3)
  expect all_near(forecasts.map(forecast => forecast.value), [218.8805, 218.1524, 217.6789], 1e-3)
  expect all_near([forecasts[0].low, forecasts[0].high], [212.6840, 225.0770], 1e-3)
}

test "the well-known series get the orders that R's auto.arima chooses" {
  report = arima.build(users, steps: 1)
  expect report.model.order == Order { p: 1, d: 1, q: 1 }
  expect report.drift_tests.map(each => each.is_steady) == [false, true] and report.is_steady()
  expect report.checks.looks_like_noise and report.forecasts[0].value.is_near(218.88, 0.01)

  expect arima.build(hormone, steps: 0).model.order == Order { p: 1, d: 0, q: 0 }
}

test "the airline series gets its well-known fit and forecasts" {
  model = arima.fit(log_passengers(), seasonal_order((0, 1, 1), (0, 1, 1), 12))
  expect all_near(model.ma + model.seasonal_ma, [-0.402, -0.557], 1e-3) and model.mean is none
  expect model.aicc.is_near(-483.20, 0.01) and model.residuals.size == 131

  checks = model.check_residuals()
  expect checks.autocorrelations.size == 24 and checks.degrees_of_freedom == 22
  expect checks.p_value.is_near(0.35, 0.01) and checks.looks_like_noise

  forecasts = model.forecast(13)
  chosen = [1, 2, 12, 13].map(step => forecasts[step - 1])
  expect all_near(chosen.map(each => each.value), [6.110, 6.054, 6.168, 6.206], 1e-3)
  expect all_near(chosen.map(each => each.standard_error), [0.037, 0.043, 0.082, 0.091], 1e-3)
}

test "the airline series gets its well-known model" {
  report = arima.build(log_passengers(), steps: 13, period: 12)
  expect "{report.model.order}" == "ARIMA(0,1,1)(0,1,1)[12]"

  // The test above has this model's figures.
  model = arima.fit(log_passengers(), report.model.order)
  expect report.model == model and report.forecasts == model.forecast(13)
  expect report.checks == model.check_residuals()

  expect report.history.size == 17
  expect report.history.last_items(2).map(attempt => attempt.order)
    == [seasonal_order((5, 1, 0), (0, 1, 1), 12), seasonal_order((0, 1, 5), (0, 1, 1), 12)]
}

test "the airline counts get their well-known model" {
  report = arima.build(passengers, steps: 12, period: 12, scale: :log)
  model = report.model
  expect report.season_test is some(outcome) and outcome.strength.is_near(0.927, 1e-3)
  expect "{model.order}" == "ARIMA(0,1,1)(0,1,1)[12]" and model.scale == :log
  expect model.aicc.is_near(-483.20, 0.01) and model.noise_deviation.is_near(0.0370, 1e-4)
  expect all_near(figures(report.forecasts[0]), [450.4, 418.9, 484.3], 0.1)
  expect all_near(figures(report.forecasts[11]), [477.2, 406.2, 560.7], 0.1)
  expect all_near([0, 11].map(at => report.forecasts[at].standard_error), [16.7, 39.2], 0.1)

  expect model == arima.fit(passengers, seasonal_order((0, 1, 1), (0, 1, 1), 12), :log)
  expect all_near(figures(model.forecast(1, 0.8)[0]), [450.4, 429.6, 472.3], 0.1)
}

// The mean absolute error, and how many of the true values are inside their intervals.
fn accuracy(forecasts: [Forecast], actual: [F64]) -> (F64, Int) {
  var error = 0.0, inside = 0
  for at, forecast in forecasts {
    error += (forecast.value - actual[at]).abs()
    inside += Int(forecast.low <= actual[at] <= forecast.high)
  }

  (error / F64(forecasts.size), inside)
}

test "the last two years of the airline counts are forecast better on the log scale" {
  logged = arima.build(passengers[..120], steps: 24, period: 12, scale: :log)
  (error, inside) = accuracy(logged.forecasts, passengers[120..])
  expect error.is_near(39.4, 0.1) and inside == 24

  plain = arima.build(passengers[..120], steps: 24, period: 12)
  (plain_error, plain_inside) = accuracy(plain.forecasts, passengers[120..])
  expect "{plain.model.order}" == "ARIMA(1,1,0)(0,1,0)[12]" and plain.model.scale == :original
  expect plain_error.is_near(68.6, 0.1) and plain_inside == 13
}
