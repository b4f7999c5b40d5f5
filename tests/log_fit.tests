import arima { Forecast, Order }
import ../samples { days, hormone, noise, passengers, quickening, seasonal_order, users }
import ./helpers { mean_only }

test "a model says which scale it's on" {
  expect arima.fit(hormone, mean_only).scale == :original
  scale = each(arima.Scale.all)
  expect arima.fit(hormone, mean_only, scale).scale == scale
}

test "a fit is that of the logarithms, with each forecast converted back" {
  (series, order) = each(
    (hormone, Order { p: 1, d: 0, q: 1 }),
    (users, Order { p: 1, d: 1, q: 1 }),
    (users, Order { p: 2, d: 2, q: 0 }),
    (days, seasonal_order((1, 0, 0), (1, 1, 0), 7)),
    (passengers, seasonal_order((0, 1, 1), (0, 1, 1), 12)),
  )

  model = arima.fit(series, order, :log)
  by_hand = arima.fit(series.map(value => value.ln()), order)
  expect (model.ar, model.ma, model.mean) == (by_hand.ar, by_hand.ma, by_hand.mean)
  expect (model.seasonal_ar, model.seasonal_ma) == (by_hand.seasonal_ar, by_hand.seasonal_ma)
  expect (model.log_likelihood, model.aicc) == (by_hand.log_likelihood, by_hand.aicc)
  expect (model.noise_deviation, model.residuals) == (by_hand.noise_deviation, by_hand.residuals)
  expect model.check_residuals() == by_hand.check_residuals()

  confidence = each(0.5, 0.99)
  expect model.forecast(30, confidence) == by_hand.forecast(30, confidence).map(logs => Forecast {
    value: logs.value.exp(),
    standard_error: logs.value.exp() * logs.standard_error,
    low: logs.low.exp(),
    high: logs.high.exp(),
  })
}

const twice_differenced = Order { p: 0, d: 2, q: 0 }

test "two differences leave no mean on the log scale, though they do on the original" {
  model = arima.fit(quickening, twice_differenced, :log)
  forecasts = model.forecast(12)
  expect model.mean is none
  expect forecasts[0].value.is_near(464.7, 0.1) and forecasts[11].value.is_near(5064.0, 1.0)

  expect arima.fit(quickening, twice_differenced).mean is some(mean) and mean.is_near(7.10, 0.01)
}

test "an exact fit keeps its mean" {
  model = arima.fit([1, 2, 8, 64, 1024, 32768], twice_differenced, :log)
  expect model.aicc == -F64.infinity() and model.mean is some(mean) and mean.is_near(0.693, 1e-3)
}

test "however a series quickens or slows, its forecasts settle to a steady percentage" {
  (p, d, curve) = (each(0, 1), each(1, 2), each(-0.002, 0.0005, 0.002))
  shocks = noise(seed: each(0..5), size: 16)
  series = List.filled_by(16, at => 100.0 * (curve * F64(at * at) + 0.0005 * shocks[at]).exp())
  values = arima.fit(series, Order { p, d, q: 0 }, :log).forecast(300, 0.5).map(each => each.value)
  expect (values[299] / values[298]).is_near(values[298] / values[297], 1e-4)
}

test "a forecast that's too small for a float is 0" {
  model = arima.fit([1e-200, 1e-221, 1e-240, 1e-261, 1e-280], Order { p: 0, d: 1, q: 0 }, :log)
  forecasts = model.forecast(4)
  expect 0.0 < forecasts[0].low < forecasts[0].value < forecasts[0].high
  expect forecasts[3] == Forecast { value: 0.0, standard_error: 0.0, low: 0.0, high: 0.0 }
}

test "three differences leave no mean on the log scale either" {
  logged = arima.fit(quickening, Order { p: 0, d: 3, q: 0 }, :log)
  expect logged.mean is none and logged.forecast(1)[0].value.is_near(471.9, 0.1)

  plain = arima.fit(quickening, Order { p: 0, d: 3, q: 0 })
  expect plain.mean is some(mean) and mean.is_near(1.667, 1e-3)
  expect plain.forecast(1)[0].value.is_near(466.7, 0.1)
}
