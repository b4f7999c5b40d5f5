import arima { Order }
import ../samples { arma, hormone, noise, summed, users }

test "a random walk carries on by its drift, and spreads by the square root of time" {
  walk = summed(noise(seed: 1, size: 101).map(change => change + 5.0))
  model = arima.fit(walk, Order { p: 0, d: 1, q: 0 })
  for at, forecast in model.forecast(20) {
    steps = F64(at + 1)
    expect forecast.value.is_near(walk[100] + steps * (walk[100] - walk[0]) / 100.0, 1e-9)
    expect forecast.standard_error.is_near(model.noise_deviation * steps.sqrt(), 1e-9)
  }
}

test "an 80% interval holds the true value about that often, after any amount of differencing" {
  d = each(0..=2)
  var hits = [0; 6]
  for seed in 0..300 {
    var series = arma(seed, size: 106, ar: [0.6], ma: [])
    for _ in 0..d { series = summed(series) }
    for at, forecast in arima.fit(series[..100], Order { p: 1, d, q: 0 }).forecast(6, 0.8) {
      hits[at] += Int(forecast.low <= series[100 + at] <= forecast.high)
    }
  }

  expect hits.all(count => 216 <= count <= 264)
}

test "a short forecast is the start of a longer one" {
  model = arima.fit(hormone, Order { p: 3, d: 0, q: 0 })
  steps = each(0..5)
  expect model.forecast(steps) == model.forecast(9)[..steps]
}

test "a change of units changes the forecasts by just as much" {
  (series, unit) = (each(hormone, users), each(1e-200, 0.37, -1.0, 1e200))
  plain = arima.build(series, steps: 5)
  moved = arima.build(series.map(value => unit * (value + 50.0)), steps: 5)
  expect moved.model.order == plain.model.order
  for at, forecast in moved.forecasts {
    expected = plain.forecasts[at]
    expect (forecast.value / unit - 50.0).is_near(expected.value, 1e-3)
    expect (forecast.standard_error / unit.abs()).is_near(expected.standard_error, 1e-3)
  }
}
