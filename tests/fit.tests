import arima { Order }
import ../samples { all_near, arma, days, hormone, log_passengers, noise, seasonal_order, summed }

test "it recovers the process that made a series" {
  changes = arma(seed: 1, size: 3000, ar: [1.2, -0.5], ma: [0.4]).map(change => 3.0 * change + 2.0)
  model = arima.fit(summed(changes), Order { p: 2, d: 1, q: 1 })
  expect all_near(model.ar + model.ma, [1.2, -0.5, 0.4], 0.05)
  expect all_near([model.mean else 0.0, model.noise_deviation], [2.0, 3.0], 0.5)
}

// An order's highest peak is at least as high as that of any order with a term fewer. A fit climbs
// the nearest peak, so it can fall short, and this keeps that rare.
test "an extra term seldom makes a fit less likely" {
  set_time_limit(120s)

  var pairs = 0, shortfalls = 0
  for seed in 0..60 {
    series = arma(seed, size: 100, ar: [0.5], ma: [0.3])
    var likelihoods = Map<(Int, Int), F64>()
    for p in 0..=2 {
      for q in 0..=2 {
        model = arima.fit(series, Order { p, d: 0, q }) catch :unstable { continue }
        likelihoods[(p, q)] = model.log_likelihood
        for smaller in [(p - 1, q), (p, q - 1)] {
          floor = likelihoods.get(smaller) else continue
          pairs += 1
          shortfalls += Int(model.log_likelihood < floor - 1e-6)
        }
      }
    }
  }

  expect pairs > 600 and shortfalls * 100 <= pairs
}

test "the units and the level don't change the coefficients" {
  order = Order { p: 1, d: 0, q: 1 }
  (unit, level) = each((1e-300, 0.0), (1e300, 0.0), (-1.0, 1e9))
  plain = arima.fit(hormone, order)
  moved = arima.fit(hormone.map(value => unit * value + level), order)
  expect all_near(moved.ar + moved.ma, plain.ar + plain.ma, 1e-5)
  expect (moved.noise_deviation / unit.abs()).is_near(plain.noise_deviation, 1e-5)
}

test "a fit with a root at the unit circle is refused" {
  growth = List.filled_by(60, at => F64(1.1).powi(at))
  expect arima.fit(growth, Order { p: 1, d: 0, q: 0 }) fails :unstable

  // Differencing white noise puts a root there.
  expect arima.fit(noise(seed: 3, size: 200), Order { p: 0, d: 1, q: 1 }) fails :unstable
}

test "a seasonal coefficient's margin is counted in whole seasons" {
  model = arima.fit(log_passengers(), seasonal_order((0, 1, 1), (1, 0, 0), 12))
  expect model.is_stable() and all_near(model.seasonal_ar, [0.930], 1e-3)
  expect model.mean is none and model.aicc.is_near(-470.22, 0.01)

  expect arima.fit(days, seasonal_order((1, 0, 0), (0, 1, 1), 7)) fails :unstable
}
