import arima { Order }
import math
import ../samples { noise, summed }

test "without differencing there's a mean, even if it's 0" {
  half = noise(seed: 1, size: 30)
  model = arima.fit(half + half.map(value => -value), Order { p: each(0, 1), d: 0, q: each(0, 1) })
  expect model.mean is some(mean) and mean.is_near(0.0, 0.1)
  expect arima.fit([0.0; 6], Order { p: 0, d: 0, q: 0 }).mean == 0.0
}

// The textbook AICc of independent normal values around `mean`.
fn plain_aicc(values: [F64], mean: F64, parameters: F64) -> F64 {
  size = F64(values.size)
  variance = values.sum(value => (value - mean).powi(2)) / size
  correction = 2.0 * parameters * (parameters + 1.0) / (size - parameters - 1.0)
  size * ((math.tau * variance).ln() + 1.0) + 2.0 * parameters + correction
}

test "after differencing there's a mean exactly when that lowers the AICc" {
  d = each(1..=3)
  var kept = 0
  for hundredths in -100..100 {
    changes = noise(seed: 1, size: 20).map(change => change + F64(hundredths) / 100.0)
    var series = copy changes
    for _ in 0..d { series = summed([0.0] + series) }

    average = changes.sum() / 20.0
    (with_mean, without) = (plain_aicc(changes, average, 2.0), plain_aicc(changes, 0.0, 1.0))
    model = arima.fit(series, Order { p: 0, d, q: 0 })
    expect (model.mean is not none) == (with_mean < without)
    expect model.aicc.is_near(min(with_mean, without), 1e-8)
    if model.mean is some(mean) {
      expect mean.is_near(average, 1e-10)
      kept += 1
    }
  }

  expect 50 < kept < 150
}

test "an exact fit has no mean if it's exact without one" {
  expect arima.fit([3.0; 6], Order { p: 0, d: 1, q: 0 }).mean is none

  line = arima.fit([1.0, 3.0, 5.0, 7.0, 9.0, 11.0], Order { p: 0, d: 2, q: 0 })
  expect line.mean is none and line.aicc == -F64.infinity()
  expect line.forecast(2).map(each => (each.low, each.high)) == [(13.0, 13.0), (15.0, 15.0)]
}

// Without a mean, the best coefficient is 0.84, and the AICc is 76.49. With one it's 77.74.
test "a mean is dropped if other coefficients do better without it" {
  series: List<F64> = [100, 105, 110, 113, 116, 120, 124, 133, 142, 154, 160, 163, 169, 170, 168]
  model = arima.fit(series, Order { p: 1, d: 1, q: 0 })
  expect model.mean is none
  expect model.ar[0].is_near(0.84, 0.005) and model.aicc.is_near(76.49, 0.005)
}
