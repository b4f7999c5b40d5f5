import arima { Order }
import math
import ../samples { all_near, arma, noise, quickening, seasonal_order, summed }
import ./helpers { figures }

test "without differencing there's a mean, even if it's 0" {
  half = noise(seed: 1, size: 30)
  model = arima.fit(half + half.map(value => -value), Order { p: each(0, 1), d: 0, q: each(0, 1) })
  expect model.mean is some(mean) and mean.is_near(0.0, 0.1)
  expect arima.fit([0.0; 6], Order { p: 0, d: 0, q: 0 }).mean == 0.0
}

// The textbook AICc of independent normal values around `mean`.
fn plain_aicc(values: [F64], mean: F64, parameters: F64) -> F64 {
  size = F64(values.size)
  variance = values.sum(value => (value - mean).powi(2)) / size
  correction = 2.0 * parameters * (parameters + 1.0) / (size - parameters - 1.0)
  size * ((math.tau * variance).ln() + 1.0) + 2.0 * parameters + correction
}

test "after differencing there's a mean exactly when that lowers the AICc" {
  d = each(1..=3)
  var kept = 0
  for hundredths in -100..100 {
    changes = noise(seed: 1, size: 20).map(change => change + F64(hundredths) / 100.0)
    var series = copy changes
    for _ in 0..d { series = summed([0.0] + series) }

    average = changes.sum() / 20.0
    (with_mean, without) = (plain_aicc(changes, average, 2.0), plain_aicc(changes, 0.0, 1.0))
    model = arima.fit(series, Order { p: 0, d, q: 0 })
    expect (model.mean is not none) == (with_mean < without)
    expect model.aicc.is_near(min(with_mean, without), 1e-8)
    if model.mean is some(mean) {
      expect mean.is_near(average, 1e-10)
      kept += 1
    }
  }

  expect 50 < kept < 150
}

test "an exact fit has no mean if it's exact without one" {
  expect arima.fit([3.0; 6], Order { p: 0, d: 1, q: 0 }).mean is none

  line = arima.fit([1.0, 3.0, 5.0, 7.0, 9.0, 11.0], Order { p: 0, d: 2, q: 0 })
  expect line.mean is none and line.aicc == -F64.infinity()
  expect line.forecast(2).map(each => (each.low, each.high)) == [(13.0, 13.0), (15.0, 15.0)]
}

test "rounding doesn't give a straight line a mean at d = 2" {
  line = arima.fit(List.filled_by(30, at => 0.1 * F64(at)), Order { p: 0, d: 2, q: 0 })
  expect line.mean is none and line.aicc == -F64.infinity()
}

// On the highest level, a step is smaller than the rounding of the values, but 30 of them aren't.
test "an exact fit has a mean just when its curve's degree is d" {
  (level, scale) = each((0.0, 0.1), (-7.7, 0.33), (1000.3, -1.3), (1e15, 0.3))
  (degree, d) = each((1, 1), (1, 2), (1, 3), (2, 2), (2, 3), (2, 4))
  for size in 30..40 {
    series = List.filled_by(size, at => level + scale * F64(at).powi(degree))
    model = arima.fit(series, Order { p: 0, d, q: 0 })
    expect model.aicc == -F64.infinity()
    expect (model.mean is not none) == (degree == d)
  }
}

// Without a mean, the best coefficient is 0.84, and the AICc is 76.49. With one it's 77.74.
test "a mean is dropped if other coefficients do better without it" {
  series: List<F64> = [100, 105, 110, 113, 116, 120, 124, 133, 142, 154, 160, 163, 169, 170, 168]
  model = arima.fit(series, Order { p: 1, d: 1, q: 0 })
  expect model.mean is none
  expect model.ar[0].is_near(0.84, 0.005) and model.aicc.is_near(76.49, 0.005)
}

// With a mean, these would score 52.55 and 58.04.
test "a mean is dropped even if it looks clearly needed at its own coefficient" {
  order = Order { p: 1, d: 1, q: 0 }
  first = arima.fit([102, 106, 112, 119, 129, 138, 149, 160, 169, 183], order)
  expect first.mean is none and first.ar[0].is_near(0.97, 0.005) and first.aicc.is_near(50.40, 0.01)

  second = arima.fit([109, 119, 128, 141, 159, 177, 194, 211, 225, 246], order)
  expect second.mean is none and second.aicc.is_near(57.32, 0.01)
}

// The textbook AICc of a first-order autoregression, with no mean or with its best one.
fn plain_lagged_aicc(values: [F64], ar: F64, has_mean: Bool) -> F64 {
  size = F64(values.size)
  inner_total = values[1..values.size - 1].sum()
  best_mean = (values.sum() - ar * inner_total) / (size - ar * (size - 2.0))
  mean = if has_mean { best_mean } else { 0.0 }

  // These are independent, and all have the noise's variance.
  shocks = List.filled_by(values.size, at => {
    if at == 0 {
      (1.0 - ar * ar).sqrt() * (values[0] - mean)
    } else {
      values[at] - mean - ar * (values[at - 1] - mean)
    }
  })

  plain_aicc(shocks, 0.0, parameters: 2.0 + F64(Int(has_mean))) - (1.0 - ar * ar).ln()
}

// The drifts are small, so that the choice is often a close one.
test "no other coefficient scores better, with a mean or without" {
  ar = each(-0.7, 0.6)
  var kept = 0
  for seed in 0..100 {
    changes = arma(seed, size: 30, ar: [ar], ma: []).map(change => change + 0.25 / (1.0 - ar))
    model = arima.fit(summed([0.0] + changes), Order { p: 1, d: 1, q: 0 })
    has_mean = model.mean is not none
    expect model.aicc.is_near(plain_lagged_aicc(changes, model.ar[0], has_mean), 1e-8)
    for hundredths in -98..=98 {
      expect model.aicc <= plain_lagged_aicc(changes, F64(hundredths) / 100.0, not has_mean)
    }

    kept += Int(has_mean)
  }

  expect 25 < kept < 75
}

// Finds the best coefficient to six places, by scanning for two more each time.
fn plain_peak(values: [F64], has_mean: Bool) -> F64 {
  var peak = 0.0
  for step in [1e-2, 1e-4, 1e-6] {
    nearby = List.filled_by(199, at => peak + step * F64(at - 99))
    peak = nearby.min_by(ar => plain_lagged_aicc(values, ar, has_mean)) else panic("there are 199")
  }

  peak
}

// A large drift looks beyond doubt at its own coefficient, but in a short series a coefficient near
// 1 can stand in for it.
test "a fit scores as the better stable choice does, however large its drift" {
  (size, drift) = (each(8, 12), each(3.0, 6.0))
  var kept = 0
  for seed in 0..200 {
    changes = arma(seed, size, ar: [0.9], ma: []).map(change => change + drift)
    var best = F64.infinity()
    for has_mean in [true, false] {
      ar = plain_peak(changes, has_mean)
      if 1.01 * ar.abs() < 1.0 { best = min(best, plain_lagged_aicc(changes, ar, has_mean)) }
    }

    model = arima.fit(summed([0.0] + changes), Order { p: 1, d: 1, q: 0 })
    expect model.aicc.is_near(best, 1e-6)
    kept += Int(model.mean is not none)
  }

  expect 25 < kept < 175
}

// With d = 0, a fit of the changes themselves has to keep its mean.
test "a model never scores worse than it would with a mean" {
  (p, q) = each((1, 0), (2, 0), (0, 1), (0, 2))
  var dropped = 0
  for seed in 0..200 {
    changes =
      arma(seed, size: 40, ar: [-0.5, -0.4][..p], ma: [-0.5, 0.2][..q]).map(change => change + 0.15)
    with_mean = arima.fit(changes, Order { p, d: 0, q }) catch :unstable { continue }
    model = arima.fit(summed([0.0] + changes), Order { p, d: 1, q })
    expect model.aicc <= with_mean.aicc + 1e-6
    dropped += Int(model.mean is none)
  }

  expect dropped > 20
}

// Differencing a line with noise on it puts a root on the unit circle. With no mean that root moves
// off, but only because the model has lost the trend.
test "an order is refused if it's only stable without a mean that it needs" {
  shocks = noise(seed: 3, size: 50)
  series = List.filled_by(50, at => 0.2 * F64(at) + shocks[at])
  expect arima.fit(series, Order { p: 0, d: 1, q: 1 }) fails :unstable
}

// A mean pushes a moving average's estimate toward the unit circle, even where there's no trend.
test "an order that's only unstable with a mean can still be fitted without one" {
  var saved = 0
  for seed in 0..40 {
    changes = arma(seed, size: 50, ar: [], ma: [-0.8])
    _ = arima.fit(changes, Order { p: 0, d: 0, q: 1 }) catch :unstable {
      model = arima.fit(summed([0.0] + changes), Order { p: 0, d: 1, q: 1 }) catch :unstable {
        continue
      }

      expect model.mean is none
      saved += 1
      continue
    }
  }

  expect saved >= 5
}

// Without a mean, an autoregression near 1 can stand in for one, and save its penalty.
test "an order that's stable with a mean is never refused for being unstable without one" {
  for seed in 0..300 {
    changes = arma(seed, size: 12, ar: [0.9], ma: []).map(change => change + 15.0)
    _ = arima.fit(changes, Order { p: 1, d: 0, q: 0 }) catch :unstable { continue }
    expect arima.fit(summed([0.0] + changes), Order { p: 1, d: 1, q: 0 }).order.p == 1
  }
}

// Returns a series whose differences at lag 4 are the changes.
fn summed_by_season(changes: [F64]) -> List<F64> {
  var series: List<F64> = [3, 10, 4, 1]
  for at, change in changes { series.push(series[at] + change) }
  series
}

test "seasonal terms with no difference of either kind have a mean, even if it's 0" {
  half = noise(seed: 1, size: 30)
  model = arima.fit(half + half.map(value => -value), seasonal_order((0, 0, 0), (1, 0, 0), 4))
  expect model.mean is some(mean) and mean.is_near(0.0, 0.1)
}

test "after one seasonal difference there's a mean exactly when that lowers the AICc" {
  var kept = 0
  for hundredths in -100..100 {
    changes = noise(seed: 1, size: 20).map(change => change + F64(hundredths) / 100.0)
    model = arima.fit(summed_by_season(changes), seasonal_order((0, 0, 0), (0, 1, 0), 4))
    is_better = plain_aicc(changes, changes.sum() / 20.0, 2.0) < plain_aicc(changes, 0.0, 1.0)
    expect (model.mean is not none) == is_better
    kept += Int(is_better)
  }

  expect 50 < kept < 150
}

test "a seasonal difference and any second one leave no mean, unless the fit is exact" {
  (d, seasonal_d, has_mean) = each((1, 1, false), (2, 1, false), (0, 2, false), (2, 0, true))
  for spread in [1.0, 0.0] {
    var series = noise(seed: 1, size: 20).map(change => spread * change + 50.0)
    for _ in 0..d { series = summed([0.0] + series) }
    for _ in 0..seasonal_d { series = summed_by_season(series) }

    model = arima.fit(series, seasonal_order((0, d, 0), (0, seasonal_d, 0), 4))
    if spread == 0.0 {
      expect model.mean == 50.0 and model.aicc == -F64.infinity()
    } else {
      expect (model.mean is not none) == has_mean
    }
  }
}

test "a pattern on a level is an exact fit with no mean, whatever its terms" {
  order = seasonal_order((1, each(0, 1), 0), (each(0, 1), 1, each(0, 1)), 4)
  model = arima.fit(summed_by_season([0.0; 19]), order)
  expect model.mean is none and model.aicc == -F64.infinity()
  expect model.forecast(2).map(each => (each.low, each.high)) == [(1.0, 1.0), (3.0, 3.0)]
}

const twice_differenced = Order { p: 0, d: 2, q: 0 }

test "two differences leave no mean on the log scale, though they do on the original" {
  model = arima.fit(quickening, twice_differenced, :log)
  forecasts = model.forecast(12)
  expect model.mean is none
  expect forecasts[0].value.is_near(464.7, 0.1) and forecasts[11].value.is_near(5064.0, 1.0)

  expect arima.fit(quickening, twice_differenced).mean is some(mean) and mean.is_near(7.10, 0.01)
}

test "three differences leave no mean on the log scale either" {
  logged = arima.fit(quickening, Order { p: 0, d: 3, q: 0 }, :log)
  expect logged.mean is none and logged.forecast(1)[0].value.is_near(471.9, 0.1)

  plain = arima.fit(quickening, Order { p: 0, d: 3, q: 0 })
  expect plain.mean is some(mean) and mean.is_near(1.667, 1e-3)
  expect plain.forecast(1)[0].value.is_near(466.7, 0.1)
}

test "an exact fit keeps its mean on the log scale" {
  model = arima.fit([1, 2, 8, 64, 1024, 32768], twice_differenced, :log)
  expect model.aicc == -F64.infinity() and model.mean is some(mean) and mean.is_near(0.693, 1e-3)
}

test "however a series quickens or slows, its forecasts on the log scale settle down" {
  (p, d, curve) = (each(0, 1), each(1, 2), each(-0.002, 0.0005, 0.002))
  shocks = noise(seed: each(0..5), size: 16)
  series = List.filled_by(16, at => 100.0 * (curve * F64(at * at) + 0.0005 * shocks[at]).exp())
  values = arima.fit(series, Order { p, d, q: 0 }, :log).forecast(300, 0.5).map(each => each.value)
  expect (values[299] / values[298]).is_near(values[298] / values[297], 1e-4)
}

test "on the log scale, a series that quickens isn't forecast to quicken for good" {
  report = arima.build(quickening, steps: 1, scale: :log)
  expect report.model.mean is none and report.model.order == Order { p: 1, d: 2, q: 0 }
  expect report.model.aicc.is_near(-54.72, 0.01) and not report.checks.looks_like_noise
  expect all_near(figures(report.forecasts[0]), [470.9, 460.3, 481.7], 0.1)
}
