// Works out all that a model says from its coefficients alone, in the series' own units, by the
// textbook's slow formulas. It has to share no code with the package.
import arima { Model, Order, Period }
import math
import random
import ../samples { all_near, arma, product, seasonal_order, spread, summed }

// The weights of e[t], e[t-1], … in x[t].
fn weights_of(ar: [F64], ma: [F64], count: Size) -> List<F64> {
  var weights: List<F64> = [1.0]
  for lag in 1..count {
    var weight = ma.get(lag - 1) else 0.0
    for back in 1..=min(ar.size, lag) { weight += ar[back - 1] * weights[lag - back] }
    weights.push(weight)
  }

  weights
}

// The Cholesky factor of the covariance matrix of `size` values. With no root within 1.01, the
// weights have died out well before the 2,000th.
fn factor_of(ar: [F64], ma: [F64], size: Size) -> List<List<F64>> {
  weights = weights_of(ar, ma, 2000)
  covariances = List.filled_by(size, lag => math.dot(weights[lag..], weights[..2000 - lag]))
  var rows = List<List<F64>>()
  for i in 0..size {
    var row = List<F64>()
    for j in 0..i {
      row.push((covariances[i - j] - math.dot(row, rows[j][..j])) / rows[j][j])
    }

    row.push((covariances[0] - math.dot(row, row)).sqrt())
    rows.push(row)
  }

  rows
}

data Plain { residuals: List<F64>, log_likelihood: F64, ahead: List<F64> }

const steps = 6

fn plain(changes: [F64], ar: [F64], ma: [F64], mean: F64) -> Plain {
  size = changes.size
  factor = factor_of(ar, ma, size + steps)
  var residuals = List<F64>(), log_determinant = 0.0
  for at, change in changes {
    residuals.push((change - mean - math.dot(factor[at][..at], residuals)) / factor[at][at])
    log_determinant += 2.0 * factor[at][at].ln()
  }

  variance = math.dot(residuals, residuals) / F64(size)
  Plain {
    residuals,
    log_likelihood: -0.5 * (F64(size) * ((math.tau * variance).ln() + 1.0) + log_determinant),
    ahead: factor[size..].map(row => mean + math.dot(row[..size], residuals)),
  }
}

// Returns the autoregression that has the same effect as two others, one after the other.
fn in_series(first: [F64], second: [F64]) -> List<F64> {
  polynomial = product([1.0] + first.map(weight => -weight), [1.0] + second.map(weight => -weight))
  polynomial[1..].map(weight => -weight)
}

data Lags { ar: List<F64>, ma: List<F64> }

// Takes the coefficients in the order p, q, P, Q, and gives one for every lag.
fn multiplied_out(order: Order, coefficients: [F64]) -> Lags {
  (ordinary, seasonal) = (coefficients[..order.p + order.q], coefficients[order.p + order.q..])
  seasonal_ma = spread(seasonal[order.seasonal_p..], order.period)
  Lags {
    ar: in_series(ordinary[..order.p], spread(seasonal[..order.seasonal_p], order.period)),
    ma: product([1.0] + ordinary[order.p..], [1.0] + seasonal_ma)[1..],
  }
}

fn coefficients_of(model: Model) -> List<F64> {
  model.ar + model.ma + model.seasonal_ar + model.seasonal_ma
}

// Returns the autoregression that has the same effect as both kinds of differencing.
fn summing_for(order: Order) -> List<F64> {
  var summing = List<F64>()
  for _ in 0..order.d { summing = in_series(summing, [1.0]) }
  for _ in 0..order.seasonal_d { summing = in_series(summing, spread([1.0], order.period)) }
  summing
}

// Carries a series on by these changes, which undoes the order's differences.
fn continued(series: [F64], changes: [F64], order: Order) -> List<F64> {
  summing = summing_for(order)
  var longer = copy series
  for change in changes {
    longer.push(change + math.dot(summing, longer.last_items(summing.size).reversed()))
  }

  longer
}

fn each_order(period: Period) -> Order {
  if period == 1 {
    (p, q) = each((0, 0), (2, 0), (0, 2), (1, 1), (3, 1))
    return Order { p, d: each(0..=2), q }
  }

  (p, q, seasonal_p, seasonal_q) = each((0, 0, 2, 0), (0, 1, 0, 2), (2, 0, 1, 1), (1, 1, 1, 0))
  (d, seasonal_d) = each((0, 0), (1, 0), (0, 1), (1, 1), (0, 2))
  Order { p, d, q, seasonal_p, seasonal_d, seasonal_q, period }
}

data Sample { changes: List<F64>, series: List<F64>, order: Order, unit: F64 }

// The units are far from 1, so that a number that's left in standard units stands out. With period
// 2, the ordinary lags run into the seasonal ones. Every period is less than `steps`.
fn each_sample() -> Sample {
  (period, size, unit, mean) =
    each((1, 60, 5000.0, 0.0), (1, 60, 0.0003, 4.0), (2, 90, 5000.0, 0.0), (5, 90, 0.0003, 0.3))

  order = each_order(period)
  ordinary = [0.6, -0.3, 0.3][..order.p] + [0.4, 0.2][..order.q]
  seasonal = [0.5, -0.3][..order.seasonal_p] + [0.3, 0.2][..order.seasonal_q]
  Lags { ar, ma } = multiplied_out(order, ordinary + seasonal)
  changes = arma(seed: 4, size, ar, ma).map(value => unit * (value + mean))
  start = List.filled_by(summing_for(order).size, at => unit * F64(7 + at * at % 7))
  Sample { changes, series: continued(start, changes, order), order, unit }
}

test "a model's residuals, noise and scores are those of its coefficients" {
  Sample { changes, series, order, unit } = each_sample()
  model = arima.fit(series, order)
  Lags { ar, ma } = multiplied_out(order, coefficients_of(model))
  expected = plain(changes, ar, ma, model.mean else 0.0)
  expect all_near(model.residuals, expected.residuals, 1e-8 * unit)
  expect model.log_likelihood.is_near(expected.log_likelihood, 1e-7)

  size = F64(changes.size)
  count = F64(order.p + order.q + order.seasonal_p + order.seasonal_q + Int(model.mean is not none))
  squares = math.dot(expected.residuals, expected.residuals)
  expect model.noise_deviation.is_near((squares / (size - count)).sqrt(), 1e-8 * unit)

  penalty = 2.0 * (count + 1.0) + 2.0 * (count + 1.0) * (count + 2.0) / (size - count - 2.0)
  expect model.aicc.is_near(penalty - 2.0 * expected.log_likelihood, 1e-6)
}

test "a model's forecasts and intervals are those of its coefficients, with its differences undone" {
  Sample { changes, series, order, unit } = each_sample()
  model = arima.fit(series, order)
  Lags { ar, ma } = multiplied_out(order, coefficients_of(model))
  longer = continued(series, plain(changes, ar, ma, model.mean else 0.0).ahead, order)
  weights = weights_of(in_series(ar, summing_for(order)), ma, steps)

  for at, forecast in model.forecast(steps, confidence: 0.9) {
    value = longer[series.size + at]
    error = model.noise_deviation * math.dot(weights[..at + 1], weights[..at + 1]).sqrt()
    margin = 1.6448536269514722 * error
    found = [forecast.value, forecast.standard_error, forecast.low, forecast.high]
    expect all_near(found, [value, error, value - margin, value + margin], 1e-7 * unit)
  }
}

// Whether a small change to any one coefficient, or to the mean, makes the series less likely.
fn is_at_a_peak(model: Model, changes: [F64], unit: F64) -> Bool {
  count = coefficients_of(model).size
  for at in 0..count + Int(model.mean is not none) {
    for nudge in [-1e-3, 1e-3] {
      var moved = coefficients_of(model), mean = model.mean else 0.0
      if at < count { moved[at] += nudge } else { mean += unit * nudge }
      Lags { ar, ma } = multiplied_out(model.order, moved)
      if not (plain(changes, ar, ma, mean).log_likelihood < model.log_likelihood) { return false }
    }
  }

  true
}

test "a fit is at a peak of the likelihood" {
  Sample { changes, series, order, unit } = each_sample()
  expect is_at_a_peak(arima.fit(series, order), changes, unit)
}

// A price that never moves two days running has no correlation at all between one change and the
// next, so the likelihood is level where the optimizer starts.
test "a fit gets to a peak even if it starts where the likelihood is level" {
  changes: List<F64> = [
    0, 2, 0, -3, 0, 1, 0, -1, 0, 0, 0, 3, 0, -2, 0, 1, 0, 1, 0, -2, 0, 2, 0, -2, 0,
  ]
  (p, q) = each((0, 1), (1, 0), (2, 0), (2, 1))
  model = arima.fit(summed([100.0] + changes), Order { p, d: 1, q })
  expect is_at_a_peak(model, changes, 1.0)
}

// Returns an autoregression whose roots are all from 1.11 to 1.43, and near to one another. Its
// series are smooth, or they swing slowly, or they seesaw.
fn draw_persistent(edit rng: random.Rng, p: Size) -> List<F64> {
  sign = if rng.chance(0.75) { 1.0 } else { -1.0 }
  var polynomial: List<F64> = [1.0]
  while polynomial.size <= p {
    decay = sign * (0.7 + 0.2 * rng.float())
    factor: List<F64> = if polynomial.size < p and rng.chance(0.5) {
      [1.0, -2.0 * decay * (0.6 * rng.float()).cos(), decay * decay]
    } else {
      [1.0, -decay]
    }

    polynomial = product(polynomial, factor)
  }

  polynomial[1..].map(weight => -weight)
}

// The process that made a series is one of those that the fit could have chosen.
fn expect_as_likely_as_its_source(seed: Int, size: Size, order: Order, coefficients: [F64]) {
  Lags { ar, ma } = multiplied_out(order, coefficients)
  series = arma(seed, size, ar, ma)
  expect arima.fit(series, order).log_likelihood >= plain(series, ar, ma, 0.0).log_likelihood
}

test "a stable process is fitted, and at least as well as by its own coefficients" {
  (p, q, seed) = (each(2..=5), each(0, 1), each(0..8))
  var rng = random.new(seed)
  ar = draw_persistent(edit rng, p)
  ma = List.filled_by(q, _ => rng.float() - 0.5)
  expect_as_likely_as_its_source(seed, size: 300, Order { p, d: 0, q }, ar + ma)
}

// Five roots at 1 / 0.85 make the series some 10,000 times the size of its noise, which leaves the
// likelihood with only a few good digits.
test "a fit doesn't stop short where the likelihood has few digits" {
  coefficients = [4.25, -7.225, 6.14125, -2.61003125, 0.4437053125, 1.2, 0.8]
  expect_as_likely_as_its_source(
    seed: each(1, 2),
    size: 300,
    Order { p: 5, d: 0, q: 2 },
    coefficients,
  )
}

test "a smooth seasonal process is fitted, and at least as well as by its own coefficients" {
  (p, (period, seasonal), seed) = (each(1..=4), each((4, 0.8), (12, -0.6), (12, 0.7)), each(0..4))
  var rng = random.new(seed)
  order = seasonal_order((p, 0, 0), (1, 0, 0), period)
  expect_as_likely_as_its_source(seed, size: 200, order, draw_persistent(edit rng, p) + [seasonal])
}

// Its four seasonal roots are all at 1 / 0.9, and its two ordinary ones at 1 / 0.7. The likelihood
// has so few digits that a climb only gets to the top from a good start.
test "a process that's smooth both within and across seasons is fitted" {
  order = seasonal_order((2, 0, 0), (4, 0, 0), each(2, 4))
  coefficients = [1.4, -0.49, 3.6, -4.86, 2.916, -0.6561]
  expect_as_likely_as_its_source(seed: each(0..6), size: 300, order, coefficients)
}
