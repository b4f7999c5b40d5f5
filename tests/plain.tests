// Works out all that a model says from its coefficients alone, in the series' own units, by the
// textbook's slow formulas. It has to share no code with the package.
import arima { Order }
import math
import random
import ../samples { all_near, arma, product, seasonal_order, spread, summed }

// The weights of e[t], e[t-1], … in x[t].
fn weights_of(ar: [F64], ma: [F64], count: Size) -> List<F64> {
  var weights: List<F64> = [1.0]
  for lag in 1..count {
    var weight = ma.get(lag - 1) else 0.0
    for back in 1..=min(ar.size, lag) { weight += ar[back - 1] * weights[lag - back] }
    weights.push(weight)
  }

  weights
}

// The Cholesky factor of the covariance matrix of `size` values. With no root within 1.01, the
// weights have died out well before the 2,000th.
fn factor_of(ar: [F64], ma: [F64], size: Size) -> List<List<F64>> {
  weights = weights_of(ar, ma, 2000)
  covariances = List.filled_by(size, lag => math.dot(weights[lag..], weights[..2000 - lag]))
  var rows = List<List<F64>>()
  for i in 0..size {
    var row = List<F64>()
    for j in 0..i {
      row.push((covariances[i - j] - math.dot(row, rows[j][..j])) / rows[j][j])
    }

    row.push((covariances[0] - math.dot(row, row)).sqrt())
    rows.push(row)
  }

  rows
}

data Plain { residuals: List<F64>, log_likelihood: F64, ahead: List<F64> }

const steps = 6

fn plain(changes: [F64], ar: [F64], ma: [F64], mean: F64) -> Plain {
  size = changes.size
  factor = factor_of(ar, ma, size + steps)
  var residuals = List<F64>(), log_determinant = 0.0
  for at, change in changes {
    residuals.push((change - mean - math.dot(factor[at][..at], residuals)) / factor[at][at])
    log_determinant += 2.0 * factor[at][at].ln()
  }

  variance = math.dot(residuals, residuals) / F64(size)
  Plain {
    residuals,
    log_likelihood: -0.5 * (F64(size) * ((math.tau * variance).ln() + 1.0) + log_determinant),
    ahead: factor[size..].map(row => mean + math.dot(row[..size], residuals)),
  }
}

// Returns the autoregression that has the same effect as `ar` and `d` passes of differencing.
fn with_differencing(ar: [F64], d: Size) -> List<F64> {
  var terms = copy ar
  for _ in 0..d {
    (same, earlier) = (terms + [0.0], [-1.0] + terms)
    terms = List.filled_by(same.size, at => same[at] - earlier[at])
  }

  terms
}

data Sample { changes: List<F64>, series: List<F64>, order: Order, unit: F64 }

// The units are far from 1, so that a number that's left in standard units stands out.
fn each_sample() -> Sample {
  (p, q) = each((0, 0), (2, 0), (0, 2), (1, 1), (3, 1))
  (d, (unit, mean)) = (each(0..=2), each((5000.0, 0.0), (0.0003, 4.0)))
  changes = arma(seed: 4, size: 60, ar: [0.6, -0.3, 0.3][..p], ma: [0.4, 0.2][..q])
    .map(value => unit * (value + mean))

  var series = copy changes
  for _ in 0..d { series = summed([7.0 * unit] + series) }
  Sample { changes, series, order: Order { p, d, q }, unit }
}

test "a model's residuals, noise and scores are those of its coefficients" {
  Sample { changes, series, order, unit } = each_sample()
  model = arima.fit(series, order)
  expected = plain(changes, model.ar, model.ma, model.mean else 0.0)
  expect all_near(model.residuals, expected.residuals, 1e-8 * unit)
  expect model.log_likelihood.is_near(expected.log_likelihood, 1e-7)

  terms = F64(order.p + order.q + Int(model.mean is not none))
  squares = math.dot(expected.residuals, expected.residuals)
  expect model.noise_deviation.is_near((squares / (60.0 - terms)).sqrt(), 1e-8 * unit)

  penalty = 2.0 * (terms + 1.0) + 2.0 * (terms + 1.0) * (terms + 2.0) / (60.0 - terms - 2.0)
  expect model.aicc.is_near(penalty - 2.0 * expected.log_likelihood, 1e-6)
}

test "a model's forecasts and intervals are those of its coefficients, on the series' scale" {
  Sample { changes, series, order, unit } = each_sample()
  model = arima.fit(series, order)
  ahead = plain(changes, model.ar, model.ma, model.mean else 0.0).ahead
  summing = with_differencing([], order.d)
  weights = weights_of(with_differencing(model.ar, order.d), model.ma, steps)

  var longer = copy series
  for at, forecast in model.forecast(steps, confidence: 0.9) {
    value = ahead[at] + math.dot(summing, longer.last_items(order.d).reversed())
    longer.push(value)

    error = model.noise_deviation * math.dot(weights[..at + 1], weights[..at + 1]).sqrt()
    margin = 1.6448536269514722 * error
    found = [forecast.value, forecast.standard_error, forecast.low, forecast.high]
    expect all_near(found, [value, error, value - margin, value + margin], 1e-7 * unit)
  }
}

// Whether a small change to any one coefficient, or to the mean, makes the series less likely.
fn is_at_a_peak(model: arima.Model, changes: [F64], unit: F64) -> Bool {
  p = model.ar.size
  terms = model.ar + model.ma + if model.mean is some(mean) { [mean / unit] } else { [] }
  for at in 0..terms.size {
    for nudge in [-1e-3, 1e-3] {
      var moved = copy terms
      moved[at] += nudge
      mean = if model.mean is none { 0.0 } else { unit * moved[terms.size - 1] }
      nearby = plain(changes, moved[..p], moved[p..p + model.ma.size], mean)
      if nearby.log_likelihood >= model.log_likelihood { return false }
    }
  }

  true
}

test "a fit is at a peak of the likelihood" {
  Sample { changes, series, order, unit } = each_sample()
  expect is_at_a_peak(arima.fit(series, order), changes, unit)
}

// A price that never moves two days running has no correlation at all between one change and the
// next, so the likelihood is level where the optimizer starts.
test "a fit gets to a peak even if it starts where the likelihood is level" {
  changes: List<F64> = [
    0, 2, 0, -3, 0, 1, 0, -1, 0, 0, 0, 3, 0, -2, 0, 1, 0, 1, 0, -2, 0, 2, 0, -2, 0,
  ]
  (p, q) = each((0, 1), (1, 0), (2, 0), (2, 1))
  model = arima.fit(summed([100.0] + changes), Order { p, d: 1, q })
  expect is_at_a_peak(model, changes, 1.0)
}

// Returns an autoregression whose roots are all from 1.11 to 1.43, and near to one another. Its
// series are smooth, or they swing slowly, or they seesaw.
fn draw_persistent(edit rng: random.Rng, p: Size) -> List<F64> {
  sign = if rng.chance(0.75) { 1.0 } else { -1.0 }
  var polynomial: List<F64> = [1.0]
  while polynomial.size <= p {
    decay = sign * (0.7 + 0.2 * rng.float())
    factor: List<F64> = if polynomial.size < p and rng.chance(0.5) {
      [1.0, -2.0 * decay * (0.6 * rng.float()).cos(), decay * decay]
    } else {
      [1.0, -decay]
    }

    polynomial = product(polynomial, factor)
  }

  polynomial[1..].map(term => -term)
}

// The process that made a series is one of those that the fit could have chosen.
fn expect_as_likely_as_its_source(seed: Int, ar: [F64], ma: [F64]) {
  series = arma(seed, size: 300, ar, ma)
  model = arima.fit(series, Order { p: ar.size, d: 0, q: ma.size })
  expect model.log_likelihood >= plain(series, ar, ma, 0.0).log_likelihood
}

test "a stable process is fitted, and at least as well as by its own coefficients" {
  (p, q, seed) = (each(2..=5), each(0, 1), each(0..8))
  var rng = random.new(seed)
  ar = draw_persistent(edit rng, p)
  expect_as_likely_as_its_source(seed, ar, ma: List.filled_by(q, _ => rng.float() - 0.5))
}

// Five roots at 1 / 0.85 make the series some 10,000 times the size of its noise, which leaves the
// likelihood with only a few good digits.
test "a fit doesn't stop short where the likelihood has few digits" {
  ar = [4.25, -7.225, 6.14125, -2.61003125, 0.4437053125]
  expect_as_likely_as_its_source(seed: each(1, 2), ar, ma: [1.2, 0.8])
}

// Returns the autoregression that has the same effect as two others, one after the other.
fn in_series(first: [F64], second: [F64]) -> List<F64> {
  polynomial = product([1.0] + first.map(term => -term), [1.0] + second.map(term => -term))
  polynomial[1..].map(term => -term)
}

data Lags { ar: List<F64>, ma: List<F64> }

// Takes the coefficients in the order p, q, P, Q, and gives one for every lag.
fn multiplied_out(order: Order, terms: [F64]) -> Lags {
  (ordinary, seasonal) = (terms[..order.p + order.q], terms[order.p + order.q..])
  seasonal_ma = spread(seasonal[order.seasonal_p..], order.period)
  Lags {
    ar: in_series(ordinary[..order.p], spread(seasonal[..order.seasonal_p], order.period)),
    ma: product([1.0] + ordinary[order.p..], [1.0] + seasonal_ma)[1..],
  }
}

fn terms_of(model: arima.Model) -> List<F64> {
  model.ar + model.ma + model.seasonal_ar + model.seasonal_ma
}

// Returns the autoregression that has the same effect as both kinds of differencing.
fn summing_for(order: Order) -> List<F64> {
  var summing = with_differencing([], order.d)
  for _ in 0..order.seasonal_d { summing = in_series(summing, spread([1.0], order.period)) }
  summing
}

// With period 2, the ordinary lags run into the seasonal ones. Both periods are less than `steps`.
fn each_seasonal_sample() -> Sample {
  (p, q, seasonal_p, seasonal_q) = each((0, 0, 2, 0), (0, 1, 0, 2), (2, 0, 1, 1), (1, 1, 1, 0))
  (d, seasonal_d) = each((0, 0), (1, 0), (0, 1), (1, 1), (0, 2))
  (period, unit, mean) = each((2, 5000.0, 0.0), (5, 0.0003, 0.3))
  order = seasonal_order((p, d, q), (seasonal_p, seasonal_d, seasonal_q), period)
  terms = [0.6, -0.3][..p] + [0.4][..q] + [0.5, -0.3][..seasonal_p] + [0.3, 0.2][..seasonal_q]
  Lags { ar, ma } = multiplied_out(order, terms)
  changes = arma(seed: 4, size: 90, ar, ma).map(value => unit * (value + mean))

  summing = summing_for(order)
  var series = List.filled_by(summing.size, at => unit * F64(at * at % 7))
  for change in changes {
    series.push(change + math.dot(summing, series.last_items(summing.size).reversed()))
  }

  Sample { changes, series, order, unit }
}

test "a seasonal model's residuals, noise and scores are those of its coefficients" {
  Sample { changes, series, order, unit } = each_seasonal_sample()
  model = arima.fit(series, order)
  Lags { ar, ma } = multiplied_out(order, terms_of(model))
  expected = plain(changes, ar, ma, model.mean else 0.0)
  expect all_near(model.residuals, expected.residuals, 1e-8 * unit)
  expect model.log_likelihood.is_near(expected.log_likelihood, 1e-7)

  terms = F64(terms_of(model).size + Int(model.mean is not none))
  squares = math.dot(expected.residuals, expected.residuals)
  expect model.noise_deviation.is_near((squares / (90.0 - terms)).sqrt(), 1e-8 * unit)

  penalty = 2.0 * (terms + 1.0) + 2.0 * (terms + 1.0) * (terms + 2.0) / (90.0 - terms - 2.0)
  expect model.aicc.is_near(penalty - 2.0 * expected.log_likelihood, 1e-6)
}

test "a seasonal model's forecasts and intervals undo both kinds of differencing" {
  Sample { changes, series, order, unit } = each_seasonal_sample()
  model = arima.fit(series, order)
  Lags { ar, ma } = multiplied_out(order, terms_of(model))
  ahead = plain(changes, ar, ma, model.mean else 0.0).ahead
  summing = summing_for(order)
  weights = weights_of(in_series(ar, summing), ma, steps)

  var longer = copy series
  for at, forecast in model.forecast(steps) {
    value = ahead[at] + math.dot(summing, longer.last_items(summing.size).reversed())
    longer.push(value)

    error = model.noise_deviation * math.dot(weights[..at + 1], weights[..at + 1]).sqrt()
    expect all_near([forecast.value, forecast.standard_error], [value, error], 1e-7 * unit)
  }
}

test "a seasonal fit is at a peak of the likelihood" {
  Sample { changes, series, order, .. } = each_seasonal_sample()
  model = arima.fit(series, order)
  for at in 0..terms_of(model).size {
    for nudge in [-1e-3, 1e-3] {
      var moved = terms_of(model)
      moved[at] += nudge
      Lags { ar, ma } = multiplied_out(order, moved)
      expect plain(changes, ar, ma, model.mean else 0.0).log_likelihood < model.log_likelihood
    }
  }
}

test "a smooth seasonal process is fitted, and at least as well as by its own coefficients" {
  (p, (period, seasonal), seed) = (each(1..=4), each((4, 0.8), (12, -0.6), (12, 0.7)), each(0..4))
  var rng = random.new(seed)
  order = seasonal_order((p, 0, 0), (1, 0, 0), period)
  ar = multiplied_out(order, draw_persistent(edit rng, p) + [seasonal]).ar
  series = arma(seed, size: 200, ar, ma: [])
  expect arima.fit(series, order).log_likelihood >= plain(series, ar, [], 0.0).log_likelihood
}

// Its four seasonal roots are all at 1 / 0.9, and its two ordinary ones at 1 / 0.7. The likelihood
// has so few digits that a climb only gets to the top from a good start.
test "a process that's smooth both within and across seasons is fitted" {
  order = seasonal_order((2, 0, 0), (4, 0, 0), each(2, 4))
  ar = multiplied_out(order, [1.4, -0.49, 3.6, -4.86, 2.916, -0.6561]).ar
  series = arma(seed: each(0..6), size: 300, ar, ma: [])
  expect arima.fit(series, order).log_likelihood >= plain(series, ar, [], 0.0).log_likelihood
}
