// An autoregressive moving-average process with a mean of 0 and shocks e of variance 1:
//
//     x[t] = ar[0] x[t-1] + ar[1] x[t-2] + … + e[t] + ma[0] e[t-1] + ma[1] e[t-2] + …
//
// A seasonal process multiplies each of those two polynomials by another, which has the same signs
// and counts its lags in whole periods.
import ../period { Period }

// A fit that wants a root on the unit circle only gets near it, so a root has to be beyond this.
const root_margin = 1.01

pub data Process {
  ar: List<F64>,
  ma: List<F64>,
  seasonal_ar: List<F64> = [],
  seasonal_ma: List<F64> = [],
  period: Period = 1,
}

// Each polynomial is tested on its own. In a product, the margin would apply to every step of a
// season, and a long season could hardly have a coefficient at all.
pub fn Process.is_stable(self) -> Bool {
  is_stationary(@ar)
    and is_invertible(@ma)
    and is_stationary(@seasonal_ar)
    and is_invertible(@seasonal_ma)
}

// The same process as an ordinary one, with a coefficient for every lag.
pub data Expanded { ar: List<F64>, ma: List<F64> }

pub fn Process.expanded(take self) -> Expanded {
  Expanded {
    ar: multiplied(take @ar, @seasonal_ar, @period, sign: -1.0),
    ma: multiplied(take @ma, @seasonal_ma, @period, sign: 1.0),
  }
}

// Multiplies two polynomials of the form 1 + sign c[0] z + sign c[1] z² + …, where the seasonal one
// has z to the power of the period in place of z.
fn multiplied(take ordinary: List<F64>, seasonal: [F64], period: Period, sign: F64) -> List<F64> {
  if seasonal.is_empty() { return ordinary }

  var product = ordinary + List.filled(period * seasonal.size, 0.0)
  for season, outer in seasonal {
    lag = period * (season + 1)
    product[lag - 1] += outer
    for at, inner in ordinary { product[lag + at] += sign * outer * inner }
  }

  product
}

// Whether a shock dies out, with a margin.
pub fn is_stationary(ar: [F64]) -> Bool { has_distant_roots(ar) }

// Whether the shocks can be recovered from the values, with a margin.
pub fn is_invertible(ma: [F64]) -> Bool { has_distant_roots(negated(ma)) }

// Whether every root of 1 - c[0] z - c[1] z² - … is beyond the margin. Scaling z moves the margin
// to the unit circle, where the Schur-Cohn test settles it without finding the roots.
fn has_distant_roots(coefficients: [F64]) -> Bool {
  var scaled = List.filled_by(coefficients.size, at => coefficients[at] * root_margin.powi(at + 1))
  for last in reverse 0..coefficients.size {
    if not (scaled[last].abs() < 1.0) { return false }
    scaled = without_last_lag(scaled)
  }

  true
}

// Returns the first weights of e[t], e[t-1], … in x[t].
pub fn Expanded.shock_weights(self, count: Size) -> List<F64> {
  claim result.size == count

  var weights = List<F64>()
  for lag in 0..count {
    direct = if lag == 0 { 1.0 } else if lag <= @ma.size { @ma[lag - 1] } else { 0.0 }
    weights.push(direct + next_value(@ar, weights))
  }

  weights
}

// Returns what an autoregression expects after `past`, taking everything before that to be 0.
pub fn next_value(ar: [F64], past: [F64]) -> F64 {
  claim if is_silent(past) { result == 0.0 or result.is_nan() }

  var total = 0.0
  for at in 0..min(ar.size, past.size) { total += ar[at] * past[past.size - 1 - at] }
  total
}

// A process given by partial autocorrelations. Those between -1 and 1 give exactly the stationary
// and invertible processes, which makes them the form to optimize.
pub data Partials {
  ar: List<F64>,
  ma: List<F64>,
  seasonal_ar: List<F64> = [],
  seasonal_ma: List<F64> = [],
  period: Period = 1,
}

pub fn Partials.count(self) -> Int { @ar.size + @ma.size + @seasonal_ar.size + @seasonal_ma.size }

pub fn Partials.process(self) -> Process {
  Process {
    ar: autoregression(@ar),
    ma: negated(autoregression(@ma)),
    seasonal_ar: autoregression(@seasonal_ar),
    seasonal_ma: negated(autoregression(@seasonal_ma)),
    period: @period,
  }
}

// Returns the covariance of x[t] with x[t], x[t-1], … x[t-last_lag]. `expanded` is this same
// process, which is too slow to work out twice for each likelihood.
pub fn Partials.autocovariances(self, expanded: Expanded, last_lag: Size) -> List<F64> {
  // The process is a moving average of a pure autoregression.
  partials = if @seasonal_ar.is_empty() { @ar } else { partials_of(expanded.ar) }
  inner = autoregression_covariances(partials, last_lag + expanded.ma.size)
  weights = weights_of(expanded.ma)
  List.filled_by(last_lag + 1, lag => {
    var total = 0.0
    for first in weights {
      for second in weights {
        total += first.coefficient * second.coefficient
          * inner[(lag + first.lag - second.lag).abs()]
      }
    }

    total
  })
}

data Weight { lag: Size, coefficient: F64 }

// The weights of a moving average's shocks, without those that are 0, as most of a long season's
// are.
fn weights_of(ma: [F64]) -> List<Weight> {
  var weights = List<Weight>()
  weights.reserve(ma.size + 1)
  weights.push(Weight { lag: 0, coefficient: 1.0 })
  for at, coefficient in ma {
    if coefficient != 0.0 { weights.push(Weight { lag: at + 1, coefficient }) }
  }

  weights
}

fn autoregression_covariances(partials: [F64], last_lag: Size) -> List<F64> {
  // This is the variance that's left unexplained by the lags in `ar`, which starts with none.
  var unexplained = 1.0
  for partial in partials { unexplained /= 1.0 - partial * partial }

  var ar = List<F64>(), covariances: List<F64> = [unexplained]
  for at in 0..last_lag {
    var covariance = next_value(ar, covariances)
    if partials.get(at) is some(partial) {
      covariance += partial * unexplained
      unexplained *= 1.0 - partial * partial
      ar = with_another_lag(ar, partial)
    }

    covariances.push(covariance)
  }

  covariances
}

fn autoregression(partials: [F64]) -> List<F64> {
  claim result.size == partials.size

  var ar = List<F64>()
  for partial in partials { ar = with_another_lag(ar, partial) }
  ar
}

// Undoes `autoregression`.
fn partials_of(ar: [F64]) -> List<F64> {
  var partials = copy ar, shorter = copy ar
  for last in reverse 0..ar.size {
    partials[last] = shorter[last]
    shorter = without_last_lag(shorter)
  }

  partials
}

// One step of the Durbin-Levinson recursion.
fn with_another_lag(ar: [F64], partial: F64) -> List<F64> {
  List.filled_by(ar.size, at => ar[at] - partial * ar[ar.size - 1 - at]) + [partial]
}

// The same step, backward. An autoregression's last coefficient is its last partial.
fn without_last_lag(ar: [F64]) -> List<F64> {
  require not ar.is_empty()

  last = ar.size - 1
  partial = ar[last]
  List.filled_by(last, at => (ar[at] + partial * ar[last - 1 - at]) / (1.0 - partial * partial))
}

fn negated(values: [F64]) -> List<F64> { values.map(value => -value) }

// The values are all 0. NaN is let in, so that this survives being multiplied by anything.
pub spec fn is_silent(values: [F64]) -> Bool {
  every value in values { value == 0.0 or value.is_nan() }
}
