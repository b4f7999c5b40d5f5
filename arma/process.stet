// An autoregressive moving-average process with a mean of 0 and shocks e of variance 1:
//
//     x[t] = ar[0] x[t-1] + ar[1] x[t-2] + … + e[t] + ma[0] e[t-1] + ma[1] e[t-2] + …

// A fit that wants a root on the unit circle only gets near it, so a root has to be beyond this.
const root_margin = 1.01

pub data Process { ar: List<F64>, ma: List<F64> }

pub fn Process.is_stable(self) -> Bool { is_stationary(@ar) and is_invertible(@ma) }

// Whether a shock dies out, with a margin.
pub fn is_stationary(ar: [F64]) -> Bool { has_distant_roots(ar) }

// Whether the shocks can be recovered from the values, with a margin.
pub fn is_invertible(ma: [F64]) -> Bool { has_distant_roots(negated(ma)) }

// Whether every root of 1 - c[0] z - c[1] z² - … is beyond the margin. Scaling z moves the margin
// to the unit circle, where the Schur-Cohn test settles it without finding the roots.
fn has_distant_roots(coefficients: [F64]) -> Bool {
  var scaled = List.filled_by(coefficients.size, at => coefficients[at] * root_margin.powi(at + 1))
  for last in reverse 0..coefficients.size {
    partial = scaled[last]
    if not (partial.abs() < 1.0) { return false }
    scaled = List.filled_by(last, at => {
      (scaled[at] + partial * scaled[last - 1 - at]) / (1.0 - partial * partial)
    })
  }

  true
}

// Returns the first weights of e[t], e[t-1], … in x[t].
pub fn Process.shock_weights(self, count: Size) -> List<F64> {
  claim result.size == count

  var weights = List<F64>()
  for lag in 0..count {
    direct = if lag == 0 { 1.0 } else if lag <= @ma.size { @ma[lag - 1] } else { 0.0 }
    weights.push(direct + next_value(@ar, weights))
  }

  weights
}

// Returns what an autoregression expects after `past`, taking everything before that to be 0.
pub fn next_value(ar: [F64], past: [F64]) -> F64 {
  var total = 0.0
  for at in 0..min(ar.size, past.size) { total += ar[at] * past[past.size - 1 - at] }
  total
}

// A process given by partial autocorrelations. Those between -1 and 1 give exactly the stationary
// and invertible processes, which makes them the form to optimize.
pub data Partials { ar: List<F64>, ma: List<F64> }

pub fn Partials.process(self) -> Process {
  Process { ar: autoregression(@ar), ma: negated(autoregression(@ma)) }
}

// Returns the covariance of x[t] with x[t], x[t-1], … x[t-last_lag].
pub fn Partials.autocovariances(self, last_lag: Size) -> List<F64> {
  // The process is a moving average of a pure autoregression.
  inner = autoregression_covariances(@ar, last_lag + @ma.size)
  weights: List<F64> = [1.0] + @process().ma
  List.filled_by(last_lag + 1, lag => {
    var total = 0.0
    for i, first in weights {
      for j, second in weights { total += first * second * inner[(lag + i - j).abs()] }
    }

    total
  })
}

fn autoregression_covariances(partials: [F64], last_lag: Size) -> List<F64> {
  // This is the variance that's left unexplained by the lags in `ar`, which starts with none.
  var unexplained = 1.0
  for partial in partials { unexplained /= 1.0 - partial * partial }

  var ar = List<F64>(), covariances: List<F64> = [unexplained]
  for at in 0..last_lag {
    var covariance = next_value(ar, covariances)
    if partials.get(at) is some(partial) {
      covariance += partial * unexplained
      unexplained *= 1.0 - partial * partial
      ar = with_another_lag(ar, partial)
    }

    covariances.push(covariance)
  }

  covariances
}

fn autoregression(partials: [F64]) -> List<F64> {
  claim result.size == partials.size

  var ar = List<F64>()
  for partial in partials { ar = with_another_lag(ar, partial) }
  ar
}

// One step of the Durbin-Levinson recursion.
fn with_another_lag(ar: [F64], partial: F64) -> List<F64> {
  List.filled_by(ar.size, at => ar[at] - partial * ar[ar.size - 1 - at]) + [partial]
}

fn negated(values: [F64]) -> List<F64> { values.map(value => -value) }
