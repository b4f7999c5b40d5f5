// Predicts each value of a process from all those before it. The errors give the exact Gaussian
// likelihood, with nothing assumed about the values before the first.
//
// This is a Kalman filter whose state is the predictions of the next values, as far as the longest
// lag. It follows the change in the state's covariance, which has rank one, and not the matrix
// itself (Mélard, 1984), so a step takes time in proportion to that lag and not to its square.
import math
import ./process { Partials, is_silent, next_value }

// The gain moves by the square of `change`, so below this it no longer moves in an F64.
const settled_change = 1e-20

// The part of the filter that doesn't depend on the values.
type Gain {
  ar: List<F64>,
  // The variance of the next error, and its covariance with each of the values after it.
  variance: F64,
  covariances: List<F64>,
  change: List<F64>,
  // These are worked out from the variance, and only when it changes.
  precision: F64,
  log_variance: F64,
  is_settled: Bool = false,
}

fn Gain.new(partials: Partials) -> Gain {
  process = partials.process().expanded()
  longest_lag = max(max(process.ar.size, process.ma.size), 1)
  covariances = partials.autocovariances(process, longest_lag)
  Gain {
    ar: process.ar,
    variance: covariances[0],
    covariances: covariances[1..],
    change: covariances[1..],
    precision: 1.0 / covariances[0],
    log_variance: covariances[0].ln(),
  }
}

fn Gain.advance(edit self) {
  ratio = @change[0] * @precision
  last = next_value(@ar, @change)
  for at in 0..@change.size {
    shifted = @change.get(at + 1) else last
    @change[at] = shifted - ratio * @covariances[at]
    @covariances[at] -= ratio * shifted
  }

  @variance *= 1.0 - ratio * ratio
  @precision = 1.0 / @variance
  @log_variance = @variance.ln()
  @is_settled = math.dot(@change, @change) < settled_change
}

// Moves the predictions in `ahead` past `value`, and returns the error that they made on it.
inline fn Gain.observe(self, edit ahead: [F64], value: F64) -> F64 {
  error = value - ahead[0]
  weight = error * @precision
  last = next_value(@ar, ahead)
  for at in 0..ahead.size {
    ahead[at] = (ahead.get(at + 1) else last) + weight * @covariances[at]
  }

  error
}

// The likelihood of some values, as a function of their mean. Errors are linear in the values, so
// filtering a series of ones beside them gives the errors for every mean at once.
pub type Likelihood { size: Size, log_variances: F64, squares: F64, cross: F64, unit_squares: F64 }

pub fn Likelihood.new(partials: Partials, values: [F64]) -> Likelihood {
  var gain = Gain(partials)
  var ahead = List.filled(gain.change.size, 0.0), unit_ahead = List.filled(gain.change.size, 0.0)
  var log_variances = 0.0, squares = 0.0, cross = 0.0, unit_squares = 0.0
  for value in values {
    error = gain.observe(edit ahead, value)
    unit_error = gain.observe(edit unit_ahead, 1.0)
    log_variances += gain.log_variance
    squares += error * error * gain.precision
    cross += error * unit_error * gain.precision
    unit_squares += unit_error * unit_error * gain.precision
    if not gain.is_settled { gain.advance() }
  }

  Likelihood { size: values.size, log_variances, squares, cross, unit_squares }
}

pub fn Likelihood.best_mean(self) -> F64 { @cross / @unit_squares }

// Returns the log-likelihood at this mean, and at the best variance of the shocks for it.
pub fn Likelihood.log_at(self, mean: F64) -> F64 {
  size = F64(@size)
  variance = (@squares - mean * (2.0 * @cross - mean * @unit_squares)) / size
  -0.5 * (size * ((math.tau * variance).ln() + 1.0) + @log_variances)
}

// `residuals` has the error on each value, scaled to the variance of a shock, since the first few
// predictions have less to go on. `ahead` predicts the values after the last, as far as any past
// shock reaches directly, and from there the autoregression carries on alone.
pub data Filtered { residuals: List<F64>, ahead: List<F64> }

// The values have to have had their mean taken off.
pub fn filter(partials: Partials, values: [F64]) -> Filtered {
  claim result.residuals.size == values.size
  claim if is_silent(values) { is_silent(result.residuals) and is_silent(result.ahead) }

  var gain = Gain(partials), residuals = List<F64>()
  var ahead = List.filled(gain.change.size, 0.0)
  for value in values {
    residuals.push(gain.observe(edit ahead, value) * gain.precision.sqrt())
    if not gain.is_settled { gain.advance() }
  }

  Filtered { residuals, ahead }
}
