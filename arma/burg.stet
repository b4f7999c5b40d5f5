// Estimates an autoregression directly, by Burg's method, as a place for the optimizer to start.
import math
import ../period { Period }

// A perfect cycle has a partial autocorrelation of 1 or -1, where there's no likelihood.
const largest_partial = 0.999999

// Returns the partial autocorrelations at lags of 1 to `count` periods. The values have to have a
// mean of about 0.
pub fn partial_autocorrelations(values: [F64], count: Size, period: Period = 1) -> List<F64> {
  require count * period < values.size

  claim result.size == count

  // These are the errors in predicting each value from those before it, and from those after it.
  var forward = copy values, backward = copy values, partials = List<F64>()
  for _ in 0..count {
    forward.remove_range(0, period)
    backward.truncate(forward.size)
    squares = math.dot(forward, forward) + math.dot(backward, backward)

    // Where no error is left, another lag has nothing to explain.
    ratio = if squares > 0.0 { 2.0 * math.dot(forward, backward) / squares } else { 0.0 }
    partial = ratio.clamp(-largest_partial, largest_partial)
    partials.push(partial)
    for at in 0..forward.size {
      error = forward[at]
      forward[at] -= partial * backward[at]
      backward[at] -= partial * error
    }
  }

  partials
}
