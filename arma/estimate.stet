// Finds the coefficients with the best penalized likelihood, for one pair of orders.
import ../stats/minimize { minimize }
import ../stats/standard { Standard }
import ./burg { partial_autocorrelations }
import ./filter { Likelihood }
import ./process { Partials }

// `shift` is how far the process's mean is from the values' center. It's none if the mean is left
// out, which makes it 0. Everything is in standard units.
pub data Estimate { partials: Partials, shift: F64?, log_likelihood: F64, aicc: F64 }

// Returns none if the optimizer doesn't converge.
pub fn estimate(values: Standard, p: Size, q: Size, needs_mean: Bool) -> Estimate? {
  claim if result is some(found) { found.partials.ar.size == p and found.partials.ma.size == q }
  claim if needs_mean and result is some(found) { found.shift is not none }

  // A constant series has no noise, so its mean fits it exactly. One of zeros needs no mean.
  if values.is_constant() {
    return Estimate {
      partials: partials_at(List.filled(p + q, 0.0), p),
      shift: if needs_mean or values.center != 0.0 { 0.0 } else { none },
      log_likelihood: F64.infinity(),
      aicc: -F64.infinity(),
    }
  }

  size = F64(values.deviations.size)
  best = try minimize(starting_position(values, p, q), position => {
    evaluate(values, partials_at(position, p), needs_mean).aicc / (2.0 * size)
  })

  evaluate(values, partials_at(best.position, p), needs_mean)
}

// From white noise, the climb for a smooth series would overshoot to the unit circle, where the
// likelihood has too few digits left to lead it back.
fn starting_position(values: Standard, p: Size, q: Size) -> List<F64> {
  partial_autocorrelations(values.deviations, p).map(x => x.atanh()) + List.filled(q, 0.0)
}

// Maps any position to partial autocorrelations. An autoregression has no likelihood on the unit
// circle, so tanh keeps it off. A moving average's maximum is often right on it, and sin gets there
// in a few steps.
fn partials_at(position: [F64], p: Size) -> Partials {
  Partials { ar: position[..p].map(x => x.tanh()), ma: position[p..].map(x => x.sin()) }
}

// One pass over the values scores them both with a mean and without, so an order needn't be fitted
// a second time to learn whether the mean is worth its penalty.
fn evaluate(values: Standard, partials: Partials, needs_mean: Bool) -> Estimate {
  claim identical(result.partials, partials)
  claim if needs_mean { result.shift is not none }

  likelihood = Likelihood(partials, values.deviations)
  size = values.deviations.size
  terms = partials.ar.size + partials.ma.size

  shift = likelihood.best_mean()
  with_mean = likelihood.log_at(shift)
  without_mean = likelihood.log_at(-values.center)
  aicc_with = aicc(with_mean, terms + 1, size)
  aicc_without = aicc(without_mean, terms, size)
  if not needs_mean and aicc_without <= aicc_with {
    Estimate { partials, shift: none, log_likelihood: without_mean, aicc: aicc_without }
  } else {
    Estimate { partials, shift, log_likelihood: with_mean, aicc: aicc_with }
  }
}

// Akaike's criterion, corrected for small samples. Lower is better.
fn aicc(log_likelihood: F64, terms: Int, size: Size) -> F64 {
  require size > terms + 2

  parameters = F64(terms + 1)  // The variance is one too.
  2.0 * parameters * F64(size) / (F64(size) - parameters - 1.0) - 2.0 * log_likelihood
}
