// Finds the coefficients with the best penalized likelihood, for one order.
import ../order { Order }
import ../stats/minimize { minimize }
import ../stats/standard { Standard }
import ./burg { partial_autocorrelations }
import ./filter { Likelihood }
import ./process { Partials, next_value }

// Where a mean lowers the AICc by this much, a climb without one would only creep toward a unit
// root. In 48,000 trials, no such climb won from more than 47 behind.
const decisive_gain = 100.0

// `shift` is how far the process's mean is from the values' center. It's none if the mean is left
// out, which makes it 0. Everything is in standard units.
pub data Estimate { partials: Partials, shift: F64?, log_likelihood: F64, aicc: F64 }

// Whether a model has a mean. An exact fit has one if it needs it, even where it's `:unwanted`.
pub type MeanRule = required | if_better | unwanted

// Returns none if the optimizer doesn't converge.
pub fn estimate(values: Standard, order: Order, mean_rule: MeanRule) -> Estimate? {
  claim if result is some(found) { has_order(found.partials, order) }
  claim if mean_rule is :required and result is some(found) { found.shift is not none }
  claim if mean_rule is :unwanted and result is some(found) {
    found.shift is none or values.is_constant()
  }

  claim if values.is_constant() {
    result is some(found)
      and found.aicc == -F64.infinity()
      and (found.shift else values.center) == 0.0
  }

  // A constant series has no noise, so its mean fits it exactly. One of zeros needs no mean.
  if values.is_constant() {
    return Estimate {
      partials: partials_at(List.filled(order.coefficient_count(), 0.0), order),
      shift: if mean_rule is :required or values.center != 0.0 { 0.0 } else { none },
      log_likelihood: F64.infinity(),
      aicc: -F64.infinity(),
    }
  }

  start = starting_position(values, order)
  if mean_rule is :unwanted { return climb(values, start, order, has_mean: false) }

  // A mean changes which coefficients are best, so each choice is judged at its own peak.
  with_mean = climb(values, start, order, has_mean: true)
  if mean_rule is :required { return with_mean }
  if with_mean is some(found)
      and has_decisive_mean(values, found.partials)
      and has_decisive_mean(values, partials_at(start, order)) {
    return with_mean
  }

  without = climb(values, start, order, has_mean: false) else return with_mean
  if not without.is_stable() { return with_mean }

  // An unstable fit has no score to beat. But a trend mustn't be dropped for that, so leaving the
  // mean out still has to beat putting it in with the same coefficients.
  rival = if with_mean is some(found) and found.is_stable() {
    found
  } else {
    evaluate(values, without.partials, has_mean: true)
  }

  if without.aicc <= rival.aicc { without } else { with_mean }
}

fn Estimate.is_stable(self) -> Bool { @partials.process().is_stable() }

fn has_decisive_mean(values: Standard, partials: Partials) -> Bool {
  without = evaluate(values, partials, has_mean: false)
  without.aicc - evaluate(values, partials, has_mean: true).aicc > decisive_gain
}

fn climb(values: Standard, start: [F64], order: Order, has_mean: Bool) -> Estimate? {
  claim if result is some(found) { has_order(found.partials, order) }
  claim if result is some(found) { (found.shift is not none) == has_mean }

  size = F64(values.deviations.size)
  best = try minimize(start, position => {
    evaluate(values, partials_at(position, order), has_mean).aicc / (2.0 * size)
  })

  evaluate(values, partials_at(best.position, order), has_mean)
}

// From white noise, the climb for a smooth series would overshoot to the unit circle, where the
// likelihood has too few digits left to lead it back.
fn starting_position(values: Standard, order: Order) -> List<F64> {
  ordinary = partial_autocorrelations(values.deviations, order.p)
  seasonal = seasonal_start(values.deviations, ordinary, order)
  (ordinary + seasonal).map(x => x.atanh()) + List.filled(order.q + order.seasonal_q, 0.0)
}

// This goes by the errors that the ordinary lags leave. In the values themselves, smoothness would
// pass for a season.
fn seasonal_start(values: [F64], ordinary: [F64], order: Order) -> List<F64> {
  if order.seasonal_p == 0 { return [] }

  ar = Partials { ar: ordinary, ma: [] }.process().ar
  errors = List.filled_by(values.size - order.p, at => {
    values[at + order.p] - next_value(ar, values[..at + order.p])
  })

  partial_autocorrelations(errors, order.seasonal_p, order.period)
}

// Maps any position to partial autocorrelations. An autoregression has no likelihood on the unit
// circle, so tanh keeps it off. A moving average's maximum is often right on it, and sin gets there
// in a few steps.
fn partials_at(position: [F64], order: Order) -> Partials {
  require position.size == order.coefficient_count()

  claim has_order(result, order)

  (ar, ma) = (position[..order.p + order.seasonal_p], position[order.p + order.seasonal_p..])
  Partials {
    ar: ar[..order.p].map(x => x.tanh()),
    ma: ma[..order.q].map(x => x.sin()),
    seasonal_ar: ar[order.p..].map(x => x.tanh()),
    seasonal_ma: ma[order.q..].map(x => x.sin()),
    period: order.period,
  }
}

// Scores these coefficients, at the best mean for them or with none.
fn evaluate(values: Standard, partials: Partials, has_mean: Bool) -> Estimate {
  claim identical(result.partials, partials)
  claim (result.shift is not none) == has_mean

  likelihood = Likelihood(partials, values.deviations)
  shift: F64? = if has_mean { likelihood.best_mean() } else { none }
  log_likelihood = likelihood.log_at(shift else -values.center)
  parameter_count = partials.count() + Int(has_mean) + 1  // The variance is one too.
  Estimate {
    partials,
    shift,
    log_likelihood,
    aicc: aicc(log_likelihood, parameter_count, values.deviations.size),
  }
}

// Akaike's criterion, corrected for small samples. Lower is better.
fn aicc(log_likelihood: F64, parameter_count: Int, size: Size) -> F64 {
  require size > parameter_count + 1

  parameters = F64(parameter_count)
  2.0 * parameters * F64(size) / (F64(size) - parameters - 1.0) - 2.0 * log_likelihood
}

spec fn has_order(partials: Partials, order: Order) -> Bool {
  partials.ar.size == order.p
    and partials.ma.size == order.q
    and partials.seasonal_ar.size == order.seasonal_p
    and partials.seasonal_ma.size == order.seasonal_q
}
