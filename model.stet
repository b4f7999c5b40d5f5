// A fitted ARIMA model. Only this module can make one.
part model/forecast, model/never_negative

import ./arma/estimate { MeanRule, estimate }
import ./arma/filter { filter }
import ./arma/process { Expanded, Process, is_invertible, is_silent, is_stationary, next_value }
import ./differencing { Differenced, has_no_negatives, undo, undo_seasons }
import ./order { Order }
import ./problem { Problem }
import ./scale { Scale }
import ./stats/distributions { normal_half_width }
import ./stats/noise { NoiseChecks, check_noise, is_first_largest }

// Akaike's information criterion, corrected for small samples. Lower is better.
pub type Aicc = F64 where not it.is_nan()

// With x as the differenced series less `mean`, and e as the noise, the model is
//
//     x[t] = ar[0] x[t-1] + ar[1] x[t-2] + … + e[t] + ma[0] e[t-1] + ma[1] e[t-2] + …
//
// A seasonal model multiplies the polynomial of each side by one whose lags are whole periods. So
// with period m, `seasonal_ar` alone would give x[t] = seasonal_ar[0] x[t-m] + … + e[t].
pub type Model {
  pub readonly order: Order,
  // On the log scale, every number below is of the series' natural logarithms.
  pub readonly scale: Scale,
  pub readonly ar: List<F64>,
  pub readonly ma: List<F64>,
  pub readonly seasonal_ar: List<F64>,
  pub readonly seasonal_ma: List<F64>,
  // The mean of the differenced series, so for d = 1 it's the drift per step, and for D = 1 it's
  // the rise per season. It's none if the model leaves it out.
  pub readonly mean: F64?,
  // The standard deviation of the noise, allowing for the coefficients that were estimated.
  pub readonly noise_deviation: F64,
  // These two are of the differenced series, so they mean nothing beside those of a different d,
  // D or scale. Both are infinite for an exact fit.
  pub readonly log_likelihood: F64,
  pub readonly aicc: Aicc,
  // The errors in predicting one step ahead, for each value of the series from index d + m D.
  pub readonly residuals: List<F64>,
  // Forecasts start from the filter's predictions of x, and from the last value or season at each
  // level of differencing.
  ahead: List<F64>,
  ends: List<F64>,
  last_seasons: List<List<F64>>,
}
  // This doesn't call `is_stable`, since a slip there would then change the rule too.
  claim is_stationary(@ar) and is_invertible(@ma)
  claim is_stationary(@seasonal_ar) and is_invertible(@seasonal_ma)
  claim @ar.size == @order.p and @ma.size == @order.q and @ends.size == @order.d
  claim @seasonal_ar.size == @order.seasonal_p and @seasonal_ma.size == @order.seasonal_q
  claim @last_seasons.size == @order.seasonal_d
  claim @residuals.size >= @order.p + @order.q + @order.seasonal_p + @order.seasonal_q + 4
  claim if @order.d == 0 and @order.seasonal_d == 0 { @mean is not none }
  // After two differences, a mean would bend the forecasts for ever. Only an exact fit has one,
  // unless those are all ordinary differences on the original scale.
  claim if @order.d + @order.seasonal_d >= 2 and (@order.seasonal_d >= 1 or @scale is :log) {
    @mean is none or is_exact(self)
  }

// Whether every root of each polynomial is further than 1.01 from the origin. The seasonal ones are
// counted in whole seasons.
pub fn Model.is_stable(self) -> Bool {
  claim result

  @process().is_stable()
}

fn Model.process(self) -> Process {
  Process {
    ar: @ar,
    ma: @ma,
    seasonal_ar: @seasonal_ar,
    seasonal_ma: @seasonal_ma,
    period: @order.period,
  }
}

// Climbs to a peak of the exact likelihood, which isn't always the highest one.
pub fn fit(series: Differenced, order: Order) -> Model fails Problem {
  proved require is_differenced_for(series, order)
  require series.values.size >= order.changes_needed()

  claim if succeeds { result.order == order and result.scale == series.scale }
  claim if succeeds { result.residuals.size == series.values.size }
  claim if succeeds { identical(result.ends, series.ends) }
  claim if succeeds { identical(result.last_seasons, series.last_seasons) }
  claim if succeeds and series.is_constant() { is_exact(result) }
  claim if succeeds and series.is_constant() and series.standardized().center >= 0.0 {
    (result.mean else 0.0) >= 0.0
  }

  claim if succeeds and result.mean is some(mean) { mean.is_finite() }
  claim if succeeds {
    result.noise_deviation.is_finite()
      and every residual in result.residuals { residual.is_finite() }
  }

  // A fit is refused for its true reason, and one that's stable is never called unstable.
  claim (fails :not_converged) == (estimate returned none)
  claim (fails :unstable)
    == any estimate(_, _, _) returned some(best) { not best.partials.process().is_stable() }

  values = series.standardized()
  found = estimate(values, order, mean_rule(order, series.scale)) else fail :not_converged
  process = found.partials.process()
  if not process.is_stable() { fail :unstable }

  shift = found.shift else -values.center
  filtered = filter(found.partials, less(values.deviations, shift))
  size = series.values.size
  freedom = size - order.coefficient_count() - Int(found.shift is not none)
  deviation = deviation_of(filtered.residuals, freedom)

  // Going back to the series' units divides the density of each value by the unit.
  rescaling = F64(size) * values.unit.ln()
  model = Model {
    order,
    scale: series.scale,
    ar: process.ar,
    ma: process.ma,
    seasonal_ar: process.seasonal_ar,
    seasonal_ma: process.seasonal_ma,
    mean: found.shift.map(_ => values.unit * (values.center + shift)),
    noise_deviation: values.unit * deviation,
    log_likelihood: found.log_likelihood - rescaling,
    aicc: found.aicc + 2.0 * rescaling,
    residuals: times(filtered.residuals, values.unit),
    ahead: times(filtered.ahead, values.unit),
    ends: series.ends,
    last_seasons: series.last_seasons,
  }

  is_finite = (model.mean else 0.0).is_finite()
    and model.noise_deviation.is_finite()
    and model.residuals.all(residual => residual.is_finite())
  if not is_finite { fail :overflow }
  model
}

fn less(values: [F64], shift: F64) -> List<F64> {
  claim if values.all(value => value == 0.0) and shift == 0.0 { is_silent(result) }

  values.map(value => value - shift)
}

fn deviation_of(residuals: [F64], freedom: Int) -> F64 {
  claim if is_silent(residuals) { result == 0.0 or result.is_nan() }

  (residuals.sum(residual => residual * residual) / F64(freedom)).sqrt()
}

fn times(values: [F64], unit: F64) -> List<F64> {
  claim if is_silent(values) { is_silent(result) }

  values.map(value => unit * value)
}

fn mean_rule(order: Order, scale: Scale) -> MeanRule {
  differences = order.d + order.seasonal_d

  // Without differencing, a model with no mean would depend on where the scale has its zero.
  if differences == 0 { return :required }
  if differences > 1 and (order.seasonal_d > 0 or scale is :log) { :unwanted } else { :if_better }
}

// Tests the residuals for autocorrelation that the model has left unexplained, and for a wild one.
pub fn Model.check_residuals(self) -> NoiseChecks {
  spec coefficient_count = @order.p + @order.q + @order.seasonal_p + @order.seasonal_q
  spec first = @order.d + @order.period * @order.seasonal_d

  claim identical(result, check_noise(@residuals, coefficient_count, @order.period, first))
  claim if result.wild_index is some(index) { is_first_largest(@residuals, index - first) }

  start = @order.d + @order.period * @order.seasonal_d
  check_noise(@residuals, @order.coefficient_count(), @order.period, start)
}

pub spec fn is_differenced_for(series: Differenced, order: Order) -> Bool {
  order.d == series.d()
    and order.seasonal_d == series.seasonal_d()
    and order.period == series.period
}
