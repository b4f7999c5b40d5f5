// Identifies and fits ARIMA models.

pub module

import ./differencing
import ./model
import ./problem
import ./stats/noise

pub type Confidence = model.Confidence
pub type Forecast = model.Forecast
pub type Model = model.Model
pub type NoiseChecks = noise.NoiseChecks
pub type Order = model.Order
pub type Problem = problem.Problem

// Fits the one order that you name. It fails with `:unstable` or `:not_converged` if that order
// doesn't suit the series.
pub fn fit(series: [F64], order: Order) -> Model fails Problem {
  claim if succeeds { result.order == order and result.is_stable() }

  needed = order.d + model.values_needed(order.p, order.q)
  if series.size < needed { fail :too_short(needed) }
  model.fit(differencing.difference(series, order.d), order.p, order.q)
}
