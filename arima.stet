// Identifies and fits ARIMA models.
//
//     report = arima.build(series, steps: 12)
//     Console.print("{report.model.order} expects {report.forecasts[0].value} next")

pub module

import ./differencing { Steadied, difference }
import ./model
import ./order
import ./period
import ./problem
import ./scale
import ./scale_choice { steady_on_chosen_scale }
import ./search
import ./series { Series, is_bad }
import ./stats/drift
import ./stats/noise
import ./stats/season

pub type Aicc = model.Aicc
pub type Attempt = search.Attempt
pub type Confidence = model.Confidence
pub type DriftTest = drift.DriftTest
pub type Forecast = model.Forecast
pub type Limits = search.Limits
pub type Model = model.Model
pub type NoiseChecks = noise.NoiseChecks
pub type Order = order.Order
pub type Outcome = search.Outcome
pub type Period = period.Period
pub type Problem = problem.Problem
pub type Scale = scale.Scale
pub type SeasonTest = season.SeasonTest

pub data Report {
  model: Model,
  // It's none with period 1, or with fewer values than two periods, or than a period and four.
  season_test: SeasonTest? = none,
  // The tests of the series after any seasonal difference, and then 0, 1, … d ordinary ones.
  drift_tests: List<DriftTest>,
  checks: NoiseChecks,
  // Every order that was fitted, from first to last.
  history: List<Attempt>,
  forecasts: List<Forecast>,
}

// Whether differencing removed the drift. It's false if a limit stopped it first.
pub fn Report.is_steady(self) -> Bool { @drift_tests.any(each => each.is_steady) }

// Chooses a model for a series of evenly spaced values, oldest first, and forecasts the next
// `steps`. If the series has seasons, give the `period` of one, such as 12 for months. If it
// moves by percentages, ask for the `:log` scale. An exact pattern on a level or a rising line
// gets a model on the original scale even so.
pub fn build(
  series: [F64],
  steps: Size,
  limits: Limits = Limits {},
  confidence: Confidence = 0.95,
  period: Period = 1,
  scale: Scale = :original,
) -> Report fails Problem {
  claim terminates
  claim if succeeds { search.has_no_repeats(result.history) }
  claim if succeeds { search.is_best_of(result.model, result.history) }
  claim if succeeds { search.beats_earlier_fits(result.model, result.history) }
  claim if succeeds {
    every attempt in result.history {
      search.is_comparable(attempt.order, result.model.order)
        and attempt.order.p <= limits.max_p
        and attempt.order.d <= limits.max_d
        and attempt.order.q <= limits.max_q
        and attempt.order.seasonal_p <= limits.max_seasonal_p
        and attempt.order.seasonal_d <= limits.max_seasonal_d
        and attempt.order.seasonal_q <= limits.max_seasonal_q
    }
  }

  claim if succeeds {
    result.forecasts.size == steps
      and result.forecasts.all(forecast => model.has_only_numbers(forecast))
  }

  // The history is a true record of the fits. The model is one of those, and none scored better.
  claim if succeeds {
    search.has_every_fit(result.history) and result.history.size == model.fit.calls.size
  }

  claim if succeeds { search.was_fitted(result.model) }
  claim if succeeds {
    every model.fit(_, _) returned other { result.model.aicc <= other.aicc }
  }

  // The search went as far as the caller's limits let it.
  claim if succeeds {
    any steady_on_chosen_scale(_, _, _, _) returned Steadied { series: steady, .. } {
      steady.scale == result.model.scale
        and (steady.is_constant()
          or (search.has_tried_starts(result.history, steady, limits)
            and search.has_tried_neighbors(result.history, result.model.order, steady, limits)))
    }
  }

  // If the checks fail and refused orders block the way, no order with p + q up to 5 went untried.
  claim if succeeds and not result.checks.looks_like_noise {
    any steady_on_chosen_scale(_, _, _, _) returned Steadied { series: steady, .. } {
      steady.scale == result.model.scale
        and (steady.is_constant()
          or not search.are_larger_neighbors_refused(result.history, result.model.order)
          or search.has_tried_small_orders(result.history, steady, limits))
    }
  }

  // The forecasts and the checks are the chosen model's own, at the caller's confidence.
  claim if succeeds {
    identical(result.forecasts, result.model.forecast(steps, confidence))
  }

  claim if succeeds { identical(result.checks, result.model.check_residuals()) }

  // It was differenced by season just when the test and the limit call for that, and only once.
  claim if succeeds {
    result.model.order.period == period
      and (result.season_test is none) == (period == 1 or series.size < max(2 * period, period + 4))
      and result.model.order.seasonal_d == Int(
        result.season_test is some(outcome) and outcome.is_seasonal and limits.max_seasonal_d > 0
      )
  }

  claim if succeeds and result.season_test is some(outcome) {
    outcome.is_seasonal == (outcome.strength > if series.size < 3 * period { 0.9 } else { 0.5 })
  }

  // Then it was differenced until it first tested as steady, or a limit was reached.
  claim if succeeds {
    d = result.model.order.d
    left = series.size - period * result.model.order.seasonal_d - d
    result.drift_tests.size == d + 1
      and (every pass in 0..d { not result.drift_tests[pass].is_steady })
      and (result.drift_tests[d].is_steady or d == limits.max_d or left == 4)
  }

  claim if succeeds {
    result.is_steady() == result.drift_tests[result.model.order.d].is_steady
  }

  claim before model.fit(_, tried) { model.fit(order: tried) never called }

  // The rest are about the scale. Every fit is of the caller's own series, on the model's scale.
  claim before model.fit(differenced, _) {
    any steady_on_chosen_scale(_, _, _, _) returned chosen {
      differencing.comes_from(differenced, series, chosen.series.scale)
    }
  }

  claim if succeeds {
    every steady_on_chosen_scale(_, _, _, _) returned chosen {
      chosen.series.scale == result.model.scale
    }
  }

  // That's the scale that was asked for, unless it's an exact fit that neither curves nor falls.
  claim if succeeds and result.model.scale != scale {
    scale is :log
      and result.model.aicc == -F64.infinity()
      and result.model.order.d + result.model.order.seasonal_d <= 1
      and (result.model.mean else 0.0) >= 0.0
  }

  // Asking for the log scale never lets a bad value in or a negative number out.
  // model/never_negative.stet tells why.
  claim if succeeds {
    every value in series { not is_bad(value, scale) }
  }

  claim if succeeds and scale is :log { model.is_never_negative(result.model) }
  claim if succeeds and scale is :log {
    every forecast in result.forecasts { 0.0 <= forecast.low <= forecast.value <= forecast.high }
  }

  Steadied { series: steady, season_test, drift_tests } =
    steady_on_chosen_scale(series, period, scale, limits)
  found = search.search(steady, limits)
  Report {
    model: found.best,
    season_test,
    drift_tests,
    checks: found.best.check_residuals(),
    history: found.history,
    forecasts: found.best.forecast(steps, confidence),
  }
}

// Fits the one order that you name, to the series or its logarithms. It fails with `:unstable` or
// `:not_converged` if that order doesn't suit them.
pub fn fit(series: [F64], order: Order, scale: Scale = :original) -> Model fails Problem {
  claim if succeeds {
    result.order == order
      and result.scale == scale
      and result.residuals.size == series.size - order.d - order.period * order.seasonal_d
  }

  claim before model.fit(differenced, _) { differencing.comes_from(differenced, series, scale) }

  needed = order.values_needed()
  if series.size < needed { fail :too_short(needed) }
  model.fit(difference(Series(series, order.period, scale), order.d, order.seasonal_d), order)
}
