// Chooses the scale that a series is modeled on. Nothing is fitted to decide that.
import ./differencing { Steadied, make_steady }
import ./model { can_only_rise }
import ./period { Period }
import ./problem { Problem }
import ./scale { Scale }
import ./search { Limits }
import ./series { Series, refuse_bad_values, rounding_in }

// Makes the values steady on the scale that was asked for. But logarithms would bend an exact line
// and round an exact pattern, so those stay as they are, so long as they can never fall below 0.
pub fn steady_on_chosen_scale(
  values: [F64],
  period: Period,
  asked: Scale,
  limits: Limits,
) -> Steadied fails Problem {
  claim if succeeds and result.series.scale != asked { can_only_rise(result.series) }

  if asked is :log and may_have_even_steps(values, period) {
    refuse_bad_values(values, :log)
    if as_level_or_rising_line(Series(values, period, :original), limits) is some(line) {
      return line
    }
  }

  make_steady(Series(values, period, asked), limits.max_d, limits.max_seasonal_d)
}

// Returns none unless the series is an exact fit that neither curves nor falls.
fn as_level_or_rising_line(take series: Series, limits: Limits) -> Steadied? fails Problem {
  // The logarithms of such large values may still have a model.
  steadied = make_steady(series, limits.max_d, limits.max_seasonal_d) catch :overflow {
    return none
  }

  changes = steadied.series
  is_straight = changes.is_constant() and changes.d() + changes.seasonal_d() <= 1
  if is_straight and changes.standardized().center >= 0.0 { steadied } else { none }
}

// This is only for speed, and changes no answer. Every series that's constant after at most one
// difference, of either kind, passes it. Most others fail it, in far less time than it takes to
// measure their season and drift.
fn may_have_even_steps(values: [F64], period: Period) -> Bool {
  // `is_constant` measures from the first step, so any two can be twice its tolerance apart.
  tolerance = 4.0 * rounding_in(values)
  has_even_steps(values, 1, tolerance) or has_even_steps(values, period, tolerance)
}

fn has_even_steps(values: [F64], lag: Period, tolerance: F64) -> Bool {
  for at in lag..values.size {
    step = values[at] - values[at - lag]
    if not step.is_near(values[lag] - values[0], tolerance) { return false }
  }

  true
}
