// Differences a series until it's steady, and carries its future changes back to its own scale.
import ./period { Period }
import ./problem { Problem }
import ./scale { Scale }
import ./stats/drift { DriftTest, test_for_drift }
import ./stats/season { SeasonTest, test_for_season }
import ./stats/standard { Standard, largest_magnitude, standardize }

// The smallest model has a constant and a variance, and AICc needs two values more than that.
pub const fewest_values = 4

// A series, or its logarithms, after `seasonal_d` passes of differencing at the lag of one period,
// and then `d` ordinary ones.
pub type Differenced {
  pub readonly values: List<F64>,
  pub readonly period: Period,
  pub readonly scale: Scale,
  // The last season of what went into each seasonal pass.
  pub readonly last_seasons: List<List<F64>>,
  // The last value of what went into each ordinary pass.
  pub readonly ends: List<F64>,
  // How far rounding alone could have put two of the values apart.
  rounding: F64,
} where values.size >= fewest_values

pub fn Differenced.new(series: [F64], period: Period = 1, scale: Scale = :original) -> Differenced
    fails Problem {
  claim fails == (series.size < fewest_values or series.any(value => is_bad(value, scale)))
  claim if succeeds {
    result.d() == 0 and identical(result.values, on_scale(series, scale))
  }

  claim if succeeds {
    result.seasonal_d() == 0 and result.period == period and result.scale == scale
  }

  claim if series.find_where(value => is_bad(value, scale)) is some(first) {
    if series[first].is_finite() {
      fails :not_positive(at) and at == first
    } else {
      fails :not_finite(at) and at == first
    }
  }

  for at, value in series {
    if not value.is_finite() { fail :not_finite(at) }
    if scale is :log and value <= 0.0 { fail :not_positive(at) }
  }

  if series.size < fewest_values { fail :too_short(fewest_values) }

  values: List<F64> = if scale is :log { series.map(value => value.ln()) } else { series }
  rounding = if scale is :log { rounding_in_logs(values) } else { rounding_in(values) }
  Differenced { values, period, scale, last_seasons: [], ends: [], rounding }
}

// This allows for two roundings of each value, as in `start + step * time`. But a float holds whole
// numbers up to 2^53 exactly, so any gap between those is real.
fn rounding_in(series: [F64]) -> F64 {
  largest = largest_magnitude(series)
  if largest <= F64(1 << 53) and series.all(value => value == value.round()) { return 0.0 }
  2.0 * F64.epsilon() * largest
}

// Each logarithm is within one epsilon of its own size. The two roundings of its value move it by
// one more epsilon, however near to 0 it is.
fn rounding_in_logs(logs: [F64]) -> F64 { 2.0 * F64.epsilon() * (largest_magnitude(logs) + 1.0) }

pub fn Differenced.d(self) -> Size { @ends.size }

pub fn Differenced.seasonal_d(self) -> Size { @last_seasons.size }

fn Differenced.once_more(take self) -> Differenced fails Problem {
  require @values.size > fewest_values

  claim if succeeds {
    result.d() == (old self).d() + 1 and result.values.size == old @values.size - 1
  }

  claim if succeeds { identical(result.values, steps(old @values, 1)) }
  claim if succeeds {
    identical(result.ends, old @ends + [(old @values)[old @values.size - 1]])
  }

  claim if succeeds {
    result.period == old @period
      and result.scale == old @scale
      and identical(result.last_seasons, old @last_seasons)
  }

  values = changes(@values, lag: 1)
  ends = @ends + [@values[@values.size - 1]]
  Differenced { ..self, values, ends, rounding: 2.0 * @rounding }
}

fn Differenced.by_season(take self) -> Differenced fails Problem {
  require @values.size - fewest_values >= @period

  claim if succeeds { identical(result.values, steps(old @values, old @period)) }
  claim if succeeds {
    result.period == old @period
      and result.scale == old @scale
      and identical(result.ends, old @ends)
  }

  claim if succeeds {
    identical(result.last_seasons, old @last_seasons + [(old @values).last_items(old @period)])
  }

  values = changes(@values, lag: @period)
  last_seasons = @last_seasons + [copy @values.last_items(@period)]
  Differenced { ..self, values, last_seasons, rounding: 2.0 * @rounding }
}

fn changes(values: [F64], lag: Period) -> List<F64> fails Problem {
  require lag <= values.size

  claim if succeeds { identical(result, steps(values, lag)) }

  gaps = List.filled_by(values.size - lag, at => values[at + lag] - values[at])
  if gaps.any(gap => not gap.is_finite()) { fail :overflow }
  gaps
}

// Whether the values are all the same, apart from rounding, as the steps of 0.1, 0.2, 0.3 are.
pub fn Differenced.is_constant(self) -> Bool {
  @values.all(value => value.is_near(@values[0], @rounding))
}

// A series that's constant after at most one difference, of either kind, passes this. Most others
// fail it, in far less time than it takes to measure their season and drift.
pub fn may_have_even_steps(series: [F64], period: Period) -> Bool {
  // `is_constant` measures from the first value, so two steps of such a series can be this far
  // apart.
  tolerance = 4.0 * rounding_in(series)
  has_even_steps(series, 1, tolerance) or has_even_steps(series, period, tolerance)
}

fn has_even_steps(series: [F64], lag: Period, tolerance: F64) -> Bool {
  for at in lag..series.size {
    step = series[at] - series[at - lag]
    if not step.is_near(series[lag] - series[0], tolerance) { return false }
  }

  true
}

// Returns the values in standard units, with no deviations if rounding explains them all, and no
// center if it explains that too.
pub fn Differenced.standardized(self) -> Standard {
  claim not (result.unit < 0.0) and if @is_constant() { result.is_constant() }

  var standard = standardize(@values)
  if @is_constant() {
    standard.deviations.fill(0.0)

    // Differences add up to one gap between two values, so rounding doesn't grow in their total.
    // Seasonal ones add up to a gap for each place in the season.
    gaps = if @d() == 0 and @seasonal_d() > 0 { min(@period, @values.size) } else { 1 }
    if @values.sum().abs() <= F64(gaps) * @rounding { standard.center = 0.0 }
  }

  standard
}

// Differences a series by season `seasonal_d` times, and then `d` times, whether or not it drifts.
pub fn difference(
  series: [F64],
  d: Size,
  period: Period = 1,
  seasonal_d: Size = 0,
  scale: Scale = :original,
) -> Differenced fails Problem {
  require series.size >= d + period * seasonal_d + fewest_values

  claim if succeeds { result.d() == d and result.seasonal_d() == seasonal_d }
  claim if succeeds {
    result.period == period and comes_from(result, series, scale)
  }

  var differenced = without_season(series, period, seasonal_d, scale)
  for _ in 0..d { differenced = differenced.once_more() }
  differenced
}

fn without_season(series: [F64], period: Period, seasonal_d: Size, scale: Scale) -> Differenced
    fails Problem {
  claim if succeeds { result.d() == 0 and result.seasonal_d() == seasonal_d }
  claim if succeeds {
    result.period == period and comes_from(result, series, scale)
  }

  var differenced = Differenced(series, period, scale)
  for _ in 0..seasonal_d { differenced = differenced.by_season() }
  differenced
}

// Returns none if there's no season, or too few values to see it twice and to fit its differences.
pub fn measure_season(series: [F64], period: Period, scale: Scale) -> SeasonTest? fails Problem {
  claim if succeeds {
    (result is none) == (period == 1 or series.size < max(2 * period, period + 4))
  }

  claim if succeeds and result is some(outcome) {
    outcome.is_seasonal == (outcome.strength > if series.size < 3 * period { 0.9 } else { 0.5 })
  }

  if period == 1 or period > min(series.size / 2, series.size - fewest_values) { return none }
  undifferenced = Differenced(series, period, scale)
  test_for_season(undifferenced.values, period, undifferenced.rounding)
}

// Takes the seasonal differences, and then as many ordinary ones as the series needs. Returns the
// result, and the test that was made before each ordinary pass and after the last.
pub fn make_steady(
  series: [F64],
  max_d: Size,
  period: Period = 1,
  seasonal_d: Size = 0,
  scale: Scale = :original,
) -> (Differenced, List<DriftTest>) fails Problem {
  claim if succeeds { result.0.d() <= max_d and result.1.size == result.0.d() + 1 }
  claim if succeeds {
    result.0.period == period and result.0.seasonal_d() == seasonal_d
  }

  claim if succeeds {
    result.0.values.size == series.size - period * seasonal_d - result.0.d()
  }

  claim if succeeds { comes_from(result.0, series, scale) }
  claim if succeeds {
    every value in series { not is_bad(value, scale) }
  }

  // It never differences a series that tested as steady, and stops early only for want of values.
  claim if succeeds {
    every pass in 0..result.0.d() { not result.1[pass].is_steady }
  }

  claim if succeeds and not result.1[result.0.d()].is_steady {
    result.0.d() == max_d or result.0.values.size == fewest_values
  }

  var differenced = without_season(series, period, seasonal_d, scale), tests = List<DriftTest>()
  loop {
    decreases differenced.values.size

    outcome = if differenced.is_constant() {
      DriftTest { statistic: 0.0, is_steady: true }
    } else {
      test_for_drift(differenced.values)
    }

    tests.push(outcome)
    if outcome.is_steady or differenced.d() == max_d or differenced.values.size == fewest_values {
      return (differenced, tests)
    }

    differenced = differenced.once_more()
  }
}

// Turns future values of a differenced series into those of the original, given its `ends`.
pub fn undo(ends: [F64], future: [F64]) -> List<F64> {
  claim result.size == future.size
  claim if has_no_negatives(ends) and has_no_negatives(future) { has_no_negatives(result) }

  var values = copy future
  for _, end in reverse ends {
    var level = end
    for edit value in values {
      level += value
      value = level
    }
  }

  values
}

// Does the same for the seasonal passes, once the ordinary ones have been undone.
pub fn undo_seasons(last_seasons: [List<F64>], future: [F64]) -> List<F64> {
  claim result.size == future.size
  claim if has_no_negatives(future)
      and (every season in last_seasons { has_no_negatives(season) }) {
    has_no_negatives(result)
  }

  var values = copy future
  for _, season in reverse last_seasons {
    for at in 0..values.size { values[at] += season.get(at) else values[at - season.size] }
  }

  values
}

// The claims are written in these terms.

pub spec fn is_bad(value: F64, scale: Scale) -> Bool {
  not value.is_finite() or (scale is :log and not (value > 0.0))
}

pub spec fn has_no_negatives(values: [F64]) -> Bool {
  every value in values { not (value < 0.0) }
}

spec fn on_scale(series: [F64], scale: Scale) -> [F64] {
  if scale is :log { series.map(value => value.ln()) } else { series }
}

pub spec fn comes_from(differenced: Differenced, series: [F64], scale: Scale) -> Bool {
  differenced.scale == scale and has_differences_of(differenced, on_scale(series, scale))
}

// The values are the series' own differences, seasonal ones first, and the ends and last seasons
// are where each level of it stopped.
spec fn has_differences_of(differenced: Differenced, series: [F64]) -> Bool {
  period = differenced.period
  unseasonal = after_passes(series, period, differenced.last_seasons.size)
  unseasonal.size == series.size - period * differenced.last_seasons.size
    and differenced.values.size == unseasonal.size - differenced.ends.size
    and identical(differenced.values, after_passes(unseasonal, 1, differenced.ends.size))
    and (every pass, end in differenced.ends {
      identical(end, after_passes(unseasonal, 1, pass)[unseasonal.size - pass - 1])
    })
    and every pass, season in differenced.last_seasons {
      identical(season, last_season(after_passes(series, period, pass), period))
    }
}

spec fn last_season(series: [F64], period: Period) -> [F64] {
  series[max(series.size - period, 0)..]
}

spec fn after_passes(series: [F64], lag: Period, passes: Int) -> [F64] {
  claim if 0 <= lag * passes <= series.size { result.size == series.size - lag * passes }

  if passes <= 0 { series } else { steps(after_passes(series, lag, passes - 1), lag) }
}

spec fn steps(series: [F64], lag: Period) -> [F64] {
  range_list(0, max(series.size - lag, 0)).map(at => series[at + lag] - series[at])
}
