// Differences a series until it's steady, and undoes those differences for its future values.
import ./period { Period }
import ./problem { Problem }
import ./scale { Scale }
import ./series { Series, fewest_values, on_scale }
import ./stats/drift { DriftTest, test_for_drift }
import ./stats/season { SeasonTest, test_for_season }
import ./stats/standard { Standard, standardize }

// A series, or its logarithms, after `seasonal_d` passes of differencing at the lag of one period,
// and then `d` ordinary ones.
pub type Differenced {
  pub readonly values: List<F64>,
  pub readonly period: Period,
  pub readonly scale: Scale,
  // The last season of what went into each seasonal pass.
  pub readonly last_seasons: List<List<F64>>,
  // The last value of what went into each ordinary pass.
  pub readonly ends: List<F64>,
  // How far rounding alone could have put two of the values apart.
  rounding: F64,
} where values.size >= fewest_values

pub fn Differenced.new(take series: Series) -> Differenced {
  (period, scale, rounding) = (series.period, series.scale, series.rounding)
  Differenced { values: series.into_values(), period, scale, last_seasons: [], ends: [], rounding }
}

pub fn Differenced.d(self) -> Size { @ends.size }

pub fn Differenced.seasonal_d(self) -> Size { @last_seasons.size }

fn Differenced.once_more(take self) -> Differenced fails Problem {
  require @values.size > fewest_values

  claim if succeeds {
    result.d() == (old self).d() + 1 and result.values.size == old @values.size - 1
  }

  claim if succeeds { identical(result.values, steps(old @values, 1)) }
  claim if succeeds {
    identical(result.ends, old @ends + [(old @values)[old @values.size - 1]])
  }

  claim if succeeds {
    result.period == old @period
      and result.scale == old @scale
      and identical(result.last_seasons, old @last_seasons)
  }

  values = changes(@values, lag: 1)
  ends = @ends + [@values[@values.size - 1]]
  Differenced { ..self, values, ends, rounding: 2.0 * @rounding }
}

fn Differenced.by_season(take self) -> Differenced fails Problem {
  require @values.size - fewest_values >= @period

  claim if succeeds { identical(result.values, steps(old @values, old @period)) }
  claim if succeeds {
    result.period == old @period
      and result.scale == old @scale
      and identical(result.ends, old @ends)
  }

  claim if succeeds {
    identical(result.last_seasons, old @last_seasons + [(old @values).last_items(old @period)])
  }

  values = changes(@values, lag: @period)
  last_seasons = @last_seasons + [copy @values.last_items(@period)]
  Differenced { ..self, values, last_seasons, rounding: 2.0 * @rounding }
}

fn changes(values: [F64], lag: Period) -> List<F64> fails Problem {
  require lag <= values.size

  claim if succeeds { identical(result, steps(values, lag)) }

  gaps = List.filled_by(values.size - lag, at => values[at + lag] - values[at])
  if gaps.any(gap => not gap.is_finite()) { fail :overflow }
  gaps
}

// Whether the values are all the same, apart from rounding, as the steps of 0.1, 0.2, 0.3 are.
pub fn Differenced.is_constant(self) -> Bool {
  @values.all(value => value.is_near(@values[0], @rounding))
}

// Returns the values in standard units, with no deviations if rounding explains them all, and no
// center if it explains that too.
pub fn Differenced.standardized(self) -> Standard {
  claim not (result.unit < 0.0) and if @is_constant() { result.is_constant() }

  var standard = standardize(@values)
  if @is_constant() {
    standard.deviations.fill(0.0)

    // Differences add up to one gap between two values, so rounding doesn't grow in their total.
    // Seasonal ones add up to a gap for each place in the season.
    gaps = if @d() == 0 and @seasonal_d() > 0 { min(@period, @values.size) } else { 1 }
    if @values.sum().abs() <= F64(gaps) * @rounding { standard.center = 0.0 }
  }

  standard
}

// Differences a series by season `seasonal_d` times, and then `d` times, whether or not it drifts.
pub fn difference(take series: Series, d: Size, seasonal_d: Size) -> Differenced fails Problem {
  require series.values.size >= d + series.period * seasonal_d + fewest_values

  claim if succeeds { result.d() == d and result.seasonal_d() == seasonal_d }
  claim if succeeds { is_made_from(result, old series) }

  var differenced = Differenced(series)
  for _ in 0..seasonal_d { differenced = differenced.by_season() }
  for _ in 0..d { differenced = differenced.once_more() }
  differenced
}

// Returns none if there's no season, or too few values to see it twice and to fit its differences.
fn measure_season(series: Series) -> SeasonTest? {
  (size, period) = (series.values.size, series.period)
  if period == 1 or period > min(size / 2, size - fewest_values) { return none }
  test_for_season(series.values, period, series.rounding)
}

// A series that's ready for the search, and the tests that chose its differences. There's a drift
// test from before each ordinary pass, and one from after the last.
pub data Steadied { series: Differenced, season_test: SeasonTest?, drift_tests: List<DriftTest> }

// Takes a seasonal difference if the series has a season, and then any ordinary ones that it needs.
pub fn make_steady(take series: Series, max_d: Size, max_seasonal_d: Size) -> Steadied
    fails Problem {
  spec size = (old series).values.size
  spec period = (old series).period

  claim if succeeds { is_made_from(result.series, old series) }
  claim if succeeds {
    result.series.d() <= max_d and result.drift_tests.size == result.series.d() + 1
  }

  claim if succeeds {
    result.series.values.size == size - period * result.series.seasonal_d() - result.series.d()
  }

  claim if succeeds {
    (result.season_test is none) == (period == 1 or size < max(2 * period, period + 4))
  }

  claim if succeeds and result.season_test is some(outcome) {
    outcome.is_seasonal == (outcome.strength > if size < 3 * period { 0.9 } else { 0.5 })
  }

  claim if succeeds {
    result.series.seasonal_d()
      == Int(result.season_test is some(outcome) and outcome.is_seasonal and max_seasonal_d > 0)
  }

  // It never differences a series that tested as steady, and stops early only for want of values.
  claim if succeeds {
    every pass in 0..result.series.d() { not result.drift_tests[pass].is_steady }
  }

  claim if succeeds and not result.drift_tests[result.series.d()].is_steady {
    result.series.d() == max_d or result.series.values.size == fewest_values
  }

  season_test = measure_season(series)
  seasonal_d = min(Int(season_test?.is_seasonal else false), max_seasonal_d)
  var differenced = difference(series, 0, seasonal_d), drift_tests = List<DriftTest>()
  loop {
    decreases differenced.values.size

    outcome = if differenced.is_constant() {
      DriftTest { statistic: 0.0, is_steady: true }
    } else {
      test_for_drift(differenced.values)
    }

    drift_tests.push(outcome)
    if outcome.is_steady or differenced.d() == max_d or differenced.values.size == fewest_values {
      return Steadied { series: differenced, season_test, drift_tests }
    }

    differenced = differenced.once_more()
  }
}

// Turns future values of a differenced series into those of the original, given its `ends`.
pub fn undo(ends: [F64], future: [F64]) -> List<F64> {
  claim result.size == future.size
  claim if has_no_negatives(ends) and has_no_negatives(future) { has_no_negatives(result) }

  var values = copy future
  for _, end in reverse ends {
    var level = end
    for edit value in values {
      level += value
      value = level
    }
  }

  values
}

// Does the same for the seasonal passes, once the ordinary ones have been undone.
pub fn undo_seasons(last_seasons: [List<F64>], future: [F64]) -> List<F64> {
  claim result.size == future.size
  claim if has_no_negatives(future)
      and (every season in last_seasons { has_no_negatives(season) }) {
    has_no_negatives(result)
  }

  var values = copy future
  for _, season in reverse last_seasons {
    for at in 0..values.size { values[at] += season.get(at) else values[at - season.size] }
  }

  values
}

// The claims are written in these terms.

pub spec fn has_no_negatives(values: [F64]) -> Bool {
  every value in values { not (value < 0.0) }
}

spec fn is_made_from(differenced: Differenced, series: Series) -> Bool {
  differenced.period == series.period
    and differenced.scale == series.scale
    and has_differences_of(differenced, series.values)
}

pub spec fn comes_from(differenced: Differenced, series: [F64], scale: Scale) -> Bool {
  differenced.scale == scale and has_differences_of(differenced, on_scale(series, scale))
}

// The values are the series' own differences, seasonal ones first, and the ends and last seasons
// are where each level of it stopped.
spec fn has_differences_of(differenced: Differenced, series: [F64]) -> Bool {
  period = differenced.period
  unseasonal = after_passes(series, period, differenced.last_seasons.size)
  unseasonal.size == series.size - period * differenced.last_seasons.size
    and differenced.values.size == unseasonal.size - differenced.ends.size
    and identical(differenced.values, after_passes(unseasonal, 1, differenced.ends.size))
    and (every pass, end in differenced.ends {
      identical(end, after_passes(unseasonal, 1, pass)[unseasonal.size - pass - 1])
    })
    and every pass, season in differenced.last_seasons {
      identical(season, last_season(after_passes(series, period, pass), period))
    }
}

spec fn last_season(series: [F64], period: Period) -> [F64] {
  series[max(series.size - period, 0)..]
}

spec fn after_passes(series: [F64], lag: Period, passes: Int) -> [F64] {
  claim if 0 <= lag * passes <= series.size { result.size == series.size - lag * passes }

  if passes <= 0 { series } else { steps(after_passes(series, lag, passes - 1), lag) }
}

spec fn steps(series: [F64], lag: Period) -> [F64] {
  range_list(0, max(series.size - lag, 0)).map(at => series[at + lag] - series[at])
}
