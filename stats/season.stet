// Measures how much of a series' movement around its trend comes back every season.
import math
import ../period { Period }
import ./standard { standardize, unit_of }

// The ways of taking the trend out of a series. A season has to be stronger than the `threshold`.
// The straight line's is higher, since under three periods can easily look alike by chance.
//
// If rounding could have put two values r apart, it could put two of those that are left
// `roundings` times r apart. One r is the values' own, and the rest is the trend's. An average of
// the values adds another r. The slope of the line through N values, with period m, is off by up to
// r / (N - m). Over N - 1 steps that adds nearly 2 r, since N can be as small as 2 m.
table Trend      | threshold: F64 | roundings: F64 {
  moving_average | 0.5            | 2.0
  straight_line  | 0.9            | 3.0
}

// The strength is 1 for a pattern that repeats exactly, and near 0, on either side, if there's
// none.
pub data SeasonTest { strength: F64, is_seasonal: Bool }

// `rounding` is how far rounding alone could have put two of the values apart.
pub fn test_for_season(values: [F64], period: Period, rounding: F64) -> SeasonTest {
  require period <= values.size / 2

  claim result.is_seasonal == (result.strength > if values.size < 3 * period { 0.9 } else { 0.5 })

  // A moving average loses a period of values, which a short series can't spare.
  trend: Trend = if period > values.size / 3 { :straight_line } else { :moving_average }
  unit = unit_of(values)
  left = trend.taken_from(values.map(value => value / unit), period)
  is_flat = left.all(value => value.is_near(left[0], trend.roundings * rounding / unit))
  strength = if is_flat { 0.0 } else { strength_of(standardize(left).deviations, period) }
  SeasonTest { strength, is_seasonal: strength > trend.threshold }
}

fn Trend.taken_from(self, values: [F64], period: Period) -> List<F64> {
  match self {
    :moving_average => less_moving_average(values, period)
    :straight_line => less_straight_line(values, period)
  }
}

// Subtracts the centered moving average of one period from each value that has one. The sums are
// exact, since on a high level or a steep trend their rounding could hide a pattern, or pass for
// one.
fn less_moving_average(values: [F64], period: Period) -> List<F64> {
  // The average is that of two windows, which are one apart if the period is even, and else the
  // same.
  second = 1 - period % 2
  weight = 2.0 * F64(period)
  var windows = math.ExactSum.new(), left = List<F64>()
  windows.add_all(values[..period - 1])
  windows.add_all(values[second..second + period - 1])
  for start in 0..=values.size - period - second {
    windows.add(values[start + period - 1])
    windows.add(values[start + second + period - 1])

    var excess = copy windows
    excess.add_product(-weight, values[start + period / 2])
    left.push(-excess.value() / weight)

    windows.add(-values[start])
    windows.add(-values[start + second])
  }

  left
}

// Subtracts the line from the first value that rises, over one period, by the mean of the seasonal
// differences. Its sums are exact too.
fn less_straight_line(values: [F64], period: Period) -> List<F64> {
  var rise = math.ExactSum.new()
  for at in period..values.size {
    rise.add(values[at])
    rise.add(-values[at - period])
  }

  // The line is kept multiplied by this weight, so that each step of it is that whole total.
  weight = F64(period) * F64(values.size - period)
  var line = math.ExactSum.new(), left = List<F64>()
  line.add_product(weight, values[0])
  for value in values {
    var excess = copy line
    excess.add_product(-weight, value)
    left.push(-excess.value() / weight)
    line.merge(rise)
  }

  left
}

// The deviations are from their overall mean.
fn strength_of(deviations: [F64], period: Period) -> F64 {
  var totals = List.filled(period, 0.0), counts = List.filled(period, 0.0)
  for at, deviation in deviations {
    totals[at % period] += deviation
    counts[at % period] += 1.0
  }

  var within = 0.0
  for at, deviation in deviations {
    within += (deviation - totals[at % period] / counts[at % period]).powi(2)
  }

  size = deviations.size
  1.0 - (within / F64(size - period)) / (math.dot(deviations, deviations) / F64(size - 1))
}
