// Checks whether a model's leftover errors look like noise, and whether one of them is wild.
import math
import sorted
import ../period { Period }
import ./distributions { chi_squared_tail, normal_half_width }
import ./standard { largest_magnitude, standardize }

const significance = 0.05

// This reaches a year of months or a day of hours, where a pattern is most likely to be left.
const usual_lags = 24

const wild_ratio = 10.0

pub data NoiseChecks {
  // The errors' autocorrelations at lags 1, 2, 3 and so on.
  autocorrelations: List<F64>,
  // About 95% of the autocorrelations of noise are within this distance of 0.
  bound: F64,
  // The Ljung-Box test of all those lags together.
  statistic: F64,
  degrees_of_freedom: Int,
  p_value: F64,
  // Whether the p-value is at least 0.05.
  looks_like_noise: Bool,
  // The index in the series of the largest error, if that's over ten times the errors' median size.
  wild_index: Size? = none,
}

// Each coefficient that was fitted costs a degree of freedom.
// `start` is the first residual's index in the series.
pub fn check_noise(
  residuals: [F64],
  coefficient_count: Int,
  period: Period = 1,
  start: Size = 0,
) -> NoiseChecks {
  require 0 <= coefficient_count <= residuals.size - 4

  claim result.autocorrelations.size
    == max(min(max(24, 2 * period), residuals.size / 5), coefficient_count + 3)
  claim result.degrees_of_freedom == result.autocorrelations.size - coefficient_count
  claim result.looks_like_noise == (result.p_value >= 0.05)

  size = residuals.size
  two_seasons = 2 * min(period, size)  // Twice the period itself could overflow.
  lags = max(min(max(usual_lags, two_seasons), size / 5), coefficient_count + 3)
  autocorrelations = autocorrelations_of(residuals, lags)

  var statistic = 0.0
  for at, correlation in autocorrelations {
    statistic += F64(size) * F64(size + 2) * correlation * correlation / F64(size - at - 1)
  }

  p_value = chi_squared_tail(statistic, lags - coefficient_count)
  NoiseChecks {
    autocorrelations,
    bound: normal_half_width(1.0 - significance) / F64(size).sqrt(),
    statistic,
    degrees_of_freedom: lags - coefficient_count,
    p_value,
    looks_like_noise: p_value >= significance,
    wild_index: find_wild(residuals).map(at => start + at),
  }
}

fn find_wild(residuals: [F64]) -> Size? {
  claim if result is some(at) { is_first_largest(residuals, at) }

  largest = try residuals.find_max_by(residual => residual.abs())
  (lower, upper) = middle_sizes(residuals)

  // Halving the ratio loses no digits, where halving a tiny sum could.
  if residuals[largest].abs() > wild_ratio / 2.0 * (lower + upper) { largest } else { none }
}

// The median size is halfway between these two. For an odd count, they're the same.
fn middle_sizes(values: [F64]) -> (F64, F64) {
  require not values.is_empty()

  var sizes = values.map(value => value.abs())
  sorted.select_nth(edit sizes, values.size / 2, (a, b) => a < b)
  (largest_magnitude(sizes[..values.size.ceil_div(2)]), sizes[values.size / 2])
}

fn autocorrelations_of(values: [F64], lags: Size) -> List<F64> {
  standard = standardize(values)
  if standard.is_constant() { return List.filled(lags, 0.0) }  // An exact fit leaves no pattern.

  deviations = standard.deviations
  squares = math.dot(deviations, deviations)
  List.filled_by(lags, at => {
    math.dot(deviations[at + 1..], deviations[..deviations.size - at - 1]) / squares
  })
}

// Nothing is larger in size than the value at this index, and nothing before it is as large.
pub spec fn is_first_largest(values: [F64], index: Int) -> Bool {
  0 <= index < values.size and every at, value in values {
    if value.abs() >= values[index].abs() { value.abs() == values[index].abs() and at >= index }
  }
}
