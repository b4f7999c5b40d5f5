// Checks a caller's values, and puts them on the scale that they're to be modeled on.
import ./period { Period }
import ./problem { Problem }
import ./scale { Scale }
import ./stats/standard { largest_magnitude }

// The smallest model has a constant and a variance, and AICc needs two values more than that.
pub const fewest_values = 4

// A caller's values, or their logarithms, before any differencing.
pub type Series {
  pub readonly values: List<F64>,
  pub readonly period: Period,
  pub readonly scale: Scale,
  // How far rounding alone could have put two of the values apart.
  pub readonly rounding: F64,
} where values.size >= fewest_values

pub fn Series.new(values: [F64], period: Period, scale: Scale) -> Series fails Problem {
  claim fails == (values.size < fewest_values or values.any(value => is_bad(value, scale)))
  claim if succeeds { identical(result.values, on_scale(values, scale)) }
  claim if succeeds { result.period == period and result.scale == scale }
  claim if values.find_where(value => is_bad(value, scale)) is some(first) {
    if values[first].is_finite() {
      fails :not_positive(at) and at == first
    } else {
      fails :not_finite(at) and at == first
    }
  }

  refuse_bad_values(values, scale)
  if values.size < fewest_values { fail :too_short(fewest_values) }

  scaled: List<F64> = if scale is :log { values.map(value => value.ln()) } else { values }
  rounding = if scale is :log { rounding_in_logs(scaled) } else { rounding_in(scaled) }
  Series { values: scaled, period, scale, rounding }
}

pub fn Series.into_values(take self) -> List<F64> { take @values }

pub fn refuse_bad_values(values: [F64], scale: Scale) fails Problem {
  for at, value in values {
    if not value.is_finite() { fail :not_finite(at) }
    if scale is :log and value <= 0.0 { fail :not_positive(at) }
  }
}

// This allows for two roundings of each value, as in `start + step * time`. But a float holds whole
// numbers up to 2^53 exactly, so any gap between those is real.
pub fn rounding_in(values: [F64]) -> F64 {
  largest = largest_magnitude(values)
  if largest <= F64(1 << 53) and values.all(value => value == value.round()) { return 0.0 }
  2.0 * F64.epsilon() * largest
}

// Each logarithm is within one epsilon of its own size. The two roundings of its value move it by
// one more epsilon, however near to 0 it is.
fn rounding_in_logs(logs: [F64]) -> F64 { 2.0 * F64.epsilon() * (largest_magnitude(logs) + 1.0) }

// The claims are written in these terms.

pub spec fn is_bad(value: F64, scale: Scale) -> Bool {
  not value.is_finite() or (scale is :log and not (value > 0.0))
}

pub spec fn on_scale(values: [F64], scale: Scale) -> [F64] {
  if scale is :log { values.map(value => value.ln()) } else { values }
}
