// Puts values on a scale where their squares can be added up without overflow or underflow.
import math

// An original value is `unit * (center + deviations[i])`. The deviations add up to about 0, none is
// larger than 4, and they're all exactly 0 if the values are all the same.
pub data Standard { unit: F64, center: F64, deviations: List<F64> }

pub fn standardize(values: [F64]) -> Standard {
  require not values.is_empty()

  // Dividing by a power of two loses no digits.
  (_, exponent) = largest_magnitude(values).frexp()
  unit = F64(1).ldexp(exponent - 1)

  // Measuring from the first value keeps the digits of small changes on a high level.
  first = values[0] / unit
  offsets = values.map(value => value / unit - first)
  shift = mean(offsets)
  Standard { unit, center: first + shift, deviations: offsets.map(offset => offset - shift) }
}

pub fn Standard.is_constant(self) -> Bool { @deviations.all(deviation => deviation == 0.0) }

pub fn largest_magnitude(values: [F64]) -> F64 {
  var largest = 0.0
  for value in values { largest = max(largest, value.abs()) }
  largest
}

fn mean(values: [F64]) -> F64 { math.sum(values) / F64(values.size) }
