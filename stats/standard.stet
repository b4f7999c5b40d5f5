// Puts values on a scale where their squares can be added up without overflow or underflow.
import math

// An original value is `unit * (center + deviations[i])`. The deviations add up to about 0, none is
// larger than 4, and they're all exactly 0 if the values are all the same.
pub data Standard { unit: F64, center: F64, deviations: List<F64> }

pub fn standardize(values: [F64]) -> Standard {
  require not values.is_empty()

  unit = unit_of(values)

  // Measuring from the first value keeps the digits of small changes on a high level.
  first = values[0] / unit
  offsets = values.map(value => value / unit - first)
  shift = mean(offsets)
  Standard { unit, center: first + shift, deviations: offsets.map(offset => offset - shift) }
}

// Returns a power of two near the largest of the values. Dividing by that loses no digits.
pub fn unit_of(values: [F64]) -> F64 {
  (_, exponent) = largest_magnitude(values).frexp()
  F64(1).ldexp(exponent - 1)
}

pub fn Standard.is_constant(self) -> Bool { @deviations.all(deviation => deviation == 0.0) }

pub fn largest_magnitude(values: [F64]) -> F64 {
  var largest = 0.0
  for value in values { largest = max(largest, value.abs()) }
  largest
}

fn mean(values: [F64]) -> F64 { math.sum(values) / F64(values.size) }
