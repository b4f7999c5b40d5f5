// The tails of distributions, for intervals and p-values.

// Returns how many standard deviations either side of the mean hold this share of a normal
// distribution.
pub fn normal_half_width(share: F64) -> F64 {
  // No share below 1 that an F64 can hold needs as many as 9.
  var low = 0.0, high = 9.0
  for _ in 0..64 {
    middle = (low + high) / 2.0
    if (middle / F64(2).sqrt()).erfc() > 1.0 - share { low = middle } else { high = middle }
  }

  low
}
