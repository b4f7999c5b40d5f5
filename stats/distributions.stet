// The tails of distributions, for intervals and p-values.

// Returns how many standard deviations either side of the mean hold this share of a normal
// distribution.
pub fn normal_half_width(share: F64) -> F64 {
  // No share below 1 that an F64 can hold needs as many as 9.
  var low = 0.0, high = 9.0
  for _ in 0..64 {
    middle = (low + high) / 2.0
    if (middle / F64(2).sqrt()).erfc() > 1.0 - share { low = middle } else { high = middle }
  }

  low
}

// Returns the chance that a chi-squared variable is at least `statistic`.
pub fn chi_squared_tail(statistic: F64, degrees_of_freedom: Int) -> F64 {
  require degrees_of_freedom >= 1

  if statistic <= 0.0 { return 1.0 }

  // Every two degrees add a term. It's worked out in logarithms, since its parts could overflow.
  half = statistic / 2.0
  var tail = if degrees_of_freedom % 2 == 1 { half.sqrt().erfc() } else { 0.0 }
  for degrees in degrees_of_freedom % 2..degrees_of_freedom by 2 {
    power = F64(degrees) / 2.0
    tail += (power * half.ln() - half - (power + 1.0).ln_gamma()).exp()
  }

  min(tail, 1.0)  // Rounding can carry the sum just past 1.
}
