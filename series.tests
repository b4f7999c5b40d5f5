test "on the log scale, the first value that has no finite logarithm is refused" {
  (low, odd) = (each(0.0, -0.0, -5e-324, -3.0), each(F64.nan(), F64.infinity(), -F64.infinity()))
  expect Series([1.0, low, odd, 4.0], 1, :log) fails :not_positive(1)
  expect Series([1.0, odd, low, 4.0], 1, :log) fails :not_finite(1)
  expect Series([1.0, low, odd, 4.0], 1, :original) fails :not_finite(2)
  expect Series([5e-324, F64.max_value(), 1.0, 0.5], 1, :log).values.size == 4
}
