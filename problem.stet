// Why a series was refused, or an order couldn't be fitted to it.

pub type Problem =
  | not_finite(Size)    // The value at this index is NaN or infinite.
  | not_positive(Size)  // The value at this index is 0 or less, on the log scale.
  | too_short(Int)      // At least this many values are needed.
  | overflow
  | unstable
  | not_converged

pub Problem is Shown {
  fn text(self) -> Text {
    match self {
      :not_finite(at) => "the value at index {at} isn't a finite number"
      :not_positive(at) => "the value at index {at} isn't above 0, so it has no logarithm"
      :too_short(needed) => "the series needs at least {needed} values"
      :overflow => "a result is too large for a 64-bit float"
      :unstable => "the fit has a root on or near the unit circle"
      :not_converged => "the fit didn't converge"
    }
  }
}
