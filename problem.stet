// Why a series was refused.

pub type Problem =
  | not_finite(Size)  // The value at this index is NaN or infinite.
  | too_short(Int)    // At least this many values are needed.
  | overflow

pub Problem is Shown {
  fn text(self) -> Text {
    match self {
      :not_finite(at) => "the value at index {at} isn't a finite number"
      :too_short(needed) => "the series needs at least {needed} values"
      :overflow => "a result is too large for a 64-bit float"
    }
  }
}
