import ./differencing { difference }
import ./samples { noise, summed }

test "the quick test passes whatever one difference or none makes constant" (gaps: [u8; 7]) {
  for (slope, height) in [(0.0, 0.0), (0.0625, 0.0), (0.0625, 0.125)] {
    series = List.filled_by(7, at => {
      1.25 + slope * F64(at) + height * F64(at % 3) + F64(gaps[at] % 5) * F64.epsilon()
    })

    results = [(0, 0), (1, 0), (0, 1)].map(
      ((d, seasonal_d)) => difference(Series(series, 3, :original), d, seasonal_d)
    )
    if results.any(each => each.is_constant()) { expect may_have_even_steps(series, 3) }
  }
}

expect not may_have_even_steps(summed(noise(seed: 1, size: 20)), 3)
