// The KPSS test of whether a series stays around one level (Kwiatkowski, Phillips, Schmidt and
// Shin, 1992).
import math
import ./standard { standardize }

// A steady series exceeds this one time in twenty.
const critical_value = 0.463

pub data DriftTest { statistic: F64, is_steady: Bool }

pub fn test_for_drift(values: [F64]) -> DriftTest {
  require not values.is_empty()

  claim result.is_steady == (result.statistic <= 0.463)

  // This is the number of lags that the Hyndman-Khandakar procedure uses.
  statistic = kpss(standardize(values).deviations, lags: (9 * values.size).isqrt() / 13)
  DriftTest { statistic, is_steady: statistic <= critical_value }
}

fn kpss(deviations: [F64], lags: Size) -> F64 {
  size = deviations.size
  var totals: List<F64> = [0.0]
  for at, deviation in deviations { totals.push(totals[at] + deviation) }

  // The long-run variance with Bartlett's weights is a sum of squared moving totals, which takes
  // one pass and can't come out negative. The window hangs over both ends of the series.
  var window_squares = 0.0
  for end in 1..=size + lags {
    window = totals[min(end, size)] - totals[max(end - lags - 1, 0)]
    window_squares += window * window
  }

  if window_squares == 0.0 { return 0.0 }  // A constant series doesn't drift.
  math.dot(totals, totals) * F64(lags + 1) / (F64(size) * window_squares)
}
