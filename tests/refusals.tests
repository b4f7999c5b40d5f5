// Series that are too short, have a bad value or overflow, and arguments that their types refuse.
import arima { Order, Period }
import sim
import tasks
import ../samples { days, hormone, log_passengers, noise, seasonal_order, summed }
import ./helpers { mean_only }

test "a series that's too short for the order is refused" {
  expect arima.fit(hormone[..7], Order { p: 2, d: 1, q: 1 }) fails :too_short(8)
  expect arima.fit(hormone, Order { p: 1 << 56, d: 1 << 56, q: 1 << 56 }) fails :too_short(_)
}

test "each seasonal term or difference needs another season of values" {
  expect arima.fit(
    log_passengers()[..29],
    seasonal_order((0, 1, 1), (0, 1, 1), 12),
  ) fails :too_short(30)
  expect arima.fit(days, seasonal_order((1, 2, 3), (2, 1, 2), 7)) fails :too_short(45)
  expect arima.fit(days[..11], seasonal_order((0, 0, 0), (0, 1, 0), 7)).residuals.size == 4

  (count, period) = each((1, Int.max_value()), (1 << 56, 1 << 56))
  expect arima.fit(days, seasonal_order((0, 0, 0), (count, count, count), period)) fails :too_short(
    needed
  ) and needed == Int.max_value()
}

test "period 0 is refused, and so is a seasonal order with period 1" {
  expect Period.of(each(0, -12)) is none and Period.of(1) is not none

  sim.allow_panics(1)
  seasonal: (Size, Size, Size) = each((1, 0, 0), (0, 1, 0), (0, 0, 1))
  expect tasks.isolated(() => seasonal_order((0, 0, 0), seasonal, 1)) fails _
  expect tasks.isolated(() => seasonal_order((0, 0, 0), seasonal, 2)) succeeds
}

test "a confidence is strictly between 0 and 1" {
  expect arima.Confidence.of(each(0.0, 1.0, 95.0, F64.nan())) is none
  expect arima.Confidence.of(each(0.001, 0.999)) is not none
}

test "a series that can't be used is refused, with a period too" {
  var series = summed(noise(seed: 1, size: 20))
  series[13] = each(F64.nan(), F64.infinity())
  expect arima.build(series, steps: 0, period: each(4, 12)) fails :not_finite(13)
  expect arima.build(series[..3], steps: 0, period: 2) fails :too_short(4)
}

test "on the log scale, a fit refuses the first bad value" {
  expect arima.fit([5.0, 3.0, 0.0, 4.0, -1.0, 6.0], mean_only, :log) fails :not_positive(2)
  expect arima.fit([5.0, 3.0, -2.0, F64.nan(), 4.0, 6.0], mean_only, :log) fails :not_positive(2)
  expect arima.fit([5.0, F64.nan(), 0.0, 4.0, 2.0, 6.0], mean_only, :log) fails :not_finite(1)
  expect arima.fit([5.0, 0.0, 4.0], mean_only, :log) fails :too_short(4)
}

test "so does a build, whether or not it measures a season" {
  (period, nan) = (each(1, 2, 12), F64.nan())
  (series, expected) = each(
    ([5.0, 3.0, 0.0, 4.0, -1.0, 6.0], arima.Problem.not_positive(2)),
    ([5.0, 3.0, -2.0, nan, 4.0, 6.0], arima.Problem.not_positive(2)),
    ([5.0, nan, 0.0, 4.0, 2.0, 6.0], arima.Problem.not_finite(1)),
  )

  expect arima.build(series, 1, period: period, scale: :log) fails problem and problem == expected
}

test "a build refuses a bad value before it refuses a short series" {
  expect arima.build([5.0, 0.0, 4.0], steps: 1, scale: :log) fails :not_positive(1)
  expect arima.build([5.0, 1.0, 4.0], steps: 1, scale: :log) fails :too_short(4)
}

test "values of 0 or less are fine unless the log scale is asked for" {
  report = arima.build([5.0, 3.0, 0.0, 4.0, -1.0, 6.0], steps: 1)
  expect report.model.mean is some(mean) and mean.is_near(2.83, 0.01)
}

test "a line with a 0 is refused, though it would be exact on the original scale" {
  expect arima.build([0, 1, 2, 3, 4, 5], steps: 1, scale: :log) fails :not_positive(0)
}

test "a rising pattern is refused for a 0 at any place in its season" {
  at = each(0..4)
  series = List.filled_by(12, time => F64(time / 4 + Int(time % 4 != at)))
  expect arima.build(series, 1, period: 4, scale: :log) fails :not_positive(bad) and bad == at
}

test "a series whose noise overflows is refused" {
  series = [1.7e308, -1.7e308, 1.7e308, -1.7e308]
  expect arima.fit(series, Order { p: 0, d: 0, q: 0 }) fails :overflow
  expect arima.build(series, steps: 0) fails :overflow
}

test "a forecast that would overflow is refused" {
  model = arima.fit(List.filled_by(10, at => 1e307 * F64(at)), Order { p: 0, d: 1, q: 0 })
  expect model.forecast(8).size == 8
  expect model.forecast(9) fails :overflow
}

test "a forecast is refused even if only one end of its interval would overflow" {
  sign = each(1.0, -1.0)
  model = arima.fit([1.7e308, 1.0e308, 1.7e308, 1.0e308].map(value => sign * value), Order {
    p: 0,
    d: 0,
    q: 0,
  })

  expect model.forecast(1, confidence: 0.5).size == 1
  expect model.forecast(1, confidence: 0.95) fails :overflow
}

test "a forecast that would overflow is refused, though its logarithm wouldn't" {
  model = arima.fit([1e260, 1e270, 1e280, 1e290, 1e300], Order { p: 0, d: 1, q: 0 }, :log)
  expect model.forecast(1) fails :overflow
}

test "so is one whose interval or standard error alone would" {
  wide = arima.fit([1e290, 1e305, 1e290, 1e305], mean_only, :log)
  expect wide.forecast(1, confidence: 0.5).size == 1
  expect wide.forecast(1, confidence: 0.95) fails :overflow

  // The forecast is 1e308, and its logarithm's standard error is over 7.
  high = arima.fit([1e304, 1e302, 1e306, 1e304, 1e308], Order { p: 0, d: 1, q: 0 }, :log)
  expect high.forecast(1, confidence: 0.001) fails :overflow
}
