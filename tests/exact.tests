// A series with no noise gets an exact fit, and is forecast to go on just so.
import arima { Order, Report }
import ../samples { all_near, noise, rising_pattern, seasonal_order, summed }

test "a straight line is fitted exactly" {
  model = arima.fit([1.0, 3.0, 5.0, 7.0, 9.0, 11.0], Order { p: 1, d: 1, q: 0 })
  expect model.mean == 2.0 and model.ar == [0.0] and model.noise_deviation == 0.0
}

test "the squares carry on exactly" {
  model = arima.fit(List.filled_by(10, at => F64(at * at)), Order { p: 0, d: 2, q: 0 })
  expect model.forecast(2).map(each => (each.low, each.high)) == [(100.0, 100.0), (121.0, 121.0)]
}

test "a series with no noise needs only one fit" {
  (d, next) = each((0, 1.0), (1, 30.0), (2, 900.0))
  report = arima.build(List.filled_by(30, at => F64(at).powi(d)), steps: 1)
  expect report.history.map(attempt => attempt.order) == [Order { p: 0, d, q: 0 }]
  expect report.forecasts[0].low == next and report.forecasts[0].high == next
}

test "a line whose steps differ only by rounding is an exact fit" {
  report = arima.build(List.filled_by(200, at => 1000.3 + 0.1 * F64(at)), steps: 1)
  expect report.history.size == 1 and report.model.order == Order { p: 0, d: 1, q: 0 }
  expect report.model.aicc == -F64.infinity() and report.checks.looks_like_noise

  forecast = report.forecasts[0]
  expect forecast.value.is_near(1020.3, 1e-9) and forecast.low == forecast.high
}

// A time in microseconds since 1970 is about this large, and a float holds it exactly.
test "a large counter that ticks at random isn't an exact fit" {
  ticks = noise(seed: 1, size: 100).map(shock => F64(Int(shock > 0.0)))
  report = arima.build(summed([1.8e15] + ticks), steps: 100)
  expect report.model.noise_deviation.is_near(0.5, 0.05)
  expect report.forecasts[99].high - report.forecasts[99].low > 10.0
}

fn expect_exact_doubling(report: Report, expected: [F64]) {
  expect report.model.aicc == -F64.infinity() and report.history.size == 1
  expect report.model.mean is some(mean) and mean.is_near(0.693, 1e-3)
  expect all_near(report.forecasts.map(each => each.value), expected, 1e-9)
  expect report.forecasts.all(each => each.low == each.high and each.standard_error == 0.0)
}

test "on the log scale, a series that doubles is an exact fit" {
  series: List<F64> = [3, 6, 12, 24, 48, 96, 192, 384]
  report = arima.build(series, steps: 3, scale: :log)
  expect report.model.order == Order { p: 0, d: 1, q: 0 }
  expect_exact_doubling(report, [768.0, 1536.0, 3072.0])
}

test "a pattern that doubles each season is an exact fit" {
  series: List<F64> = [4, 10, 6, 2, 8, 20, 12, 4, 16, 40, 24, 8, 32, 80]
  report = arima.build(series, steps: 5, period: 4, scale: :log)
  expect "{report.model.order}" == "ARIMA(0,0,0)(0,1,0)[4]"
  expect_exact_doubling(report, [48.0, 16.0, 64.0, 160.0, 96.0])
}

// Near 1, a value's own rounding is far larger than that of its logarithm.
test "growth by a steady percentage is an exact fit with no season, at any level" {
  (level, growth) = (each(1.0, 0.97, 250.0, 1e-200, 1e200), each(1.000001, 1.001, 0.999, 1.05, 3.0))
  period = each(1, 2, 12)
  series = List.filled_by(41, at => level * growth.pow(F64(at)))
  report = arima.build(series[..40], steps: 1, period: period, scale: :log)
  expect report.model.order == Order { p: 0, d: 1, q: 0, period }
  expect report.model.aicc == -F64.infinity() and (report.season_test?.strength else 0.0) == 0.0
  expect (report.forecasts[0].value / series[40]).is_near(1.0, 1e-12)
}

test "small changes near 1 aren't mistaken for rounding" {
  series = noise(seed: 1, size: 50).map(shock => 1.0 + 1e-15 * shock)
  expect arima.build(series, steps: 0, scale: :log).model.noise_deviation.is_near(1e-15, 3e-16)
}

test "a pattern on a line is an exact fit" {
  report = arima.build(rising_pattern, steps: 5, period: 4)
  expect report.season_test == arima.SeasonTest { strength: 1.0, is_seasonal: true }
  expect report.history.map(attempt => attempt.order) == [seasonal_order((0, 0, 0), (0, 1, 0), 4)]
  expect report.model.mean == 8.0 and report.model.aicc == -F64.infinity()
  expect report.forecasts.map(each => each.value) == [43.0, 35.0, 42.0, 54.0, 51.0]
  expect report.forecasts.all(each => each.low == each.high)
}

test "the shortest patterns go on exactly" {
  rising = arima.build([1, 1, 1, 9, 3, 3, 3, 11], steps: 4, period: 4)
  expect rising.forecasts.map(each => each.value) == [5.0, 5.0, 5.0, 13.0]
  expect rising.season_test is some(outcome)
    and outcome.is_seasonal
    and outcome.strength.is_near(1.0, 1e-3)

  level = arima.build([1, 1, 9, 1, 1, 9, 1], steps: 3, period: 3)
  expect level.forecasts.map(each => each.value) == [1.0, 9.0, 1.0]
}

// Takes six periods of a series, and builds from each length that shows a season, up to four
// periods. It forecasts two more, and returns the scales that the models were on.
fn expect_to_go_on(
  series: [F64],
  asked: arima.Scale,
  is_right: fn(F64, F64) -> Bool,
) -> Set<arima.Scale> {
  period = series.size / 6
  var scales = Set<arima.Scale>()
  for size in max(2 * period, period + 4)..=4 * period {
    report = arima.build(series[..size], steps: 2 * period, period: period, scale: asked)
    expect report.forecasts.size == 2 * period
    for at, forecast in report.forecasts {
      expect forecast.low == forecast.value == forecast.high
      expect is_right(forecast.value, series[size + at])
    }

    scales.add(report.model.scale)
  }

  scales
}

// Returns six periods.
fn on_a_line(pattern: [F64], level: F64, slope: F64) -> List<F64> {
  List.filled_by(6 * pattern.size, at => level + slope * F64(at) + pattern[at % pattern.size])
}

type Pattern = List<i8> where 2 <= it.size <= 13

test "any pattern of whole numbers goes on exactly" (pattern: Pattern, level: i32, slope: i8) {
  for (base, unit) in [(0.0, 1.0), (4e15, 1.0), (0.0, 1e11)] {
    series = on_a_line(pattern.map(value => F64(value)), base + F64(level), unit * F64(slope))
    _ = expect_to_go_on(series, :original, (found, actual) => found == actual)
  }
}

test "a pattern of any floats goes on, apart from rounding" {
  (period, height) = (each(2, 3, 7, 12, 52), each(0.0, 1e-9, 1.0))
  (level, slope) = (each(0.0, -7.7, 1000.3), each(0.0, 0.1, -1.3))
  unit = each(1.0, 1e-290, 1e290)
  pattern = noise(seed: period, size: period).map(value => unit * height * value)
  series = on_a_line(pattern, unit * level, unit * slope)
  _ = expect_to_go_on(series, :original, (found, actual) => (found - actual).abs() <= unit * 1e-11)
}

type Counts = List<u8> where 2 <= it.size <= 13

test "on the log scale, any pattern goes on exactly if its line doesn't fall" (
  pattern: Counts,
  slope: u8,
) {
  series = on_a_line(pattern.map(count => F64(count)), 1.0, F64(slope))
  scales = expect_to_go_on(series, :log, (found, actual) => found == actual)
  expect scales.keys() == [:original]
}

test "a pattern that grows by a steady percentage goes on, wherever in the season it stops" {
  (period, height) = (each(2, 3, 7, 12), each(0.0, 1e-6, 0.5))
  (level, growth) = (each(1.0, 250.0, 1e-200), each(1.0, 1.0001, 0.9))
  pattern = noise(seed: period, size: period).map(value => level * (height * value).exp())
  series = List.filled_by(6 * period, at => pattern[at % period] * growth.pow(F64(at)))
  _ = expect_to_go_on(series, :log, (found, actual) => (found / actual).is_near(1.0, 1e-11))
}
