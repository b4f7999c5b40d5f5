// Which scale a build is on when the log scale is asked for. An exact level or rising line stays on
// the original one.
import arima { Limits, Report }
import ../samples { all_near, rising_pattern, seasonal_order }
import ./helpers { figures }

fn counting(first: Int, last: Int) -> List<F64> {
  List.filled_by(last - first + 1, at => F64(first + at))
}

fn expect_exactly(report: Report, expected: [F64]) {
  expect report.forecasts.map(each => each.value) == expected
  expect report.forecasts.all(each => each.low == each.high) and report.model.scale == :original
}

test "a pattern on a rising line or a level goes on just so" {
  expect_exactly(arima.build(rising_pattern, steps: 4, period: 4, scale: :log), [43, 35, 42, 54])

  pattern: List<F64> = [10, 20, 7, 3]
  expect_exactly(arima.build(pattern + pattern + pattern, 4, period: 4, scale: :log), pattern)
}

test "so does a line with no period" {
  (last, steps) = each((120, 12), (100, 30))
  report = arima.build(counting(1, last), steps, scale: :log)
  expect_exactly(report, counting(last + 1, last + steps))
}

test "a pattern on a falling line stays on the log scale" {
  series: List<F64> = [46, 58, 55, 47, 38, 50, 47, 39, 30, 42, 39, 31, 22, 34]
  Report { model, forecasts, .. } = arima.build(series, steps: 12, period: 4, scale: :log)
  expect model.scale == :log
  expect forecasts[0].value.is_near(31.8, 0.1) and forecasts[11].value.is_near(18.5, 0.1)
}

test "a named order stays on the log scale" {
  expect arima.fit(rising_pattern, seasonal_order((0, 0, 0), (0, 1, 0), 4), :log).scale == :log
}

// Compares a build with the same one on the original scale, and returns its model's scale.
fn expect_right_scale(series: [F64], limits: Limits, period: Int) -> arima.Scale {
  report = arima.build(series, 1, limits, 0.5, period, :log)
  plain = arima.build(series, 1, limits, 0.5, period)
  if plain.model.aicc == -F64.infinity()
      and plain.model.order.d + plain.model.order.seasonal_d <= 1
      and (plain.model.mean else 0.0) >= 0.0 {
    expect report == plain
    expect report.model.forecast(1000).all(each => 0.0 < each.low == each.high)
  } else {
    expect report.model.scale == :log
  }

  named = arima.fit(series, report.model.order, report.model.scale)
  expect named == report.model and named.forecast(1, 0.5) == report.forecasts
  report.model.scale
}

type Trend = level | rise | fall | curve | late_jump

fn Trend.at(self, time: Int) -> Int {
  match self {
    :level => 1
    :rise => 1 + 3 * time
    :fall => 20 - time
    :curve => 1 + time * time
    :late_jump => 1 + time + time / 13
  }
}

// A short line can test as steady, and a limit can forbid the difference that would be exact.
test "the report is the original scale's just when that's exact, and neither curves nor falls" {
  (period, max_d, max_seasonal_d) = (each(1, 3, 4), each(0..=2), each(0, 1))
  limits = Limits {
    max_p: 1,
    max_d,
    max_q: 0,
    max_seasonal_p: 0,
    max_seasonal_d,
    max_seasonal_q: 0,
  }

  var scales = Set<arima.Scale>()
  for trend in Trend.all {
    for (height, unit) in [(0, 1.0), (0, 0.1), (90, 1.0), (90, 0.1), (90, 1e-300), (0, 1e200)] {
      series = List.filled_by(14, at => unit * F64(trend.at(at) + height * (at % 4)))
      for size in 4..=14 {
        scales.add(expect_right_scale(series[..size], limits, period))
      }
    }
  }

  expect scales.size == 2
}

test "differences that overflow on the original scale don't get a series refused on the log scale" {
  shape = counting(1, 17) + List.filled(40, 17.0) + [13.0, 17.0, 1.0]
  (series, period) = (shape.map(value => 1e307 * value), each(1, 100))
  expect arima.build(series, steps: 0, period: period) fails :overflow
  expect arima.build(series, steps: 0, period: period, scale: :log).model.scale == :log
}

test "an exact line that passes the largest float is refused, and doesn't fall back on logarithms" {
  unit = F64(2).powi(1020)
  series = counting(1, 10).map(count => unit * count)
  expected = counting(11, 15).map(count => unit * count)
  expect_exactly(arima.build(series, steps: 5, scale: :log), expected)
  expect arima.build(series, steps: 6, scale: :log) fails :overflow
}

test "a line so short that it tests as steady stays on the log scale" {
  Report { model, forecasts, .. } = arima.build([10, 20, 30, 40], steps: 1, scale: :log)
  expect "{model.order}" == "ARIMA(0,0,0)" and model.scale == :log
  expect all_near(figures(forecasts[0]), [22.13, 6.81, 71.91], 0.01)

  longer = arima.build([10, 20, 30, 40, 50], steps: 1, scale: :log)
  expect "{longer.model.order}" == "ARIMA(0,1,0)"
  expect_exactly(longer, [60])
}

test "so do the squares, which are only exact after two differences" {
  report = arima.build(counting(1, 12).map(count => count * count), steps: 1, scale: :log)
  model = report.model
  expect "{model.order}" == "ARIMA(1,2,0)" and model.scale == :log and model.mean is none
  expect model.aicc.is_near(-6.27, 0.01) and report.forecasts[0].value.is_near(168.7, 0.1)
  expect not report.is_steady() and report.checks.wild_index == 3
}
