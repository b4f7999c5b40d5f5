// Asks for the log scale for series that go on exactly without it.
import arima { Report }
import ../samples { seasonal_order }

const rising: List<F64> = [10, 22, 19, 11, 18, 30, 27, 19, 26, 38, 35, 27, 34, 46]

fn counting(first: Int, last: Int) -> List<F64> {
  List.filled_by(last - first + 1, at => F64(first + at))
}

fn expect_exactly(report: Report, expected: [F64]) {
  expect report.forecasts.map(each => each.value) == expected
  expect report.forecasts.all(each => each.low == each.high) and report.model.scale == :original
}

test "a pattern on a rising line or a level goes on just so" {
  expect_exactly(arima.build(rising, steps: 4, period: 4, scale: :log), [43, 35, 42, 54])

  pattern: List<F64> = [10, 20, 7, 3]
  expect_exactly(arima.build(pattern + pattern + pattern, 4, period: 4, scale: :log), pattern)
}

test "so does a line with no period" {
  (last, steps) = each((120, 12), (100, 30))
  report = arima.build(counting(1, last), steps, scale: :log)
  expect_exactly(report, counting(last + 1, last + steps))
}

test "a pattern on a falling line stays on the log scale" {
  falling: List<F64> = [46, 58, 55, 47, 38, 50, 47, 39, 30, 42, 39, 31, 22, 34]
  Report { model, forecasts, .. } = arima.build(falling, steps: 12, period: 4, scale: :log)
  expect model.scale == :log
  expect forecasts[0].value.is_near(31.8, 0.1) and forecasts[11].value.is_near(18.5, 0.1)
}

test "a line with a bad value is still refused" {
  expect arima.build(counting(0, 5), steps: 1, scale: :log) fails :not_positive(0)
}

test "a named order stays on the log scale" {
  expect arima.fit(rising, seasonal_order((0, 0, 0), (0, 1, 0), 4), :log).scale == :log
}
