import arima { Order }
import ../samples { passengers, seasonal_order, shop }

const mean_only = Order { p: 0, d: 0, q: 0 }

fn mistyped(series: [F64], at: Size, value: F64) -> List<F64> {
  series[..at] + [value] + series[at + 1..]
}

test "a wild value is flagged, and that changes nothing else" {
  report = arima.build(mistyped(passengers, 30, 1990.0), steps: 7, period: 12)
  expect report.checks.looks_like_noise and report.forecasts[6].value.is_near(464.9, 0.1)
  expect report.checks.wild_index == 30
}

test "so is one that's wildly low, on the log scale" {
  report = arima.build(mistyped(passengers, 30, 1.0), steps: 0, period: 12, scale: :log)
  expect report.checks.wild_index == 30
}

test "the index counts the values that differencing used up" {
  model = arima.fit(mistyped(passengers, 143, 4320.0), seasonal_order((0, 1, 0), (0, 1, 0), 12))
  expect model.check_residuals().wild_index == 143
}

test "the true counts have no flag" {
  report = arima.build(passengers, steps: 0, period: 12, scale: each(arima.Scale.all))
  expect report.checks.wild_index is none
}

test "a true peak is flagged until it's seen to be a season" {
  expect arima.build(shop[..23], steps: 0, period: 12).checks.wild_index == 11
  expect arima.build(shop, steps: 0, period: 12).checks.wild_index is none
}

test "11 times the median size is wild, and 9 times isn't" {
  series = mistyped([5.0; 12], 3, 17.0)
  expect arima.fit(series, mean_only).check_residuals().wild_index == 3
  expect arima.fit(series[..10], mean_only).check_residuals().wild_index is none
}
