// The checks of a model's residuals, for autocorrelation and for a wild value.
import arima { Order }
import ../samples { all_near, noise, passengers, seasonal_order, shop, users }
import ./helpers { figures, mean_only }

test "the residuals look like noise only once the model has enough terms" {
  expect not arima.fit(users, Order { p: 0, d: 1, q: 0 }).check_residuals().looks_like_noise

  checks = arima.fit(users, Order { p: 1, d: 1, q: 1 }).check_residuals()
  expect checks.looks_like_noise and checks.degrees_of_freedom == checks.autocorrelations.size - 2
}

test "a model is checked at up to two periods of lags" {
  (period, size, lags) = each((52, 200, 40), (52, 600, 104), (7, 600, 24))
  model = arima.fit(noise(seed: 1, size), seasonal_order((1, 0, 0), (0, 0, 1), period))
  expect model.check_residuals().autocorrelations.size == lags
  expect model.check_residuals().degrees_of_freedom == lags - 2
}

fn mistyped(series: [F64], at: Size, value: F64) -> List<F64> {
  series[..at] + [value] + series[at + 1..]
}

test "a wild value is flagged, and that changes nothing else" {
  report = arima.build(mistyped(passengers, 30, 1990.0), steps: 7, period: 12)
  expect report.checks.looks_like_noise and report.forecasts[6].value.is_near(464.9, 0.1)
  expect report.checks.wild_index == 30
}

test "so is one that's wildly low, on the log scale" {
  report = arima.build(mistyped(passengers, 30, 1.0), steps: 0, period: 12, scale: :log)
  expect report.checks.wild_index == 30
}

test "the index counts the values that differencing used up" {
  model = arima.fit(mistyped(passengers, 143, 4320.0), seasonal_order((0, 1, 0), (0, 1, 0), 12))
  expect model.check_residuals().wild_index == 143
}

test "the true counts have no flag" {
  report = arima.build(passengers, steps: 0, period: 12, scale: each(arima.Scale.all))
  expect report.checks.wild_index is none
}

test "a true peak is flagged until it's seen to be a season" {
  expect arima.build(shop[..23], steps: 0, period: 12).checks.wild_index == 11
  expect arima.build(shop, steps: 0, period: 12).checks.wild_index is none
}

test "11 times the median size is wild, and 9 times isn't" {
  series = mistyped([5.0; 12], 3, 17.0)
  expect arima.fit(series, mean_only).check_residuals().wild_index == 3
  expect arima.fit(series[..10], mean_only).check_residuals().wild_index is none
}

test "an extra zero is flagged wherever it's typed, or else at a later value that it feeds" {
  limits = arima.Limits { max_p: 2, max_q: 0, max_seasonal_p: 1, max_seasonal_q: 0 }
  for at, count in passengers {
    report = arima.build(mistyped(passengers, at, 10.0 * count), 0, limits, period: 12)
    Order { p, d, q, seasonal_p, seasonal_d, seasonal_q, .. } = report.model.order
    longest_lag = p + d + q + 12 * (seasonal_p + seasonal_d + seasonal_q)
    expect report.checks.wild_index is some(index) and at <= index <= at + longest_lag
  }
}

// The rule as README.md and NOTES.md give it. The last residual is that of the series' last value.
fn plain_wild_index(residuals: [F64], series_size: Size) -> Int? {
  sizes = residuals.map(residual => residual.abs())
  (rising, count) = (sizes.sorted(), sizes.size)
  median = if count % 2 == 1 {
    rising[count / 2]
  } else {
    (rising[count / 2 - 1] + rising[count / 2]) / 2.0
  }

  if rising[count - 1] <= 10.0 * median { return none }
  series_size - count + try sizes.find(rising[count - 1])
}

test "any model flags just what the plain rule does" (values: [u8; 15], place: u8, wild: u16) {
  series = mistyped(values.map(value => F64(value) + 1.0), Int(place) % 15, F64(wild) + 1.0)
  for (d, seasonal_d) in [(0, 0), (1, 0), (2, 0), (0, 1), (1, 1), (0, 2)] {
    for scale in arima.Scale.all {
      model = arima.fit(series, seasonal_order((0, d, 0), (0, seasonal_d, 0), 3), scale)
      expect model.check_residuals().wild_index == plain_wild_index(model.residuals, series.size)
    }
  }
}

test "an exact fit has no flag, even if rounding moved just one of its values" {
  series = mistyped([0.3; 20], 7, each(0.3, 0.1 + 0.2))
  model = arima.fit(series, Order { p: each(0, 1), d: each(0, 1), q: 0 }, each(arima.Scale.all))
  expect model.aicc == -F64.infinity() and model.check_residuals().wild_index is none
}

test "a wild first value has no residual of its own, so the next is flagged" {
  series: List<F64> = [500, 51, 53, 52, 54, 55, 54, 56, 58, 57, 59, 60]
  expect arima.fit(series, Order { p: 0, d: 1, q: 0 }).check_residuals().wild_index == 1
}

test "the one change in a series that stands still is flagged" {
  model = arima.fit(List.filled(8, 20.0) + List.filled(4, 21.0), Order { p: 0, d: 1, q: 0 })
  expect model.mean is none and model.check_residuals().wild_index == 8
  expect all_near(figures(model.forecast(1)[0]), [21.00, 20.41, 21.59], 0.01)
}
