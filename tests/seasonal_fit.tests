import arima
import ../samples { all_near, days, log_passengers, noise, seasonal_order }

test "a seasonal coefficient's margin is counted in whole seasons" {
  model = arima.fit(log_passengers(), seasonal_order((0, 1, 1), (1, 0, 0), 12))
  expect model.is_stable() and all_near(model.seasonal_ar, [0.930], 1e-3)
  expect model.mean is none and model.aicc.is_near(-470.22, 0.01)

  expect arima.fit(days, seasonal_order((1, 0, 0), (0, 1, 1), 7)) fails :unstable
}

test "a model is checked at up to two periods of lags" {
  (period, size, lags) = each((52, 200, 40), (52, 600, 104), (7, 600, 24))
  model = arima.fit(noise(seed: 1, size), seasonal_order((1, 0, 0), (0, 0, 1), period))
  expect model.check_residuals().autocorrelations.size == lags
  expect model.check_residuals().degrees_of_freedom == lags - 2
}
