import arima { Period }
import sim
import tasks
import ../samples { all_near, days, log_passengers, noise, seasonal_order }

test "a seasonal coefficient's margin is counted in whole seasons" {
  model = arima.fit(log_passengers(), seasonal_order((0, 1, 1), (1, 0, 0), 12))
  expect model.is_stable() and all_near(model.seasonal_ar, [0.930], 1e-3)
  expect model.mean is none and model.aicc.is_near(-470.22, 0.01)

  expect arima.fit(days, seasonal_order((1, 0, 0), (0, 1, 1), 7)) fails :unstable
}

test "each seasonal term or difference needs another season of values" {
  expect arima.fit(
    log_passengers()[..29],
    seasonal_order((0, 1, 1), (0, 1, 1), 12),
  ) fails :too_short(30)
  expect arima.fit(days, seasonal_order((1, 2, 3), (2, 1, 2), 7)) fails :too_short(45)
  expect arima.fit(days[..11], seasonal_order((0, 0, 0), (0, 1, 0), 7)).residuals.size == 4

  (count, period) = each((1, Int.max_value()), (1 << 56, 1 << 56))
  expect arima.fit(days, seasonal_order((0, 0, 0), (count, count, count), period)) fails :too_short(
    needed
  ) and needed == Int.max_value()
}

test "a model is checked at up to two periods of lags" {
  (period, size, lags) = each((52, 200, 40), (52, 600, 104), (7, 600, 24))
  model = arima.fit(noise(seed: 1, size), seasonal_order((1, 0, 0), (0, 0, 1), period))
  expect model.check_residuals().autocorrelations.size == lags
  expect model.check_residuals().degrees_of_freedom == lags - 2
}

test "period 0 is refused, and so is a seasonal order with period 1" {
  expect Period.of(each(0, -12)) is none and Period.of(1) is not none

  sim.allow_panics(1)
  seasonal: (Size, Size, Size) = each((1, 0, 0), (0, 1, 0), (0, 0, 1))
  expect tasks.isolated(() => seasonal_order((0, 0, 0), seasonal, 1)) fails _
  expect tasks.isolated(() => seasonal_order((0, 0, 0), seasonal, 2)) succeeds
}
