import arima { Limits, Order }
import ../samples { all_near, days, log_passengers, sales, seasonal_order }

test "the drift tests are of the series after its seasonal difference" {
  report = arima.build(log_passengers(), steps: 0, period: 12)
  expect report.season_test is some(outcome)
    and outcome.strength.is_near(0.927, 1e-3)
    and outcome.is_seasonal
  expect all_near(report.drift_tests.map(each => each.statistic), [0.537, 0.059], 1e-3)
  expect (report.model.order.d, report.model.order.seasonal_d) == (1, 1)
}

test "a weekly series carries on its rise" {
  report = arima.build(days, steps: 8, period: 7)
  model = report.model
  expect report.season_test is some(outcome) and outcome.strength.is_near(0.989, 1e-3)
  expect model.order == seasonal_order((1, 0, 0), (1, 1, 0), 7) and model.aicc.is_near(161.12, 0.01)
  expect all_near(model.ar + model.seasonal_ar + [model.mean else 0.0], [0.45, -0.50, 3.48], 0.01)

  expected = [90.4, 100.3, 65.2, 50.7, 89.7, 94.7, 93.7, 93.4]
  expect all_near(report.forecasts.map(each => each.value), expected, 0.1)
}

test "by default P and Q go up to 2, and D goes up to 1" {
  expect Limits {} == Limits { max_seasonal_p: 2, max_seasonal_d: 1, max_seasonal_q: 2 }
}

test "three seasons are tested whatever the limit, and get one seasonal difference at most" {
  (max_seasonal_d, seasonal_d) = each((0, 0), (1, 1), (2, 1))
  report = arima.build(log_passengers()[..36], 0, Limits { max_seasonal_d }, period: 12)
  expect report.season_test is some(outcome)
    and outcome.strength.is_near(0.918, 1e-3)
    and outcome.is_seasonal
  expect (report.model.order.d, report.model.order.seasonal_d) == (1, seasonal_d)
}

test "a season that's too weak for under three periods can still get seasonal terms" {
  report = arima.build(log_passengers()[..35], steps: 0, period: 12)
  expect report.season_test is some(outcome)
    and not outcome.is_seasonal
    and report.model.order == seasonal_order((0, 1, 0), (1, 0, 0), 12)
  expect all_near(report.model.seasonal_ar, [0.842], 1e-3)
    and report.model.aicc.is_near(-82.64, 0.01)
}

test "a weak season isn't differenced" {
  report = arima.build(sales, steps: 3, period: 4)
  expect report.season_test is some(outcome)
    and outcome.strength.is_near(0.491, 1e-3)
    and not outcome.is_seasonal
  expect "{report.model.order}" == "ARIMA(0,1,0)(0,0,0)[4]"
    and report.model.aicc.is_near(68.59, 0.01)
  expect report.forecasts == arima.build(sales, steps: 3).forecasts
}

test "a period that's longer than the series changes only how its orders are shown" {
  period = each(1_000_000_000_000, Int.max_value())
  (report, plain) = (arima.build(sales, steps: 3, period: period), arima.build(sales, steps: 3))
  expect report.season_test is none and report.forecasts == plain.forecasts
  expect report.history
    == plain.history.map(each => arima.Attempt { ..each, order: Order { ..each.order, period } })
}

test "period 1 is no season" {
  report = arima.build(sales, steps: 3, period: 1)
  expect report == arima.build(sales, steps: 3)
  expect report.season_test is none and "{report.model.order}" == "ARIMA(0,1,0)"
}

test "a line or a parabola has no season, whatever its rounding" {
  (period, degree) = (each(2, 5, 12), each(0, 1, 2))
  series = List.filled_by(60, at => 1000.3 + 0.1 * F64(at).powi(degree))
  report = arima.build(series, steps: 0, period: period)
  expect report.season_test == arima.SeasonTest { strength: 0.0, is_seasonal: false }
  expect report.model.order == Order { p: 0, d: degree, q: 0, period }
}
