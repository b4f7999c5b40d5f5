// How `build` measures a season and decides to difference by it, from long series and short ones.
import arima { Limits, Order, Report }
import ../samples { all_near, days, log_passengers, noise, passengers, sales, seasonal_order, shop }
import ./helpers { figures }

test "the drift tests are of the series after its seasonal difference" {
  report = arima.build(log_passengers(), steps: 0, period: 12)
  expect report.season_test is some(outcome)
    and outcome.strength.is_near(0.927, 1e-3)
    and outcome.is_seasonal
  expect all_near(report.drift_tests.map(each => each.statistic), [0.537, 0.059], 1e-3)
  expect (report.model.order.d, report.model.order.seasonal_d) == (1, 1)
}

test "a weekly series carries on its rise" {
  report = arima.build(days, steps: 8, period: 7)
  model = report.model
  expect report.season_test is some(outcome) and outcome.strength.is_near(0.989, 1e-3)
  expect model.order == seasonal_order((1, 0, 0), (1, 1, 0), 7) and model.aicc.is_near(161.12, 0.01)
  expect all_near(model.ar + model.seasonal_ar + [model.mean else 0.0], [0.45, -0.50, 3.48], 0.01)

  expected = [90.4, 100.3, 65.2, 50.7, 89.7, 94.7, 93.7, 93.4]
  expect all_near(report.forecasts.map(each => each.value), expected, 0.1)
}

test "three seasons are tested whatever the limit, and get one seasonal difference at most" {
  (max_seasonal_d, seasonal_d) = each((0, 0), (1, 1), (2, 1))
  report = arima.build(log_passengers()[..36], 0, Limits { max_seasonal_d }, period: 12)
  expect report.season_test is some(outcome)
    and outcome.strength.is_near(0.918, 1e-3)
    and outcome.is_seasonal
  expect (report.model.order.d, report.model.order.seasonal_d) == (1, seasonal_d)
}

test "a season that's too weak for under three periods can still get seasonal terms" {
  report = arima.build(log_passengers()[..35], steps: 0, period: 12)
  expect report.season_test is some(outcome)
    and not outcome.is_seasonal
    and report.model.order == seasonal_order((0, 1, 0), (1, 0, 0), 12)
  expect all_near(report.model.seasonal_ar, [0.842], 1e-3)
    and report.model.aicc.is_near(-82.64, 0.01)
}

test "a weak season isn't differenced" {
  report = arima.build(sales, steps: 3, period: 4)
  expect report.season_test is some(outcome)
    and outcome.strength.is_near(0.491, 1e-3)
    and not outcome.is_seasonal
  expect "{report.model.order}" == "ARIMA(0,1,0)(0,0,0)[4]"
    and report.model.aicc.is_near(68.59, 0.01)
  expect report.forecasts == arima.build(sales, steps: 3).forecasts
}

test "a period that's longer than the series changes only how its orders are shown" {
  period = each(1_000_000_000_000, Int.max_value())
  (report, plain) = (arima.build(sales, steps: 3, period: period), arima.build(sales, steps: 3))
  expect report.season_test is none and report.forecasts == plain.forecasts
  expect report.history
    == plain.history.map(each => arima.Attempt { ..each, order: Order { ..each.order, period } })
}

test "period 1 is no season" {
  report = arima.build(sales, steps: 3, period: 1)
  expect report == arima.build(sales, steps: 3)
  expect report.season_test is none and "{report.model.order}" == "ARIMA(0,1,0)"
}

test "a line or a parabola has no season, whatever its rounding" {
  (period, degree) = (each(2, 5, 12), each(0, 1, 2))
  series = List.filled_by(60, at => 1000.3 + 0.1 * F64(at).powi(degree))
  report = arima.build(series, steps: 0, period: period)
  expect report.season_test == arima.SeasonTest { strength: 0.0, is_seasonal: false }
  expect report.model.order == Order { p: 0, d: degree, q: 0, period }
}

fn has_season(report: Report, strength: F64, tolerance: F64) -> Bool {
  report.season_test is some(outcome)
    and outcome.is_seasonal
    and outcome.strength.is_near(strength, tolerance)
}

test "the shop's next December is like its other two" {
  report = arima.build(shop, steps: 1, period: 12)
  expect all_near(figures(report.forecasts[0]), [303.1, 299.1, 307.1], 0.1)
  expect has_season(report, 0.9985, 1e-4) and "{report.model.order}" == "ARIMA(0,0,1)(0,1,0)[12]"
}

test "two years are enough for a season" {
  report = arima.build(shop[..24], steps: 12, period: 12)
  expect all_near(figures(report.forecasts[11]), [305.0, 300.3, 309.7], 0.1)
  expect has_season(report, 0.9991, 1e-4) and "{report.model.order}" == "ARIMA(0,0,0)(0,1,0)[12]"
}

test "a short series is seasonal if its strength is over 0.9" {
  report = arima.build(passengers[..24], steps: 7, period: 12)
  expect all_near(figures(report.forecasts[6]), [192.0, 159.7, 224.3], 0.1)
  expect has_season(report, 0.903, 1e-3) and "{report.model.order}" == "ARIMA(0,1,0)(0,1,0)[12]"
}

test "a weaker one isn't, but can still get seasonal terms" {
  report = arima.build(passengers[..30], steps: 1, period: 12)
  expect "{report.model.order}" == "ARIMA(0,1,0)(1,0,0)[12]"
  expect report.forecasts[0].value.is_near(194.6, 0.1)
  expect report.season_test is some(outcome)
    and outcome.strength.is_near(0.793, 1e-3)
    and not outcome.is_seasonal
}

test "there's no strength from under two periods, or under a period and four values" {
  months = arima.build(shop[..23], steps: 1, period: 12)
  expect months.season_test is none and months.forecasts[0].value.is_near(109.0, 0.1)

  thirds = arima.build([1, 1, 9, 1, 1, 9], steps: 1, period: 3)
  expect thirds.season_test is none and thirds.forecasts[0].value.is_near(3.67, 0.01)
}

test "a regular peak comes back, wherever it falls and the series stops, on either scale" {
  (period, slope, scale) = (each(4, 7, 12), each(0.0, 0.5), each(arima.Scale.all))
  for size in 2 * period..3 * period {
    for peak in 0..period {
      expected = List.filled_by(size + period, at => {
        (usual, rise) = (if at % period == peak { 300.0 } else { 100.0 }, slope * F64(at))
        if scale is :log { usual * (rise / 100.0).exp() } else { usual + rise }
      })

      shocks = noise(seed: size * period + peak, size)
      series = List.filled_by(size, at => expected[at] + shocks[at])
      forecasts = arima.build(series, period, period: period, scale: scale).forecasts
      expect all_near(forecasts.map(each => each.value), expected[size..], 20.0)
    }
  }
}

test "two years show a season on the log scale too" {
  report = arima.build(shop[..24], steps: 12, period: 12, scale: :log)
  expect all_near(figures(report.forecasts[11]), [305.0, 293.5, 316.9], 0.1)
  expect has_season(report, 0.9980, 1e-4) and "{report.model.order}" == "ARIMA(0,0,0)(0,1,0)[12]"
  expect report.checks.wild_index is none
}

test "a season that the limit on D keeps out is still measured, and its peak is flagged" {
  report = arima.build(shop[..24], 12, arima.Limits { max_seasonal_d: 0 }, period: 12)
  expect has_season(report, 0.9991, 1e-4) and "{report.model.order}" == "ARIMA(0,0,0)(0,0,0)[12]"
  expect report.forecasts[11].value.is_near(117.1, 0.1) and report.checks.wild_index == 23
}

test "rounding explains a peak of six epsilons in two periods, but not one of seven" {
  (epsilons, strength, seasonal_d) = each((6.0, 0.0, 0), (7.0, 1.0, 1))
  peak = 1.0 + epsilons * F64.epsilon()
  report = arima.build([1, 1, 1, peak, 1, 1, 1, peak], steps: 0, period: 4)
  expect report.season_test?.strength == strength and report.model.order.seasonal_d == seasonal_d
}
