// Builds from generated and awkward series, and checks the rules that every report has to keep.
import arima { Limits, Report }
import ../samples { noise }

fn expect_rules(
  report: Report,
  series: [F64],
  steps: Size,
  limits: Limits,
  asked: arima.Scale = :original,
) {
  chosen = report.model
  orders = report.history.map(attempt => attempt.order)
  expect Set.of(orders).size == orders.size and orders.has(chosen.order)
  for order in orders {
    expect order.d == chosen.order.d and order.seasonal_d == chosen.order.seasonal_d
    expect order.seasonal_p <= limits.max_seasonal_p and order.seasonal_q <= limits.max_seasonal_q
    expect order.seasonal_d <= min(limits.max_seasonal_d, 1)
    expect order.p <= limits.max_p and order.d <= limits.max_d and order.q <= limits.max_q
  }

  for attempt in report.history {
    if attempt.outcome is :scored(aicc) { expect chosen.aicc <= aicc }
  }

  expect chosen.is_stable()
    and chosen.ar.size == chosen.order.p
    and chosen.ma.size == chosen.order.q
  expect 0.0 <= report.checks.p_value <= 1.0
  expect report.forecasts.size == steps
  expect report.forecasts.all(each => each.low <= each.value <= each.high)
  if asked is :log { expect report.forecasts.all(each => each.low >= 0.0) }

  named = arima.fit(series, chosen.order, chosen.scale)
  expect named == chosen and named.forecast(steps) == report.forecasts
}

type Small = Int where 0 <= it <= 3

test "any series of whole numbers gets a model" (
  values: List<i8>,
  max_p: Small,
  max_d: Small,
  max_q: Small,
) {
  limits = Limits { max_p, max_d, max_q }
  series = values.first_items(10).map(value => F64(value))
  if series.size < 4 {
    expect arima.build(series, 3, limits) fails :too_short(4)
  } else {
    expect_rules(arima.build(series, 3, limits), series, 3, limits)
  }
}

test "any series of whole numbers gets a model with a period too" (
  values: [i8; 14],
  seasonal: (Small, Small, Small),
  extra: Small,
) {
  (max_seasonal_p, max_seasonal_d, max_seasonal_q) = seasonal
  limits = Limits { max_p: 1, max_q: 1, max_seasonal_p, max_seasonal_d, max_seasonal_q }
  series = values.map(value => F64(value))
  expect_rules(arima.build(series, 3, limits, period: 2 + extra), series, 3, limits)
}

type Shape = coin | rare | cycle | power | seesaw | normal

fn awkward_value(shape: Shape, at: Int, shock: F64) -> F64 {
  match shape {
    :coin => F64(Int(shock > 0.0))
    :rare => F64(Int(shock > 1.0))
    :cycle => F64(at % 3)
    :power => F64(at).powi(4)
    :seesaw => F64(-1.5).powi(at)
    :normal => shock
  }
}

test "an awkward series gets a model, however small or large its units" {
  (shape, size) = (each(Shape.all), each(9, 20))
  (unit, level) = each((1.0, 0.0), (5e-324, 0.0), (1e290, 0.0), (0.1, 1e15))
  shocks = noise(seed: size, size)
  series = List.filled_by(size, at => unit * (level + awkward_value(shape, at, shocks[at])))
  limits = Limits { max_p: 2, max_d: 4, max_q: 2 }
  expect_rules(arima.build(series, 3, limits, period: each(1, 2, 3)), series, 3, limits)
}

test "any floats get a model, or a refusal that they deserve" (series: [F64; 7]) {
  report = arima.build(series, steps: 2) catch problem {
    expect match problem {
      :not_finite(at) => not series[at].is_finite()
      else => problem == :overflow and series.any(value => value.abs() > 1e300)
    }

    return
  }

  expect_rules(report, series, 2, Limits {})
}

test "any floats get a model with a period too, or a refusal that they deserve" (series: [F64; 9]) {
  report = arima.build(series, steps: 2, period: 2) catch problem {
    expect match problem {
      :not_finite(at) => not series[at].is_finite()
      else => problem == :overflow and series.any(value => value.abs() > 1e300)
    }

    return
  }

  expect_rules(report, series, 2, Limits {})
}

test "any counts get a model on the log scale" (counts: [u8; 12]) {
  series = counts.map(count => F64(count) + 1.0)
  for period in [1, 3] {
    limits = Limits { max_p: 2, max_q: 2 }
    expect_rules(
      arima.build(series, 3, limits, period: period, scale: :log),
      series,
      3,
      limits,
      :log,
    )
  }
}

test "any floats get a model on the log scale, or a refusal that they deserve" (
  floats: [F64; 7],
  is_signed: Bool,
) {
  series = floats.map(value => if is_signed { value } else { value.abs() })
  first_bad = series.find_where(value => not (0.0 < value < F64.infinity()))
  report = arima.build(series, steps: 3, period: 2, scale: :log) catch problem {
    expect match problem {
      :not_finite(at) => first_bad == at and not series[at].is_finite()
      :not_positive(at) => first_bad == at and series[at] <= 0.0
      else => problem == :overflow and first_bad is none and is_too_large_by_hand(series)
    }

    return
  }

  expect first_bad is none
  expect_rules(report, series, 3, Limits {}, :log)
}

fn is_too_large_by_hand(series: [F64]) -> Bool {
  arima.build(series.map(value => value.ln()), steps: 3, period: 2).forecasts.any(logs => {
    not logs.high.exp().is_finite() or not (logs.value.exp() * logs.standard_error).is_finite()
  })
}
