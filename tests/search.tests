// Compares the search with a plain one, written from NOTES.md, that only uses `fit`.
import arima { Attempt, Limits, Order, Outcome }
import math
import random
import ../samples { all_near, arma, days, hormone, log_passengers, sales, summed, users }

// `base` has the search's differences and period.
type PlainSearch { series: List<F64>, base: Order, limits: Limits, history: List<Attempt> = [] }

fn PlainSearch.allows(self, p: Int, q: Int, seasonal: (Int, Int)) -> Bool {
  (seasonal_p, seasonal_q) = seasonal
  seasons = seasonal_p + @base.seasonal_d + seasonal_q
  0 <= p <= @limits.max_p
    and 0 <= q <= @limits.max_q
    and 0 <= seasonal_p <= @limits.max_seasonal_p
    and 0 <= seasonal_q <= @limits.max_seasonal_q
    and (@base.period > 1 or seasons == 0)
    and p + @base.d + q + @base.period * seasons + 4 <= @series.size
}

fn PlainSearch.visit(edit self, p: Int, q: Int, seasonal: (Int, Int) = (0, 0)) {
  if not @allows(p, q, seasonal) { return }
  order = Order { ..@base, p, q, seasonal_p: seasonal.0, seasonal_q: seasonal.1 }
  if @history.any(each => each.order == order) { return }
  @history.push(Attempt { order, outcome: outcome_of(@series, order) })
}

fn season_of(order: Order) -> (Int, Int) { (order.seasonal_p, order.seasonal_q) }

fn outcome_of(series: [F64], order: Order) -> Outcome {
  model = arima.fit(series, order) catch problem {
    return match problem {
      :unstable => :unstable
      :not_converged => :not_converged
      else => panic("the series was refused")
    }
  }

  :scored(model.aicc)
}

fn score(attempt: Attempt) -> F64 {
  if attempt.outcome is :scored(aicc) { aicc } else { F64.infinity() }
}

fn PlainSearch.best(self) -> Order {
  (@history.min_by(each => score(each)) else panic("nothing was fitted")).order
}

fn PlainSearch.climb(edit self) {
  loop {
    center = @best()
    for p in center.p - 1..=center.p + 1 {
      for q in center.q - 1..=center.q + 1 { @visit(p, q, season_of(center)) }
    }

    for p in center.seasonal_p - 1..=center.seasonal_p + 1 {
      for q in center.seasonal_q - 1..=center.seasonal_q + 1 { @visit(center.p, center.q, (p, q)) }
    }

    if @best() == center { return }
  }
}

fn PlainSearch.is_hemmed_in(self) -> Bool {
  Order { p, q, .. } = @best()
  larger = [(p + 1, q), (p, q + 1), (p + 1, q + 1)].filter(
    pair => @allows(pair.0, pair.1, season_of(@best()))
  )
  outcomes = larger.map(pair => outcome_of(@series, Order { ..@best(), p: pair.0, q: pair.1 }))
  outcomes.size > 0
    and outcomes.all(outcome => outcome is :unstable | :not_converged)
    and not arima.fit(@series, @best()).check_residuals().looks_like_noise
}

// Returns whether it was hemmed in.
fn PlainSearch.run(edit self) -> Bool {
  @visit(0, 0)
  @visit(1, 0)
  @visit(0, 1)
  @visit(min(@limits.max_p, 2), min(@limits.max_q, 2))
  @visit(1, 0, (1, 0))
  @visit(0, 1, (0, 1))
  @climb()
  first_season = season_of(@best())
  @visit(min(@limits.max_p, 12), 0, first_season)
  @visit(0, min(@limits.max_q, 12), first_season)
  @climb()
  if not @is_hemmed_in() { return false }

  second_season = season_of(@best())
  for p in 0..=5 {
    for q in 0..=5 {
      if p + q <= 5 { @visit(p, q, second_season) }
    }
  }

  @climb()
  true
}

// Returns whether the search was hemmed in.
fn expect_plain_search(series: [F64], limits: Limits, period: Int = 1) -> Bool {
  report = arima.build(series, 0, limits, period: period)
  var plain = PlainSearch { series, base: report.model.order, limits }
  was_hemmed_in = plain.run()
  expect report.history == plain.history
  expect report.model == arima.fit(series, plain.best())
  was_hemmed_in
}

test "the search fits just the orders that a plain one does, in the same order" {
  series = each(
    hormone,
    hormone[..8],
    users,
    arma(seed: 1, size: 80, ar: [0.3, -0.3, 0.2, -0.6], ma: []),
    summed(arma(seed: 2, size: 80, ar: [], ma: [0.0, 0.0, 0.0, 0.7])),
    List.filled_by(12, at => F64(at % 3)),
  )

  (max_p, max_q) = each((0, 0), (0, 5), (5, 0), (1, 3), (3, 1), (5, 5))
  _ = expect_plain_search(series, Limits { max_p, max_q })
}

// A short wave with a little noise, which many orders can only fit with a root near the unit
// circle.
fn draw_wave(seed: Int) -> List<F64> {
  var rng = random.new(seed)
  size = 8 + rng.below(50)
  (period, phase, spread) = (5.0 + 20.0 * rng.float(), math.tau * rng.float(), 3.0 * rng.float())
  List.filled_by(
    size,
    at => 50.0 * (phase + math.tau * F64(at) / period).sin() + spread * rng.normal(),
  )
}

test "a search of a wave looks further just when a plain one does, and fits the same orders" {
  (max_p, max_q) = each((5, 5), (4, 0), (1, 4), (2, 2))
  var hemmed_in = 0
  for seed in 0..40 {
    hemmed_in += Int(expect_plain_search(draw_wave(seed), Limits { max_p, max_q }))
  }

  expect 0 < hemmed_in < 40
}

// The shock that comes back after 8 steps fails the checks. With seed 47 the best order is at both
// limits, and with 120 its only larger neighbor that has a score is (p + 1, q + 1).
test "a search isn't hemmed in by its limits alone, or while any larger neighbor has a score" {
  (seed, limits) = each((47, Limits { max_p: 3, max_q: 2 }), (120, Limits {}))
  series = arma(seed, size: 60, ar: [1.2, -0.9, 0.4], ma: [0.5, 0.4, 0.0, 0.0, 0.0, 0.0, 0.0, 0.9])
  expect not arima.build(series, 0, limits).checks.looks_like_noise
  expect not expect_plain_search(series, limits)
}

test "the jumps go no further than 12 lags" {
  history = arima.build(hormone, 0, Limits { max_p: 13, max_q: 13 }).history
  expect history.last_items(2).map(each => (each.order.p, each.order.q)) == [(12, 0), (0, 12)]
}

test "a limit that's as good as none doesn't stall the search" {
  report = arima.build(hormone[..30], 0, Limits { max_p: 1 << 56, max_d: 1 << 56, max_q: 1 << 56 })
  expect report.history.size < 20
}

test "a long lag is found even when the lags before it don't help" {
  series = arma(seed: 1, size: 400, ar: [0.3, -0.3, 0.2, -0.6], ma: [])
  expect arima.build(series, 0, Limits { max_q: 1 }).model.order == Order { p: 4, d: 0, q: 0 }
}

test "a long moving average is found even when the lags before it don't help" {
  series = arma(seed: 1, size: 400, ar: [], ma: [0.0, 0.0, 0.0, 0.0, 0.7])
  expect arima.build(series, 0, Limits { max_p: 0 }).model.order == Order { p: 0, d: 0, q: 5 }
}

const readings: List<F64> = [
  74.3, 82.6, 90.2, 95.6, 96.8, 93.5, 86.3, 74.8, 59.9, 43.6, 28.3, 17.2, 11.4, 12.6, 19.8, 32.5,
  48.0, 63.9, 78.2, 91.3,
]

test "a search that's hemmed in by refused orders looks further" {
  report = arima.build(readings, steps: 4)
  expect report.model.order == Order { p: 3, d: 0, q: 0 } and report.model.aicc.is_near(75.73, 0.01)
  expect report.checks.looks_like_noise
  expect all_near(report.forecasts.map(each => each.value), [101.3, 106.8, 107.1, 102.2], 0.1)

  further = report.history[9..].map(each => "{each.order.p},{each.order.q}")
  expect further.join(" ") == "0,2 0,3 0,4 1,2 1,3 1,4 2,3 3,0 3,1 3,2 4,0 4,1"
}

test "a hemmed-in search with no order left to try keeps its model" {
  report = arima.build(readings, 4, Limits { max_p: 2, max_q: 1 })
  expect report.model.order == Order { p: 1, d: 0, q: 0 }
    and report.model.aicc.is_near(160.94, 0.01)
  expect not report.checks.looks_like_noise and report.history.size == 6
}

test "a search looks further only once, even if its checks still fail" {
  wave: List<F64> = [
    151, 132, 105, 68, 52, 57, 76, 109, 144, 150, 142, 103, 73, 50, 55, 77, 110, 140, 146, 142, 110,
    76, 51, 53,
  ]
  report = arima.build(wave, steps: 4)
  expect report.model.order == Order { p: 2, d: 0, q: 0 }
    and report.model.aicc.is_near(174.25, 0.01)
  expect all_near(report.forecasts.map(each => each.value), [76.8, 110.5, 138.4, 147.8], 0.1)
  expect not report.checks.looks_like_noise and report.history.size == 21
}

test "a search that isn't hemmed in looks no further" {
  report = arima.build(sales, 3, Limits { max_p: 2, max_q: 2 })
  expect report.model.order == Order { p: 0, d: 1, q: 0 } and report.model.aicc.is_near(68.59, 0.01)
  expect report.history.size == 7
}

test "a seasonal search fits just the orders that a plain one does, in the same order" {
  (series, period) = each(
    (log_passengers()[..35], 12),
    (days, 7),
    (hormone[..11], 2),
    (arma(seed: 1, size: 80, ar: [0.0, 0.0, -0.5, 0.0, 0.0, -0.5], ma: [0.4]), 3),
    (arma(seed: 2, size: 80, ar: [0.0, 0.0, 0.0, 0.0, 0.7], ma: [0.0, 0.7]), 2),
  )

  (max_p, max_q) = each((0, 0), (0, 5), (5, 5))
  (max_seasonal_p, max_seasonal_q) = each((0, 0), (0, 3), (1, 0), (2, 2))
  _ = expect_plain_search(series, Limits { max_p, max_q, max_seasonal_p, max_seasonal_q }, period)
}

test "a seasonal search of a wave looks further just when a plain one does" {
  period = each(3, 4)
  var hemmed_in_with_season = 0
  for seed in 0..30 {
    limits = Limits { max_p: 3, max_q: 2 }
    if expect_plain_search(draw_wave(seed), limits, period) {
      order = arima.build(draw_wave(seed), 0, limits, period: period).model.order
      hemmed_in_with_season += Int(season_of(order) != (0, 0))
    }
  }

  expect hemmed_in_with_season > 0
}
