// Compares the search with a plain one, written from NOTES.md, that only uses `fit`.
import arima { Attempt, Limits, Order, Outcome }
import ../samples { all_near, arma, hormone, summed, users }

type PlainSearch { series: List<F64>, d: Size, limits: Limits, history: List<Attempt> = [] }

fn PlainSearch.visit(edit self, p: Int, q: Int) {
  if p < 0 or q < 0 or p > @limits.max_p or q > @limits.max_q { return }
  order = Order { p, d: @d, q }
  if p + @d + q + 4 > @series.size or @history.any(each => each.order == order) { return }
  @history.push(Attempt { order, outcome: outcome_of(@series, order) })
}

fn outcome_of(series: [F64], order: Order) -> Outcome {
  model = arima.fit(series, order) catch problem {
    return match problem {
      :unstable => :unstable
      :not_converged => :not_converged
      else => panic("the series was refused")
    }
  }

  :scored(model.aicc)
}

fn score(attempt: Attempt) -> F64 {
  if attempt.outcome is :scored(aicc) { aicc } else { F64.infinity() }
}

fn PlainSearch.best(self) -> Order {
  (@history.min_by(each => score(each)) else panic("nothing was fitted")).order
}

fn PlainSearch.climb(edit self) {
  loop {
    center = @best()
    for p in center.p - 1..=center.p + 1 {
      for q in center.q - 1..=center.q + 1 { @visit(p, q) }
    }

    if @best() == center { return }
  }
}

fn PlainSearch.run(edit self) {
  @visit(0, 0)
  @visit(1, 0)
  @visit(0, 1)
  @visit(min(@limits.max_p, 2), min(@limits.max_q, 2))
  @climb()
  @visit(min(@limits.max_p, 12), 0)
  @visit(0, min(@limits.max_q, 12))
  @climb()
}

test "the search fits just the orders that a plain one does, in the same order" {
  series = each(
    hormone,
    hormone[..8],
    users,
    arma(seed: 1, size: 80, ar: [0.3, -0.3, 0.2, -0.6], ma: []),
    summed(arma(seed: 2, size: 80, ar: [], ma: [0.0, 0.0, 0.0, 0.7])),
    List.filled_by(12, at => F64(at % 3)),
  )

  (max_p, max_q) = each((0, 0), (0, 5), (5, 0), (1, 3), (3, 1), (5, 5))
  limits = Limits { max_p, max_q }
  report = arima.build(series, 0, limits)
  var plain = PlainSearch { series, d: report.model.order.d, limits }
  plain.run()
  expect report.history == plain.history
  expect report.model == arima.fit(series, plain.best())
}

test "the jumps go no further than 12 lags" {
  history = arima.build(hormone, 0, Limits { max_p: 13, max_q: 13 }).history
  expect history.last_items(2).map(each => (each.order.p, each.order.q)) == [(12, 0), (0, 12)]
}

test "a long moving average is found even when the lags before it don't help" {
  series = arma(seed: 1, size: 400, ar: [], ma: [0.0, 0.0, 0.0, 0.0, 0.7])
  expect arima.build(series, 0, Limits { max_p: 0 }).model.order == Order { p: 0, d: 0, q: 5 }
}

const readings: List<F64> = [
  74.3, 82.6, 90.2, 95.6, 96.8, 93.5, 86.3, 74.8, 59.9, 43.6, 28.3, 17.2, 11.4, 12.6, 19.8, 32.5,
  48.0, 63.9, 78.2, 91.3,
]

test "a search that's hemmed in by refused orders looks further" {
  report = arima.build(readings, steps: 4)
  expect report.model.order == Order { p: 3, d: 0, q: 0 } and report.model.aicc.is_near(75.73, 0.01)
  expect report.checks.looks_like_noise
  expect all_near(report.forecasts.map(each => each.value), [101.3, 106.8, 107.1, 102.2], 0.1)

  further = report.history[9..].map(each => "{each.order.p},{each.order.q}")
  expect further.join(" ") == "0,2 0,3 0,4 1,2 1,3 1,4 2,3 3,0 3,1 3,2 4,0 4,1"
}

test "a hemmed-in search with no order left to try keeps its model" {
  report = arima.build(readings, 4, Limits { max_p: 2, max_q: 1 })
  expect report.model.order == Order { p: 1, d: 0, q: 0 }
    and report.model.aicc.is_near(160.94, 0.01)
  expect not report.checks.looks_like_noise and report.history.size == 6
}

test "a search looks further only once, even if its checks still fail" {
  wave: List<F64> = [
    151, 132, 105, 68, 52, 57, 76, 109, 144, 150, 142, 103, 73, 50, 55, 77, 110, 140, 146, 142, 110,
    76, 51, 53,
  ]
  report = arima.build(wave, steps: 4)
  expect report.model.order == Order { p: 2, d: 0, q: 0 }
    and report.model.aicc.is_near(174.25, 0.01)
  expect all_near(report.forecasts.map(each => each.value), [76.8, 110.5, 138.4, 147.8], 0.1)
  expect not report.checks.looks_like_noise and report.history.size == 21
}

test "a search that isn't hemmed in looks no further" {
  sales: List<F64> = [12, 15, 14, 18, 21, 20, 21, 27, 29, 31, 30, 32, 37, 40, 41, 43]
  report = arima.build(sales, 3, Limits { max_p: 2, max_q: 2 })
  expect report.model.order == Order { p: 0, d: 1, q: 0 } and report.model.aicc.is_near(68.59, 0.01)
  expect report.history.size == 7
}
