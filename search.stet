// Walks from order to neighboring order for as long as AICc improves (Hyndman and Khandakar, 2008).
// It works on one differenced series, so every model that it compares has the same d and D.
import ./differencing { Differenced }
import ./model { Aicc, Model, can_only_rise, fit, is_differenced_for, is_exact, is_never_negative }
import ./order { Order }
import ./period { Period }
import ./problem { Problem }

// The search jumps no further than this, since a large limit may only mean that the caller has
// none.
const long_lag = 12

// A search that's hemmed in tries every order whose p + q is no more than this.
const largest_small_order = 5

// The largest orders to try.
pub data Limits {
  max_p: Size = 5,
  max_d: Size = 2,
  max_q: Size = 5,
  max_seasonal_p: Size = 2,
  max_seasonal_d: Size = 1,
  max_seasonal_q: Size = 2,
}

// The parts of an order that the search varies. They may be out of bounds, or even negative.
data Candidate { p: Int, q: Int, seasonal_p: Int = 0, seasonal_q: Int = 0 }

// Only a stable fit is scored, and its score is its AICc.
pub type Outcome = scored(Aicc) | unstable | not_converged

pub Outcome is Shown {
  fn text(self) -> Text {
    match self {
      :scored(aicc) => "AICc {aicc.to_fixed(2)}"
      :unstable => "unstable"
      :not_converged => "didn't converge"
    }
  }
}

pub data Attempt { order: Order, outcome: Outcome }

pub type Search { pub readonly best: Model, pub readonly history: List<Attempt> }
  claim has_no_repeats(@history)
  claim every attempt in @history { is_comparable(attempt.order, @best.order) }
  claim is_best_of(@best, @history)
  claim beats_earlier_fits(@best, @history)

pub fn search(series: Differenced, limits: Limits) -> Search fails Problem {
  // This is about the fitting itself, and not just what the history says of it.
  claim before fit(_, tried) { fit(order: tried) never called }
  claim before fit(fitted, _) { identical(fitted, series) }
  claim if succeeds {
    has_every_fit(result.history) and result.history.size == fit.calls.size
  }

  claim if succeeds { was_fitted(result.best) }
  claim if succeeds { is_within(result, series, limits) }
  claim if succeeds and series.is_constant() { is_exact(result.best) }
  claim if succeeds and can_only_rise(series) { is_never_negative(result.best) }
  claim if succeeds and not series.is_constant() {
    has_tried_neighbors(result.history, result.best.order, series, limits)
  }

  claim if succeeds and not series.is_constant() {
    has_tried_starts(result.history, series, limits)
  }

  claim if succeeds and not series.is_constant() {
    if are_larger_neighbors_refused(result.history, result.best.order)
        and not result.best.check_residuals().looks_like_noise {
      has_tried_small_orders(result.history, series, limits)
    }
  }

  // White noise has no coefficients to diverge or be unstable, so there's always a best model.
  var state = Search(fit(series, order_for(series, Candidate { p: 0, q: 0 })))
  if series.is_constant() { return state }  // Nothing can beat an exact fit.

  state.walk(series, limits, [
    Candidate { p: 1, q: 0 },
    Candidate { p: 0, q: 1 },
    Candidate { p: min(limits.max_p, 2), q: min(limits.max_q, 2) },
    Candidate { p: 1, q: 0, seasonal_p: 1 },
    Candidate { p: 0, q: 1, seasonal_q: 1 },
  ])

  // The walk stops short if a long lag matters and the lags before it don't. These two would see
  // that. As starting points they'd draw it away from good mixed models, so they come second.
  long_lags = [(min(limits.max_p, long_lag), 0), (0, min(limits.max_q, long_lag))]
  base = state.best.order
  state.walk(series, limits, with_season_of(base, long_lags))
  prove has_tried_long_lags(state.history, base, series, limits)
  prove any attempt in state.history { attempt.order == base }

  if state.is_hemmed_in() {
    stuck = state.best.order
    state.walk(series, limits, with_season_of(stuck, small_orders()))
    prove has_tried_long_lags(state.history, base, series, limits)
    prove any attempt in state.history { attempt.order == base }
    prove has_tried_small_orders_at(state.history, stuck, series, limits)
  }

  state
}

fn Search.new(take first: Model) -> Search {
  history: List<Attempt> = [Attempt { order: first.order, outcome: :scored(first.aicc) }]
  Search { best: first, history }
}

// Tries the starting points, and then the best model's neighbors, until none of those is better.
// It ends because each move is to an order that has only just been fitted.
fn Search.walk(edit self, series: Differenced, limits: Limits, starts: [Candidate]) fails Problem {
  proved require is_within(self, series, limits)

  claim is_within(self, series, limits) and keeps_attempts(old @history, @history)
  claim before fit(fitted, _) { identical(fitted, series) }
  claim before fit(_, tried) {
    not has_tried(old @history, candidate_of(tried)) and fit(order: tried) never called
  }

  claim if succeeds { @history.size == old @history.size + fit.calls.size }
  claim identical(@best, old @best) or was_fitted(@best)
  claim if succeeds {
    has_every_fit(@history) and has_tried_neighbors(@history, @best.order, series, limits)
  }

  claim if succeeds { has_tried_all(@history, starts, series, limits) }

  @attempt(series, limits, starts)
  loop {
    invariant @history.size == old @history.size + fit.calls.size
    invariant has_every_fit(@history) and has_tried_all(@history, starts, series, limits)
    decreases order_count(limits) - @history.size

    center = @best.order
    proof orders_run_out(self, series, limits)
    @attempt(series, limits, neighbors(center))
    if @best.order == center { return }
    proof orders_run_out(self, series, limits)
  }
}

// The steps in p and q, and then the same steps in P and Q.
fn neighbors(center: Order) -> List<Candidate> {
  claim every candidate: Candidate {
    if is_neighbor(candidate, center) { result.has(candidate) }
  }

  Order { p, q, .. } = center
  seasonal = neighborhood(center.seasonal_p, center.seasonal_q)
  with_season_of(center, neighborhood(p, q))
    + seasonal.map(((seasonal_p, seasonal_q)) => Candidate { p, q, seasonal_p, seasonal_q })
}

// Gives each pair of p and q this order's P and Q.
fn with_season_of(order: Order, pairs: [(Int, Int)]) -> List<Candidate> {
  claim every candidate: Candidate {
    result.has(candidate)
      == (has_season_of(candidate, order) and pairs.has((candidate.p, candidate.q)))
  }

  Order { seasonal_p, seasonal_q, .. } = order
  pairs.map(((p, q)) => Candidate { p, q, seasonal_p, seasonal_q })
}

fn neighborhood(p: Size, q: Size) -> List<(Int, Int)> {
  claim every near_p in p - 1..=p + 1 {
    every near_q in q - 1..=q + 1 { result.has((near_p, near_q)) }
  }

  [
    (p - 1, q - 1),
    (p - 1, q),
    (p - 1, q + 1),
    (p, q - 1),
    (p, q),
    (p, q + 1),
    (p + 1, q - 1),
    (p + 1, q),
    (p + 1, q + 1),
  ]
}

// A refused order has no score, so it can't show whether a better one lies beyond it. This is for
// the end of a walk, when the history has just those neighbors of the best order that are allowed.
fn Search.is_hemmed_in(self) -> Bool {
  claim result
    == (are_larger_neighbors_refused(@history, @best.order)
      and not @best.check_residuals().looks_like_noise)

  Order { p, q, .. } = @best.order
  above = with_season_of(@best.order, [(p + 1, q), (p, q + 1), (p + 1, q + 1)])
  larger = @history.filter(attempt => above.has(candidate_of(attempt.order)))
  not larger.is_empty()
    and larger.all(attempt => attempt.outcome is :unstable | :not_converged)
    and not @best.check_residuals().looks_like_noise
}

fn small_orders() -> List<(Int, Int)> {
  claim every p in 0..=largest_small_order {
    every q in 0..=largest_small_order - p { result.has((p, q)) }
  }

  var pairs = List<(Int, Int)>()
  for p in 0..=largest_small_order {
    for q in 0..=largest_small_order - p { pairs.push((p, q)) }
  }

  pairs
}

// Fits each candidate, unless it's out of bounds or has been fitted already.
fn Search.attempt(edit self, series: Differenced, limits: Limits, candidates: [Candidate])
    fails Problem {
  proved require is_within(self, series, limits)

  claim is_within(self, series, limits) and keeps_attempts(old @history, @history)
  claim before fit(fitted, _) { identical(fitted, series) }
  claim before fit(_, tried) {
    not has_tried(old @history, candidate_of(tried)) and fit(order: tried) never called
  }

  claim if succeeds { @history.size == old @history.size + fit.calls.size }
  claim identical(@best, old @best) or was_fitted(@best)
  claim if succeeds {
    has_every_fit(@history) and has_tried_all(@history, candidates, series, limits)
  }

  for at, candidate in candidates {
    invariant is_within(self, series, limits) and keeps_attempts(old @history, @history)
    invariant has_every_fit(@history) and has_tried_all(@history, candidates[..at], series, limits)

    if not limits.allows(candidate, series.period) { continue }
    order = order_for(series, candidate)
    if series.values.size < order.changes_needed() { continue }
    if @history.any(earlier => earlier.order == order) { continue }

    fitted = fit(series, order) catch problem {
      @history.push(Attempt { order, outcome: rejection(problem) })
      continue
    }

    @history.push(Attempt { order, outcome: :scored(fitted.aicc) })
    if is_better(fitted, @best) { @best = fitted }
  }
}

fn Limits.allows(self, candidate: Candidate, period: Period) -> Bool {
  0 <= candidate.p <= @max_p
    and 0 <= candidate.q <= @max_q
    and 0 <= candidate.seasonal_p <= @max_seasonal_p
    and 0 <= candidate.seasonal_q <= @max_seasonal_q
    and (period > 1 or candidate.seasonal_p + candidate.seasonal_q == 0)
}

fn order_for(series: Differenced, candidate: Candidate) -> Order {
  Candidate { p, q, seasonal_p, seasonal_q } = candidate
  Order {
    p,
    d: series.d(),
    q,
    seasonal_p,
    seasonal_d: series.seasonal_d(),
    seasonal_q,
    period: series.period,
  }
}

fn candidate_of(order: Order) -> Candidate {
  Order { p, q, seasonal_p, seasonal_q, .. } = order
  Candidate { p, q, seasonal_p, seasonal_q }
}

// A problem with one order goes in the history, but a problem with the series ends the search.
fn rejection(problem: Problem) -> Outcome fails Problem {
  match problem {
    :unstable => :unstable
    :not_converged => :not_converged
    :not_finite(_) | :not_positive(_) | :too_short(_) | :overflow => fail problem
  }
}

// The one place where models are compared. A tie goes to the one that was fitted first.
fn is_better(fitted: Model, best: Model) -> Bool {
  proved require is_comparable(fitted.order, best.order) and fitted.scale == best.scale

  fitted.aicc < best.aicc
}

// Each attempt has its own cell in the grid of orders, so there are no more attempts than cells.
proof fn orders_run_out(state: Search, series: Differenced, limits: Limits) {
  require is_within(state, series, limits)

  claim state.history.size <= order_count(limits)

  pigeonhole_in_range(
    state.history,
    attempt => cell_of(attempt.order, limits),
    0,
    order_count(limits),
  )
}

spec fn cell_of(order: Order, limits: Limits) -> Int {
  ordinary = order.p * (limits.max_q + 1) + order.q
  (ordinary * (limits.max_seasonal_p + 1) + order.seasonal_p) * (limits.max_seasonal_q + 1)
    + order.seasonal_q
}

// The claims are written in these terms.

spec fn order_count(limits: Limits) -> Int {
  (limits.max_p + 1) * (limits.max_q + 1) * (limits.max_seasonal_p + 1)
    * (limits.max_seasonal_q + 1)
}

// Two likelihoods can only be compared if they're of the same values.
pub spec fn is_comparable(a: Order, b: Order) -> Bool {
  a.d == b.d and a.seasonal_d == b.seasonal_d and a.period == b.period
}

pub spec fn has_no_repeats(history: [Attempt]) -> Bool {
  every i in 0..history.size {
    every j in 0..i { history[i].order != history[j].order }
  }
}

// The model is in the history with its own score, and nothing there has a lower one.
pub spec fn is_best_of(best: Model, history: [Attempt]) -> Bool {
  (any attempt in history {
    attempt.order == best.order and attempt.outcome is :scored(aicc) and aicc == best.aicc
  })
    and every attempt in history {
      if attempt.outcome is :scored(aicc) { best.aicc <= aicc }
    }
}

// The model scored strictly better than all those before it, so a tie went to the earlier fit.
pub spec fn beats_earlier_fits(best: Model, history: [Attempt]) -> Bool {
  every at, attempt in history {
    if attempt.order == best.order {
      every earlier in 0..at {
        if history[earlier].outcome is :scored(aicc) { best.aicc < aicc }
      }
    }
  }
}

spec fn is_within(state: Search, series: Differenced, limits: Limits) -> Bool {
  is_differenced_for(series, state.best.order)
    and state.best.scale == series.scale
    and every attempt in state.history {
      attempt.order.p <= limits.max_p
        and attempt.order.q <= limits.max_q
        and attempt.order.seasonal_p <= limits.max_seasonal_p
        and attempt.order.seasonal_q <= limits.max_seasonal_q
    }
}

pub spec fn has_tried_neighbors(
  history: [Attempt],
  center: Order,
  series: Differenced,
  limits: Limits,
) -> Bool {
  every candidate: Candidate {
    if is_neighbor(candidate, center) { is_covered(history, candidate, series, limits) }
  }
}

spec fn is_neighbor(candidate: Candidate, center: Order) -> Bool {
  (has_season_of(candidate, center)
      and -1 <= candidate.p - center.p <= 1
      and -1 <= candidate.q - center.q <= 1)
    or (candidate.p == center.p
      and candidate.q == center.q
      and -1 <= candidate.seasonal_p - center.seasonal_p <= 1
      and -1 <= candidate.seasonal_q - center.seasonal_q <= 1)
}

spec fn has_season_of(candidate: Candidate, order: Order) -> Bool {
  candidate.seasonal_p == order.seasonal_p and candidate.seasonal_q == order.seasonal_q
}

// The six starting points were tried, and so were the two long lags, with the P and Q of an order
// in the history. That's if the series has room for them.
pub spec fn has_tried_starts(history: [Attempt], series: Differenced, limits: Limits) -> Bool {
  has_tried(history, Candidate { p: 0, q: 0 })
    and is_covered(history, Candidate { p: 1, q: 0 }, series, limits)
    and is_covered(history, Candidate { p: 0, q: 1 }, series, limits)
    and is_covered(
      history,
      Candidate { p: min(limits.max_p, 2), q: min(limits.max_q, 2) },
      series,
      limits,
    )
    and is_covered(history, Candidate { p: 1, q: 0, seasonal_p: 1 }, series, limits)
    and is_covered(history, Candidate { p: 0, q: 1, seasonal_q: 1 }, series, limits)
    and any base in history { has_tried_long_lags(history, base.order, series, limits) }
}

spec fn has_tried_long_lags(
  history: [Attempt],
  base: Order,
  series: Differenced,
  limits: Limits,
) -> Bool {
  Order { seasonal_p, seasonal_q, .. } = base
  (p, q) = (min(limits.max_p, 12), min(limits.max_q, 12))
  is_covered(history, Candidate { p, q: 0, seasonal_p, seasonal_q }, series, limits)
    and is_covered(history, Candidate { p: 0, q, seasonal_p, seasonal_q }, series, limits)
}

// Some of the order's three larger neighbors were tried, and every one of those was refused.
pub spec fn are_larger_neighbors_refused(history: [Attempt], center: Order) -> Bool {
  (any attempt in history { is_just_above(attempt.order, center) }) and every attempt in history {
    if is_just_above(attempt.order, center) { attempt.outcome is not :scored(_) }
  }
}

spec fn is_just_above(order: Order, center: Order) -> Bool {
  0 <= order.p - center.p <= 1
    and 0 <= order.q - center.q <= 1
    and order.p + order.q > center.p + center.q
    and order.seasonal_p == center.seasonal_p
    and order.seasonal_q == center.seasonal_q
}

// They were all tried with the P and Q of one order in the history.
pub spec fn has_tried_small_orders(
  history: [Attempt],
  series: Differenced,
  limits: Limits,
) -> Bool {
  any base in history {
    has_tried_small_orders_at(history, base.order, series, limits)
  }
}

spec fn has_tried_small_orders_at(
  history: [Attempt],
  base: Order,
  series: Differenced,
  limits: Limits,
) -> Bool {
  every candidate: Candidate {
    if has_season_of(candidate, base) and candidate.p + candidate.q <= 5 {
      is_covered(history, candidate, series, limits)
    }
  }
}

spec fn has_tried_all(
  history: [Attempt],
  candidates: [Candidate],
  series: Differenced,
  limits: Limits,
) -> Bool {
  every candidate in candidates { is_covered(history, candidate, series, limits) }
}

// The order was tried, unless the limits, the period or the series' length rule it out.
spec fn is_covered(
  history: [Attempt],
  candidate: Candidate,
  series: Differenced,
  limits: Limits,
) -> Bool {
  Candidate { p, q, seasonal_p, seasonal_q } = candidate
  if 0 <= p <= limits.max_p
      and 0 <= q <= limits.max_q
      and 0 <= seasonal_p <= limits.max_seasonal_p
      and 0 <= seasonal_q <= limits.max_seasonal_q
      and (series.period > 1 or seasonal_p + seasonal_q == 0)
      and p + q + series.period * (seasonal_p + seasonal_q) + 4 <= series.values.size {
    has_tried(history, candidate)
  }
}

spec fn has_tried(history: [Attempt], candidate: Candidate) -> Bool {
  any attempt in history {
    attempt.order.p == candidate.p
      and attempt.order.q == candidate.q
      and attempt.order.seasonal_p == candidate.seasonal_p
      and attempt.order.seasonal_q == candidate.seasonal_q
  }
}

spec fn keeps_attempts(earlier: [Attempt], later: [Attempt]) -> Bool {
  earlier.size <= later.size and every at, attempt in earlier { identical(later[at], attempt) }
}

// Each fit so far is in the history, with its own score or its own reason for having none.
pub spec fn has_every_fit(history: [Attempt]) -> Bool {
  (every fit(_, order) returned fitted {
    any attempt in history {
      attempt.order == order and attempt.outcome is :scored(aicc) and aicc == fitted.aicc
    }
  })
    and every fit(_, order) failed problem {
      any attempt in history {
        attempt.order == order and is_reason(attempt.outcome, problem)
      }
    }
}

spec fn is_reason(outcome: Outcome, problem: Problem) -> Bool {
  match outcome {
    :scored(_) => false
    :unstable => problem is :unstable
    :not_converged => problem is :not_converged
  }
}

pub spec fn was_fitted(best: Model) -> Bool {
  any fit(_, _) returned fitted { identical(fitted, best) }
}
