// Walks from order to neighboring order for as long as AICc improves (Hyndman and Khandakar, 2008).
// It works on one differenced series, so every model that it compares has the same d.
import ./differencing { Differenced }
import ./model { Model, Order, fit, values_needed }
import ./problem { Problem }

// The search jumps no further than this, since a large limit may only mean that the caller has
// none.
const long_lag = 12

// The largest orders to try.
pub data Limits { max_p: Size = 5, max_d: Size = 2, max_q: Size = 5 }

// Only a stable fit is scored, and its score is its AICc.
pub type Outcome = scored(F64) | unstable | not_converged

pub Outcome is Shown {
  fn text(self) -> Text {
    match self {
      :scored(aicc) => "AICc {aicc.to_fixed(2)}"
      :unstable => "unstable"
      :not_converged => "didn't converge"
    }
  }
}

pub data Attempt { order: Order, outcome: Outcome }

pub type Search { pub readonly best: Model, pub readonly history: List<Attempt> }

pub fn search(series: Differenced, limits: Limits) -> Search fails Problem {
  // White noise has no coefficients to diverge or be unstable, so there's always a best model.
  var state = Search(fit(series, 0, 0))
  if series.is_constant() { return state }  // Nothing can beat an exact fit.

  state.attempt(series, limits, 1, 0)
  state.attempt(series, limits, 0, 1)
  state.attempt(series, limits, min(limits.max_p, 2), min(limits.max_q, 2))
  state.walk(series, limits)

  // The walk stops short if a long lag matters and the lags before it don't. These two would see
  // that. As starting points they'd draw it away from good mixed models, so they come second.
  state.attempt(series, limits, min(limits.max_p, long_lag), 0)
  state.attempt(series, limits, 0, min(limits.max_q, long_lag))
  state.walk(series, limits)
  state
}

// Moves to the best model's best neighbor, until none of the eight is better.
fn Search.walk(edit self, series: Differenced, limits: Limits) fails Problem {
  loop {
    center = @best.order
    for p in max(center.p - 1, 0)..center.p + 2 {
      for q in max(center.q - 1, 0)..center.q + 2 { @attempt(series, limits, p, q) }
    }

    if @best.order == center { return }
  }
}

fn Search.new(take first: Model) -> Search {
  history: List<Attempt> = [Attempt { order: first.order, outcome: :scored(first.aicc) }]
  Search { best: first, history }
}

// Fits an order, unless it's out of bounds or has been fitted already.
fn Search.attempt(edit self, series: Differenced, limits: Limits, p: Size, q: Size) fails Problem {
  if p > limits.max_p or q > limits.max_q or series.values.size < values_needed(p, q) { return }
  order = Order { p, d: series.d(), q }
  if @history.any(earlier => earlier.order == order) { return }

  candidate = fit(series, p, q) catch problem {
    outcome: Outcome = match problem {
      :unstable => :unstable
      :not_converged => :not_converged
      :not_finite(_) | :too_short(_) | :overflow => fail problem
    }

    @history.push(Attempt { order, outcome })
    return
  }

  @history.push(Attempt { order, outcome: :scored(candidate.aicc) })
  if is_better(candidate, @best) { @best = candidate }
}

// The one place where models are compared. A tie goes to the one that was fitted first.
fn is_better(candidate: Model, best: Model) -> Bool {
  proved require candidate.order.d == best.order.d

  candidate.aicc < best.aicc
}
