# arima
A Stet package that chooses and fits an ARIMA model for a series of evenly spaced values. It
differences the series until a KPSS test finds no drift, fits neighboring orders by climbing to a
peak of the exact likelihood, and keeps the stable one with the lowest AICc.

Add it to a program with `stet add PATH/TO/THIS/FOLDER local/arima`.

```stet
import local/arima

fn main() {
  sales: List<F64> = [12, 15, 14, 18, 21, 20, 21, 27, 29, 31, 30, 32, 37, 40, 41, 43]
  report = arima.build(sales, steps: 3, limits: arima.Limits { max_p: 2, max_q: 2 })
  if not report.is_steady() or not report.checks.looks_like_noise {
    Log.line("the model doesn't explain this series well")
  }

  Console.print("{report.model.order}")
  for forecast in report.forecasts {
    Console.print("{forecast.value.round()} ({forecast.low.round()} to {forecast.high.round()})")
  }
}
```
```text
ARIMA(0,1,0)
45 (41 to 49)
47 (41 to 53)
49 (42 to 56)
```

demo/main.stet is a longer example, which prints the whole report.

| Call | What it does |
|-|-|
| `build(series, steps, limits, confidence)` | Returns the `model`, its `drift_tests`, the `checks` of its errors, the search's `history` and the `forecasts`. By default p and q go up to 5, d goes up to 2, and intervals are 95%. |
| `fit(series, order)` | Fits one order that you name. |
| `model.forecast(steps, confidence)` | Forecasts again, on the original scale. |
| `model.check_residuals()` | Returns the errors' autocorrelations, and a Ljung-Box test of them. |
| `whole.difference(series, times)`, `whole.restore(differenced)` | Differences a list of `Int`, and undoes that exactly. They need `import local/arima/whole`. |

**Look at `is_steady()` and `checks.looks_like_noise`,** because you get the best model that was found
even if the series still drifts at your limit on d, or the model's errors aren't noise. There are no
seasonal terms or gaps, and the search is local, so it can miss a better order elsewhere.

**A search that's hemmed in looks further, and takes longer.** It's hemmed in if it ends at an order
(p, q) whose errors don't look like noise, and each of (p + 1, q), (p, q + 1) and (p + 1, q + 1) was
unstable or didn't converge. Only those that your limits and the series' length allow count, and
there has to be one. It then tries every allowed order with p + q of 5 or less, and moves on from
the best until no neighbor is better. That happens once at most, and can still miss a better order.
It's common for smooth waves, where it added about ten fits in trials. Those searches typically took
two or three times as long, and at worst 17 times. For 100,000 days of a yearly wave, it took 27 s
in place of 3, and found nothing better.

**A fit with a root within 1.01 of the origin is refused as unstable.** A very slow cycle, or a
series that's nearly a random walk, can lose its autoregressive terms to that margin. `fit` with one
more difference is then worth trying. Compare the two by their errors, since AICc means nothing
across amounts of differencing. A perfect cycle or exponential growth can't be modeled well, since
its best fit is unstable.

**A model with d of 2 or more may have a mean,** and its forecasts then follow a curve for good. For
d = 2, that's a parabola. Look at `model.mean` before you trust them far ahead.

**A fit can stop at a local maximum of the likelihood,** since it climbs from one start, and nothing
in the report says so. In trials, about one fit in sixty was less likely than the same order with
one term fewer, once by 36 in log-likelihood. Such an order scores worse than it deserves, so the
search may pass it over.

**Intervals are too narrow far ahead of a short series,** since they take the model to be right. From
50 values of a random walk, a 95% interval 20 steps ahead held 84% of true values, and from 200, 93%.

With the default limits, 1,000 values usually take 10 to 100 ms, and a million took half a minute. A
series with a strong cycle can take ten times as long.

## What's proved
The search:
- Every model in a search has the same amount of differencing, and the function that compares two
  scores is only ever given such a pair.
- One call of `build` never fits an order twice. Its history has one entry for each fit, with that
  fit's own score, or its own reason for having none. With d > 0, one fit tries the order both with
  a mean and without.
- Every order in the history is within your limits. The chosen model is one of those fits, none had
  a lower AICc, and a tie went to the earlier one.
- A search tries its starting points, its two long lags and each neighbor of its best order, as far
  as your limits and the series' length allow, unless the series has no noise to explain. The route
  between those is only tested.
- If a search of a series with noise ends hemmed in, it has tried every allowed order with p + q of 5
  or less. That no other search looks further is only tested.
- `build` never loops forever.

The report:
- The fitting is always handed your own series, differenced d times.
- A series that tests as steady isn't differenced again by `build`. One that doesn't is, until your
  limit is reached or only four values are left. `is_steady()` is the last test's verdict.
- The forecasts and the checks are the chosen model's own, for the steps and the confidence that you
  asked for. Their values are only tested.
- A model has p and q coefficients and a residual for each differenced value. With d = 0 it has a
  mean.
- The KPSS test passes a statistic up to 0.463. Ljung-Box passes a p-value of 0.05 or more, and takes
  the lags and degrees of freedom that it should. Working out the statistics is only tested.

Whole numbers:
- `whole.difference` gives the exact differences, and `whole.restore` always turns them back into the
  original. It refuses only more passes than there are values, or a difference that overflows.
  Neither call can panic.

**Where the proofs stop.** They take the scores, the statistics and the test of whether a series has
any noise as given. Outside `whole`, they're about calls that return, and it's only tested that a good
series gets a model, and that an order which suits it isn't refused. About 20 run-time guards remain
there, which would panic on a bug. One is that an AICc isn't NaN, and the rest are on the sizes of
internal lists.

## What's checked on every call
It's proved that these checks can't be skipped.
- A fit only becomes a `Model` if its autoregression and its moving average both pass the test of
  their roots. That the test is right is only tested, on polynomials with known roots, and by
  counting the roots of fitted models another way.
- A model whose mean, noise or residuals are NaN or infinite is refused, and so is such a forecast.

## What's only tested
The rest of the floating-point work is, including that forecasts are on your series' own scale.
- A model's likelihood, AICc, residuals, forecasts and intervals are compared with a plain version
  that shares no code with it, and factors the whole covariance matrix.
- By that version, a small change to any one coefficient makes a fit less likely. That's no promise
  of the highest peak.
- Smooth and slowly swinging series are fitted at least as well as by the process that made them.
- With d > 0, if an order is stable both with a mean and without, it has one just when that lowers its
  AICc. That's tested for up to two terms, and with large drifts for one autoregressive term.
- The search's history is compared with that of a plain search, which calls `fit`. That includes
  short, noisy waves, hemmed in or not. `fit` with the chosen order has to give the very same model.
- The drift test, with its number of lags, and the Ljung-Box test are compared with their textbook
  formulas, on both sides of their thresholds.
- Coefficients, AICc, forecasts and chosen orders are compared with R's well-known results for its
  `lh` and `WWWusage` series. Those were written down from memory, and not from a run of R.
- Simulations check how often intervals hold the true value, and how often the two tests raise a
  false alarm.
- Whole numbers that are held in floats come back exactly from the models' own differencing. That's
  tested for 32-bit values, and can't hold once a difference passes 2^53.
