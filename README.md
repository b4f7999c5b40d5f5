# arima
A Stet package that chooses and fits an ARIMA model for a series of evenly spaced values. It
differences the series until a KPSS test finds no drift, fits neighboring orders by climbing to a
peak of the exact likelihood, and keeps the stable one with the lowest AICc.

Add it to a program with `stet add PATH/TO/THIS/FOLDER local/arima`.

```stet
import local/arima

fn main() {
  sales: List<F64> = [12, 15, 14, 18, 21, 20, 21, 27, 29, 31, 30, 32, 37, 40, 41, 43]
  report = arima.build(sales, steps: 3, limits: arima.Limits { max_p: 2, max_q: 2 })
  if not report.is_steady() or not report.checks.looks_like_noise {
    Log.line("the model doesn't explain this series well")
  }

  Console.print("{report.model.order}")
  for forecast in report.forecasts {
    Console.print("{forecast.value.round()} ({forecast.low.round()} to {forecast.high.round()})")
  }
}
```
```text
ARIMA(0,1,0)
45 (41 to 49)
47 (41 to 53)
49 (42 to 56)
```

demo/main.stet is a longer example, which prints the whole report.

| Call | What it does |
|-|-|
| `build(series, steps, limits, confidence)` | Returns the `model`, its `drift_tests`, the `checks` of its errors, the search's `history` and the `forecasts`. By default p and q go up to 5, d goes up to 2, and intervals are 95%. |
| `fit(series, order)` | Fits one order that you name. |
| `model.forecast(steps, confidence)` | Forecasts again, on the original scale. |
| `model.check_residuals()` | Returns the errors' autocorrelations, and a Ljung-Box test of them. |
| `whole.difference(series, times)`, `whole.restore(differenced)` | Differences a list of `Int`, and undoes that exactly. They need `import local/arima/whole`. |

**Look at `is_steady()` and `checks.looks_like_noise`,** because you get the best model that was found
even if it's a poor one. There are no seasonal terms or gaps, and the search is local, so it can miss
a better order elsewhere. A perfect cycle or exponential growth can't be modeled well, since its best
fit is unstable.

**A fit can stop at a local maximum of the likelihood,** and nothing in the report says so. In trials,
about one fit in a hundred was less likely than the same order with one term fewer, once by 10.6 in
log-likelihood. Such an order scores worse than it deserves, so the search may pass it over.

With the default limits, 1,000 values take about 50 ms, and a million took half a minute.

## What's proved
- Every model in a search has the same amount of differencing, and the function that compares two
  likelihoods is only ever given such a pair.
- One call of `build` never fits an order twice, and its history has no repeats.
- Every order in the history is within your limits. The chosen model is one of them, and none that
  was scored has a lower AICc.
- A search ends only once it has tried each neighbor of its best order that the limits and the
  series' length allow, unless the series has no noise to explain.
- A series that tests as steady isn't differenced again by `build`. One that doesn't is, until your
  limit is reached or only four values are left.
- `whole.difference` gives the exact differences, and `whole.restore` always turns them back into the
  original. It refuses only more passes than there are values, or a difference that overflows.

## What's checked on every call
It's proved that these two checks can't be skipped.
- A fit only becomes a `Model` if it passes the test of stability. That the test is right is only
  tested, on polynomials with known roots.
- A forecast that's NaN or infinite is refused.

## What's only tested
All of the floating-point work is, and so is the search's coming to an end.
- The likelihood, residuals and predictions are compared with a plain version that factors the whole
  covariance matrix, and the drift test with its textbook formula.
- Coefficients, AICc, forecasts and chosen orders are compared with R's well-known results for its
  `lh` and `WWWusage` series.
- Simulations check how often intervals hold the true value, and how often the two tests raise a
  false alarm.
- Whole numbers that are held in floats come back exactly from the models' own differencing. That's
  tested for 32-bit values, and can't hold once a difference passes 2^53.
