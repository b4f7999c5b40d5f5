# arima
A Stet package that chooses and fits an ARIMA model, seasonal or not, for a series of evenly spaced
values. It differences the series until a KPSS test finds no drift, fits neighboring orders by
climbing to a peak of the exact likelihood, and keeps the stable one with the lowest AICc.

Add it to a program with `stet add PATH/TO/THIS/FOLDER local/arima`.

```stet
import local/arima

fn main() {
  sales: List<F64> = [12, 15, 14, 18, 21, 20, 21, 27, 29, 31, 30, 32, 37, 40, 41, 43]
  report = arima.build(sales, steps: 3, limits: arima.Limits { max_p: 2, max_q: 2 })
  if not report.is_steady() or not report.checks.looks_like_noise {
    Log.line("the model doesn't explain this series well")
  }

  if report.checks.wild_index is some(at) { Log.line("look for a mistake at or before index {at}") }

  Console.print("{report.model.order}")
  for forecast in report.forecasts {
    Console.print("{forecast.value.round()} ({forecast.low.round()} to {forecast.high.round()})")
  }
}
```
```text
ARIMA(0,1,0)
45 (41 to 49)
47 (41 to 53)
49 (42 to 56)
```

demo/main.stet is a longer example, which prints the whole report.

| Call | What it does |
|-|-|
| `build(series, steps, limits, confidence, period, scale)` | Returns the `model`, its `season_test` and `drift_tests`, the `checks` of its errors, the search's `history` and the `forecasts`. By default p and q go up to 5, d goes up to 2, intervals are 95%, the period is 1, for no season, and the scale is `:original`. |
| `fit(series, order, scale)` | Fits one order that you name. |
| `model.forecast(steps, confidence)` | Forecasts again, in the series' own units. |
| `model.check_residuals()` | Returns the errors' autocorrelations, a Ljung-Box test of them, and the `wild_index` of any wild value. |
| `whole.difference(series, times)`, `whole.restore(differenced)` | Differences a list of `Int`, and undoes that exactly. They need `import local/arima/whole`. |
| `whole.difference_seasonally(series, period, times)`, `whole.restore_seasonally(differenced)` | The same, with one difference at the lag of the period before `times` ordinary ones, which is 0 by default. It needs `period + times` values, and the result is in `rest.changes`. |

**Look at `is_steady()` and `checks.looks_like_noise`,** because you get the best model that was found
even if the series still drifts at your limit on d, or the model's errors aren't noise. A series
can't have gaps, and the search is local, so it can miss a better order elsewhere.

**Look at `checks.wild_index` too,** because one wild value can spoil the forecasts while both of those
pass. If the largest residual in size is over ten times the residuals' median size, this is its index
in your series, and otherwise it's none. It changes no model and no other verdict. **The mistake may
lie earlier than that index,** since a value also feeds the predictions after it, and the first
d + mD values have no residual of their own. **A true value can be flagged too,** such as a December
that has only been seen once, or any change in a series that mostly stands still. A pattern that
lists every field of `NoiseChecks` has to name this one too, or end with `..`.

**A search that's hemmed in looks further, and takes longer.** It's hemmed in if it ends at an order
(p, q) whose errors don't look like noise, and each of (p + 1, q), (p, q + 1) and (p + 1, q + 1) was
unstable or didn't converge. Only those that your limits and the series' length allow count, and
there has to be one. It then tries every allowed order with p + q of 5 or less, and moves on from
the best until no neighbor is better. Both the three larger orders and the small ones keep the P and
Q that it had ended at. It looks further once at most, and can still miss a better order. It's
common for smooth waves, where it added about ten fits in trials. Those searches typically took two
or three times as long, and at worst 17 times. For 100,000 days of a yearly wave, it took 27 s in
place of 3, and found nothing better.

**A fit with a root within 1.01 of the origin is refused as unstable.** A very slow cycle, or a
series that's nearly a random walk, can lose its autoregressive terms to that margin. `fit` with one
more difference is then worth trying. Compare the two by their errors, since AICc means nothing
across amounts of differencing. Exponential growth needs the log scale, since its best fit is
otherwise unstable. A perfect cycle can't be modeled well, unless you give its period.

**On the original scale, a model with d of 2 or more and D = 0 may have a mean,** and its forecasts
then follow a curve for good. For d = 2, that's a parabola. Look at `model.mean` before you trust them
far ahead.

**A fit can stop at a local maximum of the likelihood,** since it climbs from one start, and nothing
in the report says so. In trials, about one fit in sixty was less likely than the same order with
one term fewer, once by 36 in log-likelihood. Such an order scores worse than it deserves, so the
search may pass it over.

**Intervals are too narrow far ahead of a short series,** since they take the model to be right. From
50 values of a random walk, a 95% interval 20 steps ahead held 84% of true values, and from 200, 93%.

With the default limits and no period, 1,000 values usually take 10 to 100 ms, and a million took
half a minute. A series with a strong cycle can take ten times as long.

## Seasons
Give a `period` m, such as 12 for months or 7 for days, to get ARIMA(p,d,q)(P,D,Q)[m]. That adds D
differences at lag m, and P autoregressive and Q moving-average terms at multiples of m.

```stet
import local/arima

fn main() {
  visits: List<F64> = [
    68, 76, 73, 74, 83, 50, 38, 74, 77, 76, 75, 82, 50, 35, 77, 78, 72, 76, 87, 57, 42,
    81, 85, 82, 84, 90, 58, 42, 80, 87, 87, 86, 100, 62, 49, 89, 92, 90,
  ]
  report = arima.build(visits, steps: 4, period: 7)
  if not report.is_steady() or not report.checks.looks_like_noise {
    Log.line("the model doesn't explain this series well")
  }

  if report.checks.wild_index is some(at) { Log.line("look for a mistake at or before index {at}") }

  Console.print("{report.model.order}")
  for forecast in report.forecasts {
    Console.print("{forecast.value.round()} ({forecast.low.round()} to {forecast.high.round()})")
  }
}
```
```text
ARIMA(1,0,0)(1,1,0)[7]
90 (85 to 96)
100 (94 to 106)
65 (59 to 71)
51 (45 to 57)
```

| Type | Its fields for seasons |
|-|-|
| `Limits` | `max_seasonal_p` and `max_seasonal_q` are 2 by default, and `max_seasonal_d` is 1. `build` takes one seasonal difference at most, whatever the limit. |
| `Order` | `seasonal_p`, `seasonal_d` and `seasonal_q` are 0 by default, and `period` is 1. So the airline model is `Order { p: 0, d: 1, q: 1, seasonal_d: 1, seasonal_q: 1, period: 12 }`. |
| `Model` | `seasonal_ar` and `seasonal_ma` have the signs of `ar` and `ma`, and their own 1.01 margin, in whole seasons. The residuals start at index d + mD. |
| `Report` | `season_test` has the season's `strength`, and `is_seasonal` if that's over 0.5, or over 0.9 with fewer than 3m values. Then D is 1, if your limit allows. It's none with period 1, or too few values. |

A pattern that lists every field of an `Order`, `Limits` or `Report` has to name these too, or end
with `..`.

**An order needs p + d + q + m(P + D + Q) + 4 values,** and `build` needs both 2m and m + 4 to
measure the season. A shorter series gets D = 0, and only the seasonal terms that it has room for.

**Period 0 is refused by its type, and so is an `Order` with period 1 and a P, D or Q.** A literal
doesn't compile, and anything else panics. Check a period from outside with `arima.Period.of(n)`.

**A long period takes time,** since a fit's work grows with the number of values times the period.
These are builds of simulated series, with the default limits, on one core.

| Period | Values | Series tried | Median | Slowest |
|-|-|-|-|-|
| 12 | 144, or 12 years of months | 100 | 0.03 s | 0.2 s |
| 12 | 50,000 | 3 | 5 s | 63 s |
| 52 | 520, or 10 years of weeks | 21 | 0.4 s | 1.5 s |
| 168 | 1,344, or 8 weeks of hours | 11 | 2 s | 8 s |
| 168 | 8,736, or a year of hours | 3 | 8 s | 76 s |
| 365 | 3,650, or 10 years of days | 3 | 15 s | 113 s |

The slowest are searches that go on to large orders, so lower limits on p and q help. A build of
200,000 values with period 12 hadn't ended after 400 s. The Ljung-Box test looks at up to 2m lags even
if no seasonal term fits. For a million values and a period of 333,333 or more, that took 85 s.

## The log scale
If a series moves by percentages, as sales and traffic do, give `build` or `fit` the scale `:log`.
They then model its natural logarithms, and convert the forecasts back, so none is ever negative.

```stet
import local/arima

fn main() {
  sales: List<F64> = [310, 260, 275, 205, 190, 200, 150, 120, 135, 96, 88, 95, 64, 58, 61, 42]
  report = arima.build(sales, steps: 3, scale: :log)
  if not report.is_steady() or not report.checks.looks_like_noise {
    Log.line("the model doesn't explain this series well")
  }

  if report.checks.wild_index is some(at) { Log.line("look for a mistake at or before index {at}") }

  Console.print("{report.model.order} on the {report.model.scale} scale")
  for forecast in report.forecasts {
    Console.print("{forecast.value.round()} ({forecast.low.round()} to {forecast.high.round()})")
  }
}
```
```text
ARIMA(2,1,0) on the log scale
40 (36 to 45)
41 (36 to 46)
29 (26 to 32)
```

The tests, the search and the checks are made on the logarithms, and the model's coefficients, mean,
noise, residuals and scores are theirs too. `model.scale` is `:log` or `:original`.

**These forecasts are medians.** Each one, and each end of its interval, is e to the power of the one
for the logarithms, with no correction for bias. So it's below the mean, and a sum of forecasts
understates the expected total. Its standard error is the forecast times the logarithms' standard
error, and its interval reaches further up than down.

**An exact pattern on a level or a rising line stays on the original scale,** so that it goes on just
so. If the same build without `:log` would be an exact fit, with at most one difference in all, and a
mean that's absent or isn't negative, you get that very report. A falling line would pass 0, so it
gets the log scale. `fit` always keeps to your scale, so give it `model.scale` to get a model again.

**Scores on the two scales can't be compared,** since an AICc or a likelihood of the logarithms is of
different numbers. To choose a scale, hold back the last values, and see which forecasts them better.

**A series that starts near 0 suits this scale badly, and can overflow soon.** A running total is one.
Its first steps are huge percentages and its later ones are small, so its forecasts can be far out,
and its intervals can be absurdly wide within a few steps.

**A value of 0 or less is refused** as `:not_positive`, with its index. Of several bad values,
including NaN and infinity, the first is reported. A `match` that lists every `Problem` needs that
case too. Far ahead, the top of an interval can grow too large for a float, and the call is then
refused as `:overflow`, so ask for fewer steps.

## What's proved
The search:
- A search only compares the scores of models with the same d, D, period and scale.
- One call of `build` never fits an order twice. Its history has one entry for each fit, with that
  fit's own score, or its own reason for having none. Choosing whether an order has a mean is part
  of its one fit, and that choice is only tested.
- Every order in the history is within your limits. The chosen model is one of those fits, none had
  a lower AICc, and a tie went to the earlier one.
- Unless the series is an exact fit, a search tries at least these orders, as far as your limits and
  the series' length allow:
  - its six starting orders, which NOTES.md lists
  - the largest p with q = 0, and the largest q with p = 0, up to 12
  - each neighbor of the chosen order, which is a step of up to one in p and q, or in P and Q
  - every p and q that add up to 5 or less, if it ends hemmed in, as described above

  The rest of its route is only tested. That includes which P and Q go with the largest and the small
  orders, and that it only looks further when it's hemmed in.
- `build` never loops forever.

The report:
- Every fit is of your own series, or its logarithms if `model.scale` is `:log`, differenced D times by
  season and then d times.
- `model.scale` is the scale that you asked for, with one exception. Asked for the log scale, `build`
  may give an exact fit on the original one, with at most one difference and no negative mean. That
  model never has a negative forecast or end of an interval, however far ahead. It's only tested that
  you get it whenever you should, and that its report is the same as without `:log`.
- If you ask `build` for the log scale, a series with a value of 0 or less never gets a model.
- If you ask for the log scale, each forecast lies within its interval. Otherwise that's only tested.
- `build` reports a season's strength just when the period is over 1 and there are both 2m and m + 4
  values. D is 1 if your limit allows and that strength is over 0.5, or over 0.9 with fewer than 3m
  values. Otherwise it's 0. Working out the strength is only tested.
- A series that tests as steady isn't differenced again by `build`. One that doesn't is, until your
  limit is reached or only four values are left. `is_steady()` is the last test's verdict.
- The forecasts and the checks are the chosen model's own, for the steps and the confidence that you
  asked for. Their values are only tested.
- A model has p, q, P and Q coefficients and a residual for each differenced value. With no difference
  of either kind it has a mean. With two or more, it has none if one is seasonal or it's on the log
  scale, unless it's an exact fit.
- The drift test passes a KPSS statistic of up to 0.463.
- The errors look like noise just when their Ljung-Box p-value is 0.05 or more. That test takes one lag
  for each five residuals, up to 24 or 2m, whichever is more, and at least three more lags than there
  are coefficients. **So with fewer than 5m residuals, it can pass a model that has missed the season.**
- A `wild_index` is where the largest residual in size falls in your series, and a tie goes to the
  earlier one. That it's given just when that's over ten times the median is only tested.

Whole numbers:
- `whole.difference` gives the exact differences, and `whole.restore` always turns them back into the
  original. It refuses only more passes than there are values, or a difference that overflows.
  Neither call can panic.
- The same goes for `whole.difference_seasonally` and `whole.restore_seasonally`, where the seasonal
  difference counts as one pass for each value in the period. But passing a period under 1 panics, so
  check one from outside with `whole.Period.of(n)`.

**Where the proofs stop.** They take the scores, the statistics and what counts as an exact fit as
given. It's only tested that the season's strength and the drift tests are of the right values, such
as the logarithms, and that the report gives the drift test's own verdicts. Outside `whole`, the proofs
are about calls that succeed, so it's only tested that a good series gets a model, and that an order
which suits it isn't refused. Nor do they rule out a panic there: about 50 run-time checks remain,
mostly on the sizes of internal lists, and a bug could fail one.

## What's checked on every call
It's proved that these checks can't be skipped.
- You never get an unstable model: each of its four polynomials has to pass a test that its roots are
  beyond 1.01. That this test is right is only tested, on polynomials with known roots, and against a
  second way of counting the roots of fitted models with no season.
- A model whose mean, noise or residuals are NaN or infinite is refused, and so is such a forecast.
- A model on the log scale has no negative forecast or end of an interval. The prover can't follow
  `exp`, so its sign is checked, and a negative one would panic.

## What's only tested
The rest of the floating-point work is, including that forecasts are in your series' own units.
- A model's likelihood, AICc, residuals, forecasts and intervals are compared with a plain version
  that shares no code with it, and factors the whole covariance matrix. That includes seasonal
  models, with up to two seasonal differences.
- By that version, a small change to any one coefficient makes a fit less likely. That's no promise
  of the highest peak.
- Smooth and slowly swinging series are fitted at least as well as by the process that made them.
- Where a mean is optional and an order is stable both with it and without, it has one just when that
  lowers its AICc. That's tested for up to two terms, with large drifts for one autoregressive term,
  and after a seasonal difference for no terms.
- A repeating pattern, on a level or a line, is forecast to go on just so, from any length at which
  its season is measured. That's exact for whole numbers up to 2^53, and otherwise it's to within
  rounding. It holds if you ask for the log scale too, unless the line falls. There a pattern that
  grows or decays by a steady percentage also goes on, but only to within rounding.
- On the log scale, the tests, the history, the model and the forecasts are compared with those from
  taking logarithms by hand, for series where the rules for a mean agree. `fit` with the chosen order,
  on the model's own scale, has to give the very same model and forecasts, and `build` and `fit` have
  to refuse the first bad value.
- The search's history is compared with that of a plain search, which calls `fit`. That includes
  short, noisy waves, hemmed in or not, and seasonal searches. `fit` with the chosen order has to
  give the very same model.
- The season's strength, the drift test, with its number of lags, the Ljung-Box test and the flag for
  a wild value are compared with their plain formulas, on both sides of their thresholds.
- Coefficients, AICc, forecasts and chosen orders are compared with R's well-known results for its
  `lh` and `WWWusage` series. Those were written down from memory, and not from a run of R.
- Simulations check how often intervals hold the true value, and how often the two tests raise a
  false alarm.
- Whole numbers that are held in floats come back exactly from the models' own differencing. That's
  tested for 32-bit values, and can't hold once a difference passes 2^53.
