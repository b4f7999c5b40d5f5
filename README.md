# arima
This Stet package forecasts a series of evenly spaced values, such as sales by month or users by
minute, from the series' own past. You give it the values, and it chooses an ARIMA model, fits it,
checks it, and returns forecasts with intervals.

## Forecasting a series
Add the package to a program with `stet add PATH/TO/THIS/FOLDER local/arima`. Then give `build` your
values, oldest first and with no gaps, and the number of steps to forecast.

```stet
import local/arima

fn main() {
  sales: List<F64> = [12, 15, 14, 18, 21, 20, 21, 27, 29, 31, 30, 32, 37, 40, 41, 43]
  report = arima.build(sales, steps: 3)
  if not report.is_steady() or not report.checks.looks_like_noise {
    Log.line("the model doesn't explain this series well")
  }

  if report.checks.wild_index is some(at) { Log.line("look for a mistake at or before index {at}") }

  Console.print("{report.model.order}")
  for forecast in report.forecasts {
    Console.print("{forecast.value.round()} ({forecast.low.round()} to {forecast.high.round()})")
  }
}
```
```text
ARIMA(0,1,0)
45 (41 to 49)
47 (41 to 53)
49 (42 to 56)
```

An ARIMA(p,d,q) model takes the differences between neighboring values d times, and explains each
result by the last p results and the last q errors. `build` takes differences until a KPSS test
finds no drift. It then fits neighboring orders by their exact likelihood, and keeps the stable one
with the lowest AICc, a score that weighs the fit against the number of coefficients.

You get the best model that was found even if it's a poor one, so look at three things in the report,
as the example does.
- `is_steady()` is false if the series still drifted when differencing had to stop.
- `checks.looks_like_noise` is false if a Ljung-Box test finds a pattern in the model's errors, which
  are called its residuals.
- `checks.wild_index` is the index in your series of the largest residual in size, if that's over ten
  times their median size. One wild value can spoil the forecasts while the other two checks pass.
  The flag changes no model and no other verdict.

The report also has the `season_test` and `drift_tests` that chose the differences, and the `history`
of every order that was fitted. Run `stet run demo/main.stet` to see a longer example.

### Seasons
If the series has a season, give its `period` m, such as 12 for months or 7 for days. The model is
then ARIMA(p,d,q)(P,D,Q)[m], which adds D differences at lag m, and P results and Q errors from whole
seasons back.

```stet
import local/arima

fn main() {
  visits: List<F64> = [
    68, 76, 73, 74, 83, 50, 38, 74, 77, 76, 75, 82, 50, 35, 77, 78, 72, 76, 87, 57, 42,
    81, 85, 82, 84, 90, 58, 42, 80, 87, 87, 86, 100, 62, 49, 89, 92, 90,
  ]
  report = arima.build(visits, steps: 4, period: 7)
  Console.print("{report.model.order} expects {report.forecasts.map(each => each.value.round())}")
}
```
```text
ARIMA(1,0,0)(1,1,0)[7] expects [90, 100, 65, 51]
```

`build` measures the season's `strength` if the period is over 1 and there are both 2m and m + 4
values. Otherwise `season_test` is none. The series is seasonal if its strength is over 0.5, or over
0.9 with fewer than 3m values. D is then 1 if your limit allows, and in every other case it's 0.

### The log scale
If the series moves by percentages, as sales and traffic often do, ask for the scale `:log`. The
package then models its natural logarithms, and converts the forecasts back, so none is negative.

```stet
import local/arima

fn main() {
  sales: List<F64> = [310, 260, 275, 205, 190, 200, 150, 120, 135, 96, 88, 95, 64, 58, 61, 42]
  report = arima.build(sales, steps: 3, scale: :log)
  Console.print("{report.model.order} expects {report.forecasts.map(each => each.value.round())}")
}
```
```text
ARIMA(2,1,0) expects [40, 41, 29]
```

The tests, the search and the checks are made on the logarithms, and the model's coefficients, mean,
noise, residuals and scores are theirs too. Each forecast, and each end of its interval, is e to the
power of the one for the logarithms. Its standard error is the forecast times theirs.

An exact pattern on a level or a rising line stays on the original scale, so that it goes on just so.
`model.scale` says which scale you got. `fit` always keeps to the scale that you give it, so pass it
`model.scale` to get the same model again.

## The calls
| Call | What it does |
|-|-|
| `build(series, steps, limits, confidence, period, scale)` | It chooses a model and returns the report. By default intervals are 95%, the period is 1, for no season, and the scale is `:original`. |
| `fit(series, order, scale)` | It fits one order that you name, such as `Order { p: 0, d: 1, q: 1, seasonal_d: 1, seasonal_q: 1, period: 12 }`. The seasonal orders are 0 by default, and the period is 1. |
| `model.forecast(steps, confidence)` | It forecasts again, in the series' own units. |
| `model.check_residuals()` | It returns the checks that a report has, with the residuals' autocorrelations. |
| `whole.difference(series, times)`, `whole.restore(differenced)` | They difference a list of `Int`, and undo that exactly. They need `import local/arima/whole`. |
| `whole.difference_seasonally(series, period, times)`, `whole.restore_seasonally(differenced)` | They do the same, with one difference at the lag of the period before `times` ordinary ones, which is 0 by default. That needs `period + times` values, and the result is in `rest.changes`. |

`Limits` has the largest orders that `build` may try, as in `limits: arima.Limits { max_p: 2 }`. By
default `max_p` and `max_q` are 5, `max_d`, `max_seasonal_p` and `max_seasonal_q` are 2, and
`max_seasonal_d` is 1.

A model has its coefficients in `ar`, `ma`, `seasonal_ar` and `seasonal_ma`, and its `residuals` start
at index d + mD of your series. model.stet describes the rest. Records and `Problem` can grow,
so end a pattern with `..` and a `match` with `else`.

A call that's refused fails with a `Problem`.

| Problem | What it means |
|-|-|
| `:not_finite(at)`, `:not_positive(at)` | The first bad value is at this index. It's NaN or infinite, or it's 0 or less on the log scale. |
| `:too_short(needed)` | An order needs p + d + q + m(P + D + Q) + 4 values. `build` needs only 4, and skips the orders that need more than there are. |
| `:overflow` | A number is too large for a float. On the log scale that can be the top of an interval far ahead, so ask for fewer steps. |
| `:unstable`, `:not_converged` | The order that you gave `fit` doesn't suit the series. `build` records these in its history, and goes on. |

Period 0 is refused by its type, and so is an `Order` with period 1 and a P, D or Q. A literal doesn't
compile, and anything else panics, so check a period from outside with `arima.Period.of(n)`, or with
`whole.Period.of(n)` for whole numbers.

## Known limits
### Short series
Intervals take the model to be right, so those from a short series are too narrow, and those from a
very short one are far too narrow. For a random walk whose steps have a mean of 2 and a deviation of
3, the 95% interval 12 steps ahead held 31% of true values from 6 values, 69% from 12, and 82% from
20. For a plain random walk 20 steps ahead, it held 84% from 50 values, and 93% from 200.

The checks can also miss a poor model of a short series. The series 10, 20, 30, 40 passes them with a
forecast of 25. With fewer than 5m residuals, they can pass a model that has missed the season.

### Series that get a poor model
- A fit with a root within 1.01 of the origin is refused as unstable. A very slow cycle, or a series
  that's nearly a random walk, can lose its autoregressive terms to that margin, and `fit` with one
  more difference is then worth trying. Exponential growth needs the log scale, and a perfect cycle
  needs its period.
- A line plus noise gets a poor model, and another difference isn't the cure, since its differences
  need a coefficient that the margin refuses. For 1,000 values of 100 + t plus noise of deviation 3,
  54 of 60 series failed the noise check. The interval 100 steps ahead was typically 38 wide, where 12
  is right.
- A series that starts near 0, such as a running total, suits the log scale badly. Its first steps
  are huge percentages and its later ones are small, so its forecasts can be far out, and its
  intervals can be absurdly wide, or overflow, within a few steps.

### Reading the results
- The search is local, so it can miss a better order. A fit climbs from one start, so it can also stop
  at a lower peak of the likelihood, and nothing in the report says so. In trials, about one fit in
  sixty was less likely than the same order with one coefficient fewer, once by 36 in log-likelihood.
- Scores can't be compared across amounts of differencing, or across scales. To choose between such
  models, hold back the last values, and see which forecasts them better.
- On the original scale, a model with d of 2 or more and D = 0 may have a mean. Its forecasts then
  follow a curve for good, so look at `model.mean` before you trust them far ahead.
- Forecasts on the log scale are medians, with no correction for bias. Each is below the mean, so a
  sum of them understates the expected total, and its interval reaches further up than down.
- A mistake may lie earlier than `wild_index`, since a value also feeds the predictions after it, and
  the first d + mD values have no residual of their own. A true value can be flagged too, such as a
  December that has only been seen once, or any change in a series that mostly stands still.

### Time
With the default limits and no period, 1,000 values usually take 10 to 100 ms. A million take from
3 s, for a random walk, to about half a minute. Three kinds of series are slower.
- A line plus noise is one. With t / 1,000 plus noise of deviation 1, 100,000 values took 21 to 24 s,
  and a million took 141 to 293 s, with up to four builds running on four cores.
- A strong cycle can take ten times as long. A smooth wave often leaves the search hemmed in by
  refused orders, and it then looks further, at about ten more. Those searches typically took two or
  three times as long, and at worst 17 times. For 100,000 days of a yearly wave, it took 27 s in place
  of 3, and found nothing better.
- A long period is slow because a fit's work grows with the number of values times the period. Periods
  beyond 365 can take many minutes. These are builds of simulated series, with the default limits.

| Period | Values | Series tried | Median | Slowest |
|-|-|-|-|-|
| 12 | 144, or 12 years of months | 100 | 0.03 s | 0.2 s |
| 12 | 50,000 | 3 | 5 s | 63 s |
| 12 | 200,000 | 1 | | not ended after 400 s |
| 52 | 520, or 10 years of weeks | 21 | 0.4 s | 1.5 s |
| 168 | 1,344, or 8 weeks of hours | 11 | 2 s | 8 s |
| 168 | 8,736, or a year of hours | 3 | 8 s | 76 s |
| 365 | 3,650, or 10 years of days | 3 | 15 s | 113 s |
| 1,440 | 10,080, or a week of minutes | 1 | | 341 s |
| 8,760 | 26,280, or 3 years of hours | 1 | | not ended after 560 s |

The slowest are searches that go on to large orders, so lower limits help. With limits of 0 on P and
Q, the week of minutes took 0.14 s, but failed the noise check. The Ljung-Box test looks at up to 2m
lags whatever the limits, which took 85 s for a million values and a period of 333,333 or more.

## What's proved
These are proved of the search.
- It only compares the scores of models with the same d, D, period and scale.
- One call of `build` never fits an order twice. Its history has one entry for each fit, with that
  fit's own score, or its own reason for having none.
- Every order in the history is within your limits. The chosen model is one of those fits, none had
  a lower AICc, and a tie went to the earlier one.
- Unless the series is an exact fit, the search tries at least the following orders, as far as your
  limits and the series' length allow. NOTES.md has its whole route, and the rest of that is only
  tested, including which P and Q go with the largest and the small orders.
  - It tries its six starting orders.
  - It tries the largest p with q = 0, and the largest q with p = 0, up to 12.
  - It tries each neighbor of the chosen order, which is a step of up to one in p and q, or in P and Q.
  - If it ends hemmed in, it has tried every p and q that add up to 5 or less.
- `build` never loops forever.

These are proved of the report.
- Every fit is of your own series, or its logarithms if `model.scale` is `:log`, differenced D times by
  season and then d times.
- `model.scale` is the scale that you asked for, with one exception. Asked for the log scale, `build`
  may give an exact fit on the original one, with at most one difference and no negative mean. That
  model never has a negative forecast or end of an interval, however far ahead. It's only tested that
  you get it whenever you should, and that its report is the same as without `:log`.
- If you ask `build` for the log scale, a series with a value of 0 or less never gets a model.
- If you ask for the log scale, each forecast lies within its interval. Otherwise that's only tested.
- The season is measured, and D is chosen from its strength, just as [Seasons](#seasons) says. Working
  out the strength is only tested.
- A series that tests as steady isn't differenced again by `build`. One that doesn't is, until your
  limit is reached or only four values are left. `is_steady()` is the last test's verdict.
- The forecasts and the checks are the chosen model's own, for the steps and the confidence that you
  asked for. Their values are only tested.
- A model has p, q, P and Q coefficients and a residual for each differenced value. With no difference
  of either kind it has a mean. With two or more, it has none if one is seasonal or it's on the log
  scale, unless it's an exact fit.
- The drift test passes a KPSS statistic of up to 0.463.
- The errors look like noise just when their Ljung-Box p-value is 0.05 or more. That test takes one lag
  for each five residuals, up to 24 or 2m, whichever is more, and at least three more lags than there
  are coefficients.
- A `wild_index` is where the largest residual in size falls in your series, and a tie goes to the
  earlier one. Whether one is given is only tested.

These are proved of whole numbers.
- `whole.difference` gives the exact differences, and `whole.restore` always turns them back into the
  original. It refuses only more passes than there are values, or a difference that overflows.
  Neither call can panic.
- The same goes for `whole.difference_seasonally` and `whole.restore_seasonally` with any period of 1
  or more, where the seasonal difference counts as one pass for each value in the period.

The proofs take the scores, the statistics and what counts as an exact fit as given. It's only tested
that the season's strength and the drift tests are of the right values, such as the logarithms, and
that the report gives the drift test's own verdicts. Outside `whole`, the proofs are about calls that
succeed, so it's only tested that a good series gets a model, and that an order which suits it isn't
refused. Nor do they rule out a panic there, since about 50 run-time checks remain, mostly on the
sizes of internal lists, and a bug could fail one.

## What's checked on every call
It's proved that these checks can't be skipped.
- You never get an unstable model, since each of its four polynomials has to pass a test that its
  roots are beyond the margin. That this test is right is only tested, on polynomials with known roots,
  and against a second way of counting the roots of fitted models with no season.
- A model whose mean, noise or residuals are NaN or infinite is refused, and so is such a forecast.
- A model on the log scale has no negative forecast or end of an interval. The prover can't follow
  `exp`, so its sign is checked, and a negative one would panic.

## What's only tested
The rest of the floating-point work is only tested, including that forecasts are in your series' own
units.
- A model's likelihood, AICc, residuals, forecasts and intervals are compared with a plain version
  that shares no code with it, and factors the whole covariance matrix. That includes seasonal
  models, with up to two seasonal differences.
- By that version, a small change to any one coefficient, or to the mean, makes a fit less likely.
- Smooth and slowly swinging series are fitted at least as well as by the process that made them.
- Where a mean is optional and an order is stable both with it and without, it has one just when that
  lowers its AICc. That's tested for up to two coefficients, with large drifts for one autoregressive
  coefficient, and after a seasonal difference for none.
- A repeating pattern, on a level or a line, is forecast to go on just so, from any length at which
  its season is measured. That's exact for whole numbers up to 2^53, and otherwise it's to within
  rounding. It holds if you ask for the log scale too, unless the line falls. There a pattern that
  grows or decays by a steady percentage also goes on, but only to within rounding.
- On the log scale, the tests, the history, the model and the forecasts are compared with those from
  taking logarithms by hand, for series where the rules for a mean agree.
- `fit` with the chosen order, on the model's own scale, gives the very same model and forecasts.
  Both `build` and `fit` report the first bad value.
- The search's history is compared with that of a plain search, which calls `fit`. That includes
  short, noisy waves, hemmed in or not, and seasonal searches.
- The season's strength, the drift test, with its number of lags, the Ljung-Box test and the flag for
  a wild value are compared with their plain formulas, on both sides of their thresholds.
- Coefficients, AICc, forecasts and chosen orders are compared with R's well-known results for its
  `lh` and `WWWusage` series. Those were written down from memory, and not from a run of R.
- Simulations check how often intervals hold the true value, and how often the two tests raise a
  false alarm.
- Whole numbers that are held in floats come back exactly from the models' own differencing. That's
  tested for 32-bit values, and can't hold once a difference passes 2^53.
