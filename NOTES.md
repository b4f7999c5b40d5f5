# Notes

## Open questions about the spec
None.

## Rules that must always hold
1. Models with different amounts of differencing are never compared by likelihood.
2. I'm never given an unstable model, which is one with an autoregressive or moving-average root no
   further than 1.01 from the origin.
3. No combination of orders is fitted twice.
4. Differencing whole numbers and then undoing it gives me back exactly my series.
5. The model that I get is within my limits, and no stable model that was tried scored better.
6. Forecasts are on my series' own scale, and are never NaN or infinite.
7. Looking further never gives me a model with a higher AICc than the search already had.
8. `fit` with the chosen order gives me the very model that `build` chose.

## Other rules
- A series needs p + d + q + 4 values. The search skips orders that need more.
- A NaN or an infinity in the series is refused, with its index. So is a series so large that a
  difference, a fit or a forecast overflows.
- The drift test is at 5%, so n values drift if their KPSS statistic is over 0.463. It looks at
  3 √n / 13 lags, rounded down.
- The Ljung-Box test is at 5% too. It looks at one lag for each five residuals, up to 24, and at no
  fewer than p + q + 3.
- With d = 0 a model always has a mean. Otherwise the order's one fit finds the best coefficients
  with a mean and without, and keeps the stable choice with the lower AICc. If only the one without
  is stable, and a mean would still lower its AICc, the order is refused, so that a trend isn't lost.
- The search starts from (p, q) = (0, 0), (1, 0), (0, 1) and (2, 2), or as near that as the limits
  allow, and moves to the best neighbor until none is better. Then it tries the longest pure
  autoregression and moving average that the limits allow, up to 12 lags, and moves on from there if
  one is better. A tie goes to the order that was fitted first.
- A search that's then hemmed in looks further, as README.md says. Its new fits go at the end of the
  history, by rising p and then rising q. If one overflows, the series is refused, as for any fit.
- A fit that hasn't converged after 500 iterations, or that rounding stalls on a steep slope, is
  recorded as not converged, and isn't chosen.
- A series that's constant after differencing, apart from rounding, is an exact fit. Its AICc is
  minus infinity, its intervals have no width, and no other order is tried. If d > 0 and that
  constant is 0, it has no mean. Whole numbers up to 2^53 are taken to have no rounding.
- Intervals assume normal noise.
