# Notes

## Rules that must always hold
1. Models that differ in either kind of differencing, or in scale, are never compared by likelihood.
2. I'm never given an unstable model, which is one where any of the four polynomials has a root no
   further than 1.01 from the origin. The two seasonal ones are counted in whole seasons.
3. No combination of orders is fitted twice.
4. Differencing whole numbers, at a seasonal lag or not, and then undoing it gives me back exactly
   my series.
5. The model that I get is within my limits, and no stable model that was tried scored better, so
   looking further never gives me a worse one.
6. Forecasts are in my series' own units, and are never NaN or infinite. When I ask for the log scale,
   each lies within its interval, and no forecast or end of an interval is negative, however far
   ahead, whichever scale the model is on.
7. A model is on the scale that I asked for, except in one case. If the same build without the log
   scale would be an exact fit, with at most one difference in all, and a mean that's absent or isn't
   negative, I get that very report. Bad values are still refused.
8. `fit` with the chosen order, on the model's own scale, gives me the very model and forecasts that
   `build` did.
9. With default limits and a period over 1, three or more periods of an exactly repeating pattern,
   on a level or a straight line, are forecast to go on just so, wherever in the season they stop.
   Unless its values are whole numbers, that's to within their rounding. That's about my own values,
   whichever scale I ask for. The one exception is a falling line on the log scale.

## Other rules
- A confidence of 0 or 1 is refused by its type, so it isn't a `Problem`.
- If the number of values that an order needs doesn't fit in 64 bits, the refusal gives the largest
  that does.
- A series so large that a difference, a fit or a forecast overflows is refused. So is an exact rising
  line that passes the largest float within my steps, even if I asked for the log scale.
- Minus infinity counts as not finite, on either scale. `build` looks for bad values before it looks
  at the series' length, and `fit` looks at the length first.
- On the log scale, a forecast or an end of an interval that's too small for a float is 0.
- The season's strength is 1 − (W / (N − m)) / (T / (N − 1)). It's of the N values that are left by
  subtracting the centered moving average of one period, which for even m spans m + 1 values, with
  half weight on the outer two. W is their sum of squares about the mean for their own place in the
  season, and T about the overall mean. It's 0 if they differ only by rounding, and can be negative.
- With fewer than 3m values, the strength is of them all, less a straight line in place of the moving
  average. Over one period, that line rises by the mean of the seasonal differences.
- The drift test is at 5%. For n values, it looks at 3 √n / 13 lags, rounded down.
- AICc, the noise and the Ljung-Box test all count the seasonal coefficients with the ordinary ones.
- The flag for a wild value goes by the model's residuals as they stand, so their rounding can settle
  a tie, or a ratio of just ten. The median of an even count is halfway between the middle two.
- Where a mean is optional, the order's one fit finds the best coefficients with a mean and without,
  and keeps the stable choice with the lower AICc. If only the one without is stable, and a mean would
  still lower its AICc, the order is refused, so that a trend isn't lost.
- The search starts from (p, q) = (0, 0), (1, 0), (0, 1) and (2, 2), or as near that as the limits
  allow, with P = Q = 0, and then from (p, q)(P, Q) = (1, 0)(1, 0) and (0, 1)(0, 1) where they're
  allowed. It moves to the best neighbor until none is better, trying the steps in p and q before
  those in P and Q.
- Then it tries the longest pure autoregression and moving average that the limits allow, up to 12
  lags, with the best order's P and Q. It moves on from there if one is better, by any neighbor.
- The search is then hemmed in if its best order's errors don't look like noise, and each of (p + 1, q),
  (p, q + 1) and (p + 1, q + 1), with its P and Q, was unstable or didn't converge. Only those that my
  limits and the series' length allow count, and there has to be one.
- A search that's hemmed in looks further, once at most. It tries every allowed order with p + q of 5
  or less and that same P and Q, by rising p and then rising q, at the end of the history. It moves on
  from the best by any neighbor. If one overflows, the series is refused, as for any fit.
- A fit that hasn't converged after 500 iterations, or that rounding stalls on a steep slope, is
  recorded as not converged, and isn't chosen.
- A series that's constant after differencing, apart from rounding, is an exact fit. Its AICc is
  minus infinity, its intervals have no width, and no other order is tried. If it was differenced
  and that constant is 0, it has no mean. Whole numbers up to 2^53 are taken to have no
  rounding. A logarithm always has its own rounding and its value's, so growth by a steady
  percentage is an exact fit even for values near 1.
- Intervals assume normal noise.
