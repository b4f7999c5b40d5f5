# Notes

## Open questions about the spec
- If I ask for the log scale, and my exact rising line passes the largest float within my steps, is it
  refused? I took it to be, as it is without the log scale. Falling back on logarithms would make the
  model depend on the number of steps.

## Rules that must always hold
1. Models that differ in either kind of differencing, or in scale, are never compared by likelihood.
2. I'm never given an unstable model, which is one where any of the four polynomials has a root no
   further than 1.01 from the origin. The two seasonal ones are counted in whole seasons.
3. No combination of orders is fitted twice.
4. Differencing whole numbers, at a seasonal lag or not, and then undoing it gives me back exactly
   my series.
5. The model that I get is within my limits, and no stable model that was tried scored better.
6. Forecasts are in my series' own units, on either scale, and are never NaN or infinite.
7. Looking further never gives me a model with a higher AICc than the search already had.
8. `fit` with the chosen order, on the model's own scale, gives me the very model and forecasts that
   `build` did.
9. With default limits and a period over 1, three or more periods of an exactly repeating pattern,
   on a level or a straight line, are forecast to go on just so, wherever in the season they stop.
   Unless its values are whole numbers, that's to within their rounding. That's about my own values,
   whichever scale I ask for. The one exception is a falling line on the log scale.
10. Without a period, my programs work as they did before there were seasons, with the same answers
    and speed, apart from the flag for a wild value. Code that lists every field of a record, or every
    kind of refusal, may need an edit when those grow.
11. Unless I ask for the log scale, I get the same answers and speed as before there was one, apart
    from that flag, and from seasons in fewer than three periods of values.
12. When I ask for the log scale, no forecast or end of an interval is negative, however far ahead,
    and each forecast lies within its interval. That holds whichever scale the model is on.
13. A model is on the scale that I asked for, except in one case. If the same build without the log
    scale would be an exact fit, with at most one difference in all, and a mean that's absent or isn't
    negative, I get that very report. Bad values are still refused.

## Other rules
- Period 0 is refused, and so is an order with period 1 and a P, D or Q. The types refuse them, as
  they do a confidence of 0, so neither is a `Problem`.
- A series needs p + d + q + m(P + D + Q) + 4 values. The search skips orders that need more. If that
  number doesn't fit in 64 bits, the refusal gives the largest that does.
- A NaN or an infinity in the series is refused, with its index. So is a series so large that a
  difference, a fit or a forecast overflows.
- On the log scale, a value of 0 or less is refused too, and the first bad value of either kind is
  the one that's reported. Minus infinity counts as not finite. `build` looks for bad values before
  it looks at the series' length, and `fit` looks at the length first.
- On the log scale, the rules below are about the natural logarithms. A forecast or an end of an
  interval that's too small for a float is 0.
- The season's strength is 1 − (W / (N − m)) / (T / (N − 1)). It's of the N values that are left by
  subtracting the centered moving average of one period, which for even m spans m + 1 values, with
  half weight on the outer two. W is their sum of squares about the mean for their own place in the
  season, and T about the overall mean. It's 0 if they differ only by rounding, and can be negative.
- With fewer than 3m values, the strength is of them all, less a straight line in place of the moving
  average. Over one period, that line rises by the mean of the seasonal differences.
- A series is seasonal if its strength is over 0.5, or over 0.9 with fewer than 3m values. Then D is
  1, if my limit allows, and it's never more. The drift tests choose d on the result. With period 1,
  or fewer than 2m values, or fewer than m + 4, there's no test, and D is 0.
- The drift test is at 5%, so n values drift if their KPSS statistic is over 0.463. It looks at
  3 √n / 13 lags, rounded down.
- The Ljung-Box test is at 5% too. It looks at one lag for each five residuals, up to 24 or 2m,
  whichever is more, and at no fewer than p + q + P + Q + 3. Like AICc and the noise, it counts the
  seasonal coefficients.
- The checks flag the largest residual in size if it's over ten times the median size, which for an
  even count is halfway between the middle two. That goes by the model's residuals as they stand, so
  their rounding can settle a tie, or a ratio of just ten.
- With no difference of either kind, a model always has a mean. With two or more, it has none if one
  is seasonal or it's on the log scale, unless it's an exact fit. Otherwise the order's one fit finds
  the best coefficients with a mean and without, and keeps the stable choice with the lower AICc. If
  only the one without is stable, and a mean would still lower its AICc, the order is refused, so that
  a trend isn't lost.
- The search starts from (p, q) = (0, 0), (1, 0), (0, 1) and (2, 2), or as near that as the limits
  allow, with P = Q = 0, and then from (p, q)(P, Q) = (1, 0)(1, 0) and (0, 1)(0, 1) where they're
  allowed. It moves to the best neighbor until none is better. The neighbors are a step of up to one
  in p and in q, and then the same steps in P and Q. A tie goes to the order that was fitted first.
- Then it tries the longest pure autoregression and moving average that the limits allow, up to 12
  lags, with the best order's P and Q. It moves on from there if one is better, by any neighbor.
- A search that's then hemmed in looks further, as README.md says, with the P and Q that were best
  at that point. Its new fits go at the end of the history, by rising p and then rising q, and it
  moves on by any neighbor. If one overflows, the series is refused, as for any fit.
- A fit that hasn't converged after 500 iterations, or that rounding stalls on a steep slope, is
  recorded as not converged, and isn't chosen.
- A series that's constant after differencing, apart from rounding, is an exact fit. Its AICc is
  minus infinity, its intervals have no width, and no other order is tried. If it was differenced
  and that constant is 0, it has no mean. Whole numbers up to 2^53 are taken to have no
  rounding. A logarithm always has its own rounding and its value's, so growth by a steady
  percentage is an exact fit even for values near 1.
- Intervals assume normal noise.
