# Notes

## Open questions about the spec
- **What if the series still drifts when the caller's limit on differencing is reached?** The model
  is fitted at that limit, and the report says that the series isn't steady. The test has false
  alarms, so refusing would turn away good series.
- **What if the best model's errors don't look like noise?** It's still the one that's chosen, and
  its checks say so. The spec chooses by penalized likelihood alone.
- **What's an unstable fit?** One with an autoregressive or moving-average root no further than 1.01
  from the origin. An optimizer only nears the unit circle, so an exact test would refuse nothing.
- **Are seasonal models wanted?** The spec names none, so there are none.

## Rules that must always hold
1. Models with different amounts of differencing are never compared by likelihood.
2. I'm never given an unstable model.
3. No combination of orders is fitted twice.
4. Differencing whole numbers and then undoing it gives me back exactly my series.
5. The model that I get is within my limits, and no stable model that was tried scored better.
6. Forecasts are on my series' own scale, and are never NaN or infinite.
