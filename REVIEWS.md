# Reviews

## 2027-01-07, at e7413c3
I found no bug. One bad answer comes with no warning, but it follows the owner's own rules, so it's
the first of the gaps below.

### What I tried
All of it went through callers that aren't committed.
- 12,000 builds of 4 to 200 values, on both scales and with periods up to 12. They had ties, spikes,
  steps, waves, growth, and values from 5e-324 to 1e307. None panicked, every forecast was within its
  interval, none on the log scale was negative, and `fit` with the chosen order always agreed.
- 12,000 exact patterns on a level, a line or steady growth. All went on just so.
- 3,800 fits of known MA(1) and ARMA(1,1) processes, against a likelihood that I wrote apart. Those
  that weren't refused agreed to 1e-8.
- 1,000 series rescaled, negated and raised by 1e12. The order never changed, and the forecasts and
  times hardly did.
- The largest periods, limits and orders, limits of 0, no steps, extreme confidences, an empty series,
  −0 on the log scale, `whole` at the ends of 64 bits, and README.md's three examples.

### Gaps for the owner to decide, worst first
1. **With two to three periods of values, a very regular season is lost, and both checks pass.**
   Build these 35 months with period 12:

       100, 102,  99, 101,  98, 103, 100,  97, 101, 104,  99, 300,
       101,  99, 102, 100,  97, 101, 103,  99, 100, 102,  98, 305,
        99, 101, 100, 103,  98, 100, 102, 101,  97, 100, 103

   The next month is a December, so a user expects about 300. The forecast is 112 (18 to 205), from
   ARIMA(0,0,0)(0,0,0)[12], or 107 (64 to 178) on the log scale. `is_steady()` is true, and the errors
   pass as noise with a p-value of 0.99. With one more month, 302, at the front, it's 303 (299 to 307).

   Three rules meet here: no seasonal difference under 3m values, the 1.01 margin, and one Ljung-Box
   lag for each five residuals. The cleaner the season, the likelier the loss. Of 100 such series
   each, it happened to all with a noise deviation of 3, to 73 with 5, and to none with 10. It's much
   the same for 24 months, and for 20 days with period 7. Should the season be kept, or the check fail?
2. **Long periods take minutes at ordinary sizes.** I built 100 + 20 sin(2πt/m) plus AR(1) noise with
   a coefficient of 0.7. A week of minutes (10,080 values, m = 1,440) took 341 s. Three years of hours
   (26,280 values, m = 8,760) hadn't ended after 560 s. With limits of 0 on P and Q the first takes
   0.14 s, but fails the noise check. README.md warns of long periods, but its table stops at 365.
3. **A short series' intervals can be far worse than README.md's 84%.** I got 85% for its case. But for
   a random walk whose steps have a mean of 2 and a deviation of 3, the 95% interval 12 steps ahead
   held 40 of 60 true values from 12 values, and 22 of 60 from 6. And 10, 20, 30, 40 passes both checks
   with a forecast of 25.
4. **On the log scale, a mean with d = 2 grows faster than any steady percentage.** 100, 102, 107, 113,
   122, 135, 153, 175, 205, 246, 301, 374 passes both checks, and is forecast to reach 23,600 in 12
   steps and 4.7e11 in 36, with a low end of 8.1e10. README.md warns only of a parabola.

The other named gaps that I tried did less harm. A perfect cycle with no period, a slow wave and
doubling on the original scale all get poor models, but a check fails each time. Of the 3,800 fits
above, 145 missed the highest peak, by 5.8 in log-likelihood at most.
