# Reviews

## 2027-01-07, at e7413c3
I found no bug. One bad answer comes with no warning, but it follows the owner's own rules, so it's
the first of the gaps below.

### What I tried
All of it went through callers that aren't committed.
- 12,000 builds of 4 to 200 values, on both scales and with periods up to 12. They had ties, spikes,
  steps, waves, growth, and values from 5e-324 to 1e307. None panicked, every forecast was within its
  interval, none on the log scale was negative, and `fit` with the chosen order always agreed.
- 12,000 exact patterns on a level, a line or steady growth. All went on just so.
- 3,800 fits of known MA(1) and ARMA(1,1) processes, against a likelihood that I wrote apart. Those
  that weren't refused agreed to 1e-8.
- 1,000 series rescaled, negated and raised by 1e12. The order never changed, and the forecasts and
  times hardly did.
- The largest periods, limits and orders, limits of 0, no steps, extreme confidences, an empty series,
  −0 on the log scale, `whole` at the ends of 64 bits, and README.md's three examples.

### Gaps for the owner to decide, worst first
1. **With two to three periods of values, a very regular season is lost, and both checks pass.**
   Build these 35 months with period 12:

       100, 102,  99, 101,  98, 103, 100,  97, 101, 104,  99, 300,
       101,  99, 102, 100,  97, 101, 103,  99, 100, 102,  98, 305,
        99, 101, 100, 103,  98, 100, 102, 101,  97, 100, 103

   The next month is a December, so a user expects about 300. The forecast is 112 (18 to 205), from
   ARIMA(0,0,0)(0,0,0)[12], or 107 (64 to 178) on the log scale. `is_steady()` is true, and the errors
   pass as noise with a p-value of 0.99. With one more month, 302, at the front, it's 303 (299 to 307).

   Three rules meet here: no seasonal difference under 3m values, the 1.01 margin, and one Ljung-Box
   lag for each five residuals. The cleaner the season, the likelier the loss. Of 100 such series
   each, it happened to all with a noise deviation of 3, to 73 with 5, and to none with 10. It's much
   the same for 24 months, and for 20 days with period 7. Should the season be kept, or the check fail?
2. **Long periods take minutes at ordinary sizes.** I built 100 + 20 sin(2πt/m) plus AR(1) noise with
   a coefficient of 0.7. A week of minutes (10,080 values, m = 1,440) took 341 s. Three years of hours
   (26,280 values, m = 8,760) hadn't ended after 560 s. With limits of 0 on P and Q the first takes
   0.14 s, but fails the noise check. README.md warns of long periods, but its table stops at 365.
3. **A short series' intervals can be far worse than README.md's 84%.** I got 85% for its case. But for
   a random walk whose steps have a mean of 2 and a deviation of 3, the 95% interval 12 steps ahead
   held 40 of 60 true values from 12 values, and 22 of 60 from 6. And 10, 20, 30, 40 passes both checks
   with a forecast of 25.
4. **On the log scale, a mean with d = 2 grows faster than any steady percentage.** 100, 102, 107, 113,
   122, 135, 153, 175, 205, 246, 301, 374 passes both checks, and is forecast to reach 23,600 in 12
   steps and 4.7e11 in 36, with a low end of 8.1e10. README.md warns only of a parabola.

The other named gaps that I tried did less harm. A perfect cycle with no period, a slow wave and
doubling on the original scale all get poor models, but a check fails each time. Of the 3,800 fits
above, 145 missed the highest peak, by 5.8 in log-likelihood at most.

## 2027-01-07, a second review, at 440098f
I found no bug either, but there are three more gaps. The first matters most, since its bad answer
usually passes both checks.

### What I tried
I looked where the review above didn't, through a caller that isn't committed. Nothing panicked.
- 3,000 seasonal builds and fits, up to (5,2,3)(2,2,2), with roots near the margin, and periods so
  short that the ordinary and seasonal lags overlap. I compared the 2,075 that weren't refused with
  a 60-digit version that I wrote apart. Log-likelihoods agreed to 4e-5, and forecasts to 4e-6 of a
  standard error.
- 1,000 seasonal series of 144 values, changing one thing at a time. Reversing time never changed the
  order or its AICc. Seasonal limits of 0 always gave the very forecasts of period 1. Standard errors
  and intervals matched my own to 2e-12, and the slowest build took 0.4 s.
- Whether refusals are deserved. Of 4,000 fits of an MA(1), 696 were refused, and on a grid only 2 of
  those had their highest peak clearly inside the margin. Of 1,000 fits of known processes from 3,000
  values each, none was refused.
- 7,600 builds of everyday shapes, against values that I held back: meter readings, timestamps,
  interest and loans in cents, sparse counts, closed days, month lengths, decay and logistic growth.
- Limits up to 1,000 on series that draw the search to large orders, named orders with up to 168 lags
  or 30 differences, 100,000 values that are nearly all 0, and eight series of a million.

### Gaps for the owner to decide, worst first
1. **One wild value can lose the season, however long the series, and both checks pass.** Take the
   144 airline counts of the log scale's ticket, with period 12. On the log scale, the next July is
   670 and November is 430. Now put 1 in place of the 199 at index 30, as a user might for a closed
   month, since 0 is refused. The strength falls from 0.927 to −0.002, and the model is
   ARIMA(5,1,0)(0,0,0)[12]. July is 462 (about 140 to 1,500), and November 457. `is_steady()` is
   true, and the errors pass as noise with a p-value of 0.98. Only the wide intervals show it.

   The season was lost, with both checks passing, for 102 of the 144 places where that 1 could go. On
   the original scale, an extra zero (1990 for 199) did the same in 118. It follows from the owner's
   formula for the strength, but README.md says nothing of outliers. Should it, or should the report
   flag a huge residual?
2. **A line plus noise gets a poor model, slowly.** Its differences need a moving-average coefficient
   of −1, which the margin refuses, so the search usually ends at ARIMA(5,1,0). For 1,000 values of
   100 + t plus noise of deviation 3, 95 of 100 series failed the noise check. The interval 100 steps
   ahead was typically 19 wide, where 12 is right. Plain noise can meet the same fate, the one time in
   twenty that the drift test raises a false alarm.

   With t / 1,000 plus noise of deviation 1, 16 of the 22 fits are refused. 100,000 values took 21 to
   24 s, and a million took 141 to 293 s, with up to four builds running on four cores. A random walk
   of a million took 3 s. README.md gives half a minute, and warns only of strong cycles. Its advice on
   the margin is to difference once more, and here the trouble is the difference itself.
3. **On the log scale, a total that starts near 0 gets absurd forecasts a few steps ahead.** This is
   kin to gap 4 above. Build 1, 2, … 120, and step 12 is 0.00003 (3e-69 to 3e59), where a user
   expects 132. Build 1, 2, … 100, 30 steps ahead, and it's refused as `:overflow`, though README.md
   only warns of that far ahead. Both checks fail for these two models. But of 200 running totals of
   36 values, from 1 in random steps of 1 to 100, 103 passed both, and 5 of those were out more than
   fivefold at step 12.

The local search, which README.md names as a gap, seldom did harm. Lower limits found a better AICc
for 38 of the 1,000 seasonal series, but only once by more than 3. That was by 19.7, where the default
limits missed a seasonal term.
