import arima { Order, Outcome, Problem }

expect "{Order { p: 3, d: 1, q: 2 }}" == "ARIMA(3,1,2)"
expect "{Order { p: 0, d: 1, q: 0, period: 4 }}" == "ARIMA(0,1,0)(0,0,0)[4]"

expect "{Order { p: 1, d: 2, q: 3, seasonal_p: 4, seasonal_d: 5, seasonal_q: 6, period: 12 }}"
  == "ARIMA(1,2,3)(4,5,6)[12]"

expect "{Outcome.scored(514.552)}" == "AICc 514.55"
expect "{Outcome.unstable}" == "unstable"
expect "{Outcome.not_converged}" == "didn't converge"

expect "{Problem.not_finite(7)}" == "the value at index 7 isn't a finite number"
expect "{Problem.too_short(8)}" == "the series needs at least 8 values"
expect "{Problem.not_positive(2)}" == "the value at index 2 isn't above 0, so it has no logarithm"
