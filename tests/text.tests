import arima { Order, Outcome, Problem }

expect "{Order { p: 3, d: 1, q: 2 }}" == "ARIMA(3,1,2)"

expect "{Outcome.scored(514.552)}" == "AICc 514.55"
expect "{Outcome.unstable}" == "unstable"
expect "{Outcome.not_converged}" == "didn't converge"

expect "{Problem.not_finite(7)}" == "the value at index 7 isn't a finite number"
expect "{Problem.too_short(8)}" == "the series needs at least 8 values"
