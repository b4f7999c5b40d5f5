// Models the number of users on a server, and prints everything that the report has.
import arima { Limits }

// Users connected each minute, from Durbin and Koopman (2001).
const users: List<F64> = [
  88, 84, 85, 85, 84, 85, 83, 85, 88, 89, 91, 99, 104, 112, 126, 138, 146, 151, 150, 148, 147, 149,
  143, 132, 131, 139, 147, 150, 148, 145, 140, 134, 131, 131, 129, 126, 126, 132, 137, 140, 142,
  150, 159, 167, 170, 171, 172, 172, 174, 175, 172, 172, 174, 174, 169, 165, 156, 142, 131, 121,
  112, 104, 102, 99, 99, 95, 88, 84, 84, 87, 89, 88, 85, 86, 89, 91, 91, 94, 101, 110, 121, 135,
  145, 149, 156, 165, 171, 175, 177, 182, 193, 204, 208, 210, 215, 222, 228, 226, 222, 220,
]

fn main() {
  report = arima.build(users, steps: 3, limits: Limits { max_p: 2, max_q: 2 })

  for d, outcome in report.drift_tests {
    verdict = if outcome.is_steady { "steady" } else { "drifts" }
    Console.print("d = {d}: {verdict} (KPSS {outcome.statistic.to_fixed(3)})")
  }

  for attempt in report.history { Console.print("tried {attempt.order}: {attempt.outcome}") }

  model = report.model
  Console.print("chose {model.order}, with ar {rounded(model.ar)} and ma {rounded(model.ma)}")

  verdict = if report.checks.looks_like_noise { "look like noise" } else { "still have a pattern" }
  Console.print("its errors {verdict} (Ljung-Box p = {report.checks.p_value.to_fixed(2)})")
  if report.checks.wild_index is some(at) { Console.print("its error at index {at} is wild") }

  for at, forecast in report.forecasts {
    range = "{forecast.low.to_fixed(1)} to {forecast.high.to_fixed(1)}"
    Console.print("minute {users.size + at + 1}: {forecast.value.to_fixed(1)} users ({range})")
  }
}

fn rounded(coefficients: [F64]) -> List<F64> { coefficients.map(each => each.round_to(3)) }
