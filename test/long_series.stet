// Builds a model of a long series, which has to lead back to the process that made it.
import arima
import random

fn main() -> u8 {
  var rng = random.new(1), series = List<F64>(), level = 0.0, change = 0.0, last_shock = 0.0
  for _ in 0..50_000 {
    shock = rng.normal()
    change = 0.7 * change + shock + 0.4 * last_shock
    last_shock = shock
    level += change + 0.5
    series.push(level)
  }

  report = arima.build(series, steps: 10_000)
  model = report.model
  Console.print("{model.order}, ar {model.ar}, ma {model.ma}, in {report.history.size} fits")

  is_right = model.order == arima.Order { p: 1, d: 1, q: 1 }
    and model.ar[0].is_near(0.7, 0.02)
    and model.ma[0].is_near(0.4, 0.02)
    and report.checks.looks_like_noise
    and report.forecasts[9999].value.is_near(level + 5000.0, 600.0)

  if is_right { 0 } else { 1 }
}
