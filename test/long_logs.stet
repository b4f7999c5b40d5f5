// Builds a model of a long series that moves by percentages, which has to lead back to the process
// that made it.
import arima
import random

fn main() -> u8 {
  var rng = random.new(1), series = List<F64>(), level = 100.0, change = 0.0
  for _ in 0..50_000 {
    change = 0.7 * change + 0.001 * rng.normal()
    level *= (change - 0.001).exp()
    series.push(level)
  }

  report = arima.build(series, steps: 10_000, scale: :log)
  model = report.model
  Console.print("{model.order}, ar {model.ar}, in {report.history.size} fits")

  last = report.forecasts[9999]
  is_right = model.order == arima.Order { p: 1, d: 1, q: 0 }
    and model.ar[0].is_near(0.7, 0.02)
    and model.noise_deviation.is_near(0.001, 2e-5)
    and report.checks.looks_like_noise
    and report.forecasts.all(each => 0.0 < each.low < each.value < each.high)
    and last.low < level * F64(-10).exp() < last.high

  if is_right { 0 } else { 1 }
}
