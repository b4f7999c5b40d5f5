// Builds a model of ten weeks of hours, which has to lead back to the process that made it.
import arima
import math
import random

const week = 168

fn main() -> u8 {
  var rng = random.new(1), shocks = List.filled_by(week, _ => rng.normal()), change = 0.0
  var series = List.filled_by(week, at => 20.0 * (math.tau * F64(at) / 24.0).sin() + rng.normal())
  for at in 0..9 * week {
    shocks.push(rng.normal())
    change = 0.7 * change + shocks[at + week] - 0.5 * shocks[at]
    series.push(series[at] + change + 3.0)
  }

  report = arima.build(series, steps: 2 * week, period: week)
  model = report.model
  Console.print("{model.order}, ar {model.ar}, seasonal ma {model.seasonal_ma}")

  is_right = "{model.order}" == "ARIMA(1,0,0)(0,1,1)[168]"
    and model.ar[0].is_near(0.7, 0.06)
    and model.seasonal_ma[0].is_near(-0.5, 0.06)
    and model.mean is some(mean)
    and mean.is_near(3.0, 0.2)
    and report.checks.looks_like_noise
    and (report.forecasts[2 * week - 1].value - report.forecasts[week - 1].value).is_near(3.0, 0.2)

  if is_right { 0 } else { 1 }
}
