// Forecasts from a fitted model, with their intervals.
part of model

// The chance that an interval should have of holding the true value, such as 0.95.
pub type Confidence = F64 where 0.0 < it < 1.0

// A future value of the original series, and the interval from `low` to `high` around it.
pub data Forecast { value: F64, standard_error: F64, low: F64, high: F64 }

pub fn Forecast.is_finite(self) -> Bool {
  @value.is_finite() and @standard_error.is_finite() and @low.is_finite() and @high.is_finite()
}

fn with_interval(value: F64, standard_error: F64, half_width: F64) -> Forecast {
  claim if has_only_numbers(result) and standard_error == 0.0 and not (value < 0.0) {
    0.0 <= result.low <= result.value <= result.high
  }

  margin = half_width * standard_error
  Forecast { value, standard_error, low: value - margin, high: value + margin }
}

// The prover can't see into `exp`, so this is checked as the program runs.
type PowerOfE = F64 where not (it < 0.0)

// Turns the forecast of a logarithm into that of the value itself, which is then a median.
fn Forecast.exponentiated(self) -> Forecast {
  claim if has_only_numbers(result) { 0.0 <= result.low <= result.value <= result.high }

  value: PowerOfE = @value.exp()
  low: PowerOfE = @low.exp()

  // `exp` is only right to within its last digit, so it could put two close numbers out of order.
  Forecast {
    value,
    standard_error: value * @standard_error,
    low: min(low, value),
    high: max(@high.exp(), value),
  }
}

// Forecasts the values that follow the series, in its own units on either scale. The intervals take
// the model to be right, and its noise to be normal.
pub fn Model.forecast(self, steps: Size, confidence: Confidence = 0.95) -> List<Forecast>
    fails Problem {
  claim if succeeds {
    result.size == steps and result.all(forecast => has_only_numbers(forecast))
  }

  claim if succeeds and is_never_negative(self) {
    every forecast in result { 0.0 <= forecast.low <= forecast.value <= forecast.high }
  }

  process = @process().expanded()
  var centered = copy @ahead.first_items(steps)
  for _ in centered.size..steps {
    invariant if is_silent(@ahead) { is_silent(centered) }

    centered.push(next_value(process.ar, centered))
  }

  changes = centered.map(value => value + (@mean else 0.0))
  values = undo_seasons(@last_seasons, undo(@ends, changes))
  prove if is_never_negative(self) and @scale is :original { has_no_negatives(values) }

  // A shock's effect adds up through the differencing just as the values do, but from nothing.
  effects = undo_seasons(
    @last_seasons.map(season => List.filled(season.size, 0.0)),
    undo(List.filled(@order.d, 0.0), process.shock_weights(steps)),
  )

  half_width = normal_half_width(confidence)
  var forecasts = List<Forecast>(), standard_error = 0.0
  for step, value in values {
    invariant if is_never_negative(self) {
      every earlier in forecasts { 0.0 <= earlier.low <= earlier.value <= earlier.high }
    }

    proof hypot_of_zeros(standard_error, @noise_deviation * effects[step])
    standard_error = standard_error.hypot(@noise_deviation * effects[step])
    var forecast = with_interval(value, standard_error, half_width)
    if @scale is :log { forecast = forecast.exponentiated() }
    if not forecast.is_finite() { fail :overflow }
    prove if is_never_negative(self) and @scale is :original {
      standard_error == 0.0 and not (value < 0.0)
    }

    forecasts.push(forecast)
  }

  forecasts
}

// The claims use this and not `Forecast.is_finite`, so that a slip there can't change them.
pub spec fn has_only_numbers(forecast: Forecast) -> Bool {
  forecast.value.is_finite()
    and forecast.standard_error.is_finite()
    and forecast.low.is_finite()
    and forecast.high.is_finite()
}
