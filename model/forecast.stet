// Forecasts from a fitted model, with their intervals.
part of model

// The chance that an interval should have of holding the true value, such as 0.95.
pub type Confidence = F64 where 0.0 < it < 1.0

// A future value of the original series, and the interval from `low` to `high` around it.
pub data Forecast { value: F64, standard_error: F64, low: F64, high: F64 }

pub fn Forecast.is_finite(self) -> Bool {
  @value.is_finite() and @standard_error.is_finite() and @low.is_finite() and @high.is_finite()
}

// The value and its standard error are on this scale, and the result is in the series' own units.
fn with_interval(value: F64, standard_error: F64, half_width: F64, scale: Scale) -> Forecast
    fails Problem {
  claim if succeeds { has_only_numbers(result) }
  claim if succeeds and scale is :original { standard_error.is_finite() }
  claim if succeeds and (scale is :log or (standard_error == 0.0 and not (value < 0.0))) {
    0.0 <= result.low <= result.value <= result.high
  }

  margin = half_width * standard_error
  var forecast = Forecast { value, standard_error, low: value - margin, high: value + margin }
  if scale is :log { forecast = forecast.exponentiated() }
  if not forecast.is_finite() { fail :overflow }
  forecast
}

// The prover can't see into `exp`, so this is checked as the program runs.
type PowerOfE = F64 where not (it < 0.0)

// Turns the forecast of a logarithm into that of the value itself, which is then a median.
fn Forecast.exponentiated(self) -> Forecast {
  claim if has_only_numbers(result) { 0.0 <= result.low <= result.value <= result.high }

  value: PowerOfE = @value.exp()
  low: PowerOfE = @low.exp()

  // `exp` is only right to within its last digit, so it could put two close numbers out of order.
  Forecast {
    value,
    standard_error: value * @standard_error,
    low: min(low, value),
    high: max(@high.exp(), value),
  }
}

// Forecasts the values that follow the series, in its own units on either scale. The intervals take
// the model to be right, and its noise to be normal.
pub fn Model.forecast(self, steps: Size, confidence: Confidence = 0.95) -> List<Forecast>
    fails Problem {
  claim if succeeds {
    result.size == steps and result.all(forecast => has_only_numbers(forecast))
  }

  claim if succeeds and is_never_negative(self) { are_ordered_from_zero(result) }

  process = @process().expanded()
  values = @expected_values(process, steps)
  effects = @shock_effects(process, steps)
  half_width = normal_half_width(confidence)

  var forecasts = List<Forecast>(), standard_error = 0.0
  for step, value in values {
    invariant if is_rising_line(self) { standard_error == 0.0 }
    invariant if is_never_negative(self) { are_ordered_from_zero(forecasts) }

    standard_error = widened(standard_error, @noise_deviation * effects[step])
    forecasts.push(with_interval(value, standard_error, half_width, @scale))
  }

  forecasts
}

// Returns the next values, on the model's scale, if no more noise comes.
fn Model.expected_values(self, process: Expanded, steps: Size) -> List<F64> {
  claim result.size == steps
  claim if is_rising_line(self) { has_no_negatives(result) }

  var centered = copy @ahead.first_items(steps)
  for _ in centered.size..steps {
    invariant if is_silent(@ahead) { is_silent(centered) }

    centered.push(next_value(process.ar, centered))
  }

  changes = centered.map(value => value + (@mean else 0.0))
  undo_seasons(@last_seasons, undo(@ends, changes))
}

// Returns what a shock of 1 adds to its own value, and to each later one. That adds up through the
// differencing just as the values do, but from nothing.
fn Model.shock_effects(self, process: Expanded, steps: Size) -> List<F64> {
  undo_seasons(
    @last_seasons.map(season => List.filled(season.size, 0.0)),
    undo(List.filled(@order.d, 0.0), process.shock_weights(steps)),
  )
}

// Adds an independent error to a standard error.
fn widened(standard_error: F64, added: F64) -> F64 {
  claim if standard_error == 0.0 and (added == 0.0 or added.is_nan()) {
    result == 0.0 or not result.is_finite()
  } by {
    hypot_of_zeros(standard_error, added)
  }

  standard_error.hypot(added)
}

// The claims use this and not `Forecast.is_finite`, so that a slip there can't change them.
pub spec fn has_only_numbers(forecast: Forecast) -> Bool {
  forecast.value.is_finite()
    and forecast.standard_error.is_finite()
    and forecast.low.is_finite()
    and forecast.high.is_finite()
}
