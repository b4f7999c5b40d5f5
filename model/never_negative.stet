// Why nobody who asks for the log scale gets a negative forecast or end of an interval.
//
// On the log scale, each is a power of e, as `Forecast.exponentiated` claims. The rest of the
// argument is for the exact level or rising line that stays on the original scale.
//
// 1. scale_choice.stet keeps a series there only if it `can_only_rise`. Its values are above 0 and
//    are differenced once at most, so what's kept to undo that difference is some of those values.
// 2. Its changes are constant, so `Differenced.standardized` leaves no deviations, and `estimate`
//    puts any mean at their center, which isn't negative.
// 3. `filter` is then given only zeros, so its errors and predictions are zeros. The prover can't
//    tell that the coefficients are finite, so these claims say `is_silent`, which lets NaN in.
// 4. `fit` refuses a NaN, so its model `is_exact`, and `is_never_negative`. `search` returns that
//    first fit as it is.
// 5. In a forecast, `next_value` carries the zeros on, so every change is just the mean. `undo` and
//    `undo_seasons` only add those to the kept values, so no forecast is negative.
// 6. With no noise, every standard error is 0, so both ends of an interval are the forecast itself.
part of model

// The changes are constant and not negative, and neither is anything that they'll be added to.
pub spec fn can_only_rise(series: Differenced) -> Bool {
  series.is_constant()
    and series.standardized().center >= 0.0
    and has_no_negatives(series.ends)
    and every season in series.last_seasons { has_no_negatives(season) }
}

// The model has the best possible score, no noise, and nothing to predict but its mean.
pub spec fn is_exact(model: Model) -> Bool { model.aicc == -F64.infinity() and has_no_noise(model) }

pub spec fn is_never_negative(model: Model) -> Bool { model.scale is :log or is_rising_line(model) }

// Its forecasts only add a mean of 0 or more to values of 0 or more.
spec fn is_rising_line(model: Model) -> Bool {
  model.scale is :original
    and has_no_noise(model)
    and (model.mean else 0.0) >= 0.0
    and has_no_negatives(model.ends)
    and every season in model.last_seasons { has_no_negatives(season) }
}

spec fn has_no_noise(model: Model) -> Bool {
  model.noise_deviation == 0.0 and is_silent(model.ahead)
}

spec fn are_ordered_from_zero(forecasts: [Forecast]) -> Bool {
  every forecast in forecasts { 0.0 <= forecast.low <= forecast.value <= forecast.high }
}

// The prover can't see into `hypot`, but it can work it out for given numbers.
proof fn hypot_of_zeros(a: F64, b: F64) {
  claim if a == 0.0 and b == 0.0 { a.hypot(b) == 0.0 }
  claim if a == 0.0 and b.is_nan() { not a.hypot(b).is_finite() }

  prove F64(0).hypot(0.0) == 0.0 and F64(0).hypot(-0.0) == 0.0
}
