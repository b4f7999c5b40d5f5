// Helpers that several files in this folder use.
import arima { Forecast, Order }

pub const mean_only = Order { p: 0, d: 0, q: 0 }

pub fn figures(forecast: Forecast) -> List<F64> { [forecast.value, forecast.low, forecast.high] }
