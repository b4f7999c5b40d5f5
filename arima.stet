// Identifies and fits ARIMA models.

pub module
