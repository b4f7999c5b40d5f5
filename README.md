# arima
A Stet package that identifies and fits ARIMA models. SPEC.md describes it, and NOTES.md has its rules.
