// The shape of a model.
import ./period { Period }
import ./series { fewest_values }

// A model's numbers of autoregressive terms (p), differences (d) and moving-average terms (q), and
// the same for whole seasons (P, D and Q), which need a period of 2 or more.
pub data Order {
  p: Size,
  d: Size,
  q: Size,
  seasonal_p: Size = 0,
  seasonal_d: Size = 0,
  seasonal_q: Size = 0,
  period: Period = 1,
} where period > 1 or seasonal_p + seasonal_d + seasonal_q == 0

pub Order is Shown {
  fn text(self) -> Text {
    if @period == 1 { return "ARIMA({@p},{@d},{@q})" }
    "ARIMA({@p},{@d},{@q})({@seasonal_p},{@seasonal_d},{@seasonal_q})[{@period}]"
  }
}

// How many coefficients a model has, apart from its mean.
pub fn Order.coefficient_count(self) -> Int { @p + @q + @seasonal_p + @seasonal_q }

// How many values a series needs, or the largest Int if it's more than that.
pub fn Order.values_needed(self) -> Int {
  claim result
    == min(@p + @d + @q + @period * (@seasonal_p + @seasonal_d + @seasonal_q) + 4, Int.max_value())

  lost = @period.saturating_mul(@seasonal_d).saturating_add(@d)
  lost.saturating_add(@changes_needed())
}

// The same, for a series that has been differenced already.
pub fn Order.changes_needed(self) -> Int {
  claim result == min(@p + @q + @period * (@seasonal_p + @seasonal_q) + 4, Int.max_value())
  claim result >= @p + @q + @seasonal_p + @seasonal_q + 4

  @period.saturating_mul(@seasonal_p + @seasonal_q).saturating_add(@p + @q + fewest_values)
}
