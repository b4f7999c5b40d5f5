import ./samples { hormone }
import ./series { Series }

test "a root near the unit circle on either side makes a model unstable" {
  model = fit(Differenced(Series(hormone, 1, :original)), Order { p: 1, d: 0, q: 1 })
  expect model.is_stable()
  expect not Model { ..model, ar: [0.995] }.is_stable()
  expect not Model { ..model, ma: [0.995] }.is_stable()
  expect not Model { ..model, seasonal_ar: [0.995] }.is_stable()
  expect not Model { ..model, seasonal_ma: [0.995] }.is_stable()
}
