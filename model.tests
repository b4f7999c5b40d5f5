import ./samples { hormone }

test "a root near the unit circle on either side makes a model unstable" {
  model = fit(Differenced(hormone), 1, 1)
  expect model.is_stable()
  expect not Model { ..model, ar: [0.995] }.is_stable()
  expect not Model { ..model, ma: [0.995] }.is_stable()
}
