fn rosenbrock(at: [F64]) -> F64 {
  100.0 * (at[1] - at[0] * at[0]).powi(2) + (1.0 - at[0]).powi(2)
}

test "it follows a curved valley to its end" {
  found = minimize([-1.2, 1.0], at => rosenbrock(at)) else panic("it didn't converge")
  expect found.position.all(coordinate => coordinate.is_near(1.0, 1e-4))
}

test "it steps back from where the cost is undefined" {
  found = minimize([0.3], at => 10.0 * at[0] - at[0].ln()) else panic("it didn't converge")
  expect found.position[0].is_near(0.1, 1e-5)
}

test "it gets off a gentle hilltop" {
  found = minimize([0.1], at => 0.001 * at[0].cos()) else panic("it didn't converge")
  expect found.position[0].is_near(math.pi, 1e-2)
}

test "it doesn't stay on a hilltop or a saddle that it starts on" {
  hill = minimize([0.0], at => at[0].cos()) else panic("it didn't converge")
  expect hill.cost.is_near(-1.0, 1e-9)

  saddle =
    minimize([0.0, 0.0], at => (at[0] - 1.0).powi(2) + at[1].cos()) else panic("it didn't converge")
  expect saddle.cost.is_near(-1.0, 1e-9)
}

// Steps are at most 0.5 long here, and seeing that the slope is flat takes an iteration of its own.
test "it gives up after 500 iterations" {
  expect minimize([0.0], at => (at[0] - 249.4).powi(2)) is not none
  expect minimize([0.0], at => (at[0] - 249.9).powi(2)) is none
}

test "it says when there's no minimum" {
  expect minimize([0.0], at => at[0]) is none
  expect minimize([0.0], _ => F64.nan()) is none
}

expect minimize([], _ => 7.0) == Point { position: [], cost: 7.0 }

// Returns a number from 0 to 1 that changes wildly with the position, as a rounding error does.
fn jitter(position: [F64]) -> F64 {
  var hash = u64(0)
  for coordinate in position {
    hash = (hash ^ (hash >> 32) ^ coordinate.bits()) *% 0x9e3779b97f4a7c15
  }

  F64(hash >> 11) / F64(1 << 53)
}

fn bowl(at: [F64]) -> F64 { (at[0] - 1.0).powi(2) + 3.0 * (at[1] + at[0]).powi(2) }

test "however few digits the cost has, it only answers with a point near the bottom" {
  error = each(1e-12, 1e-9, 1e-7, 1e-6, 1e-5, 1e-4, 1e-2, 1.0)
  for start in 0..20 {
    found = minimize([F64(start) / 7.0, 2.0], at => bowl(at) + error * jitter(at)) else {
      expect error > 1e-5
      continue
    }

    expect bowl(found.position) <= 10.0 * error
  }
}
