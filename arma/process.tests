import math
import random
import ../samples { product }

test "a process is stable exactly when the roots that it was built from are beyond 1.01" {
  var rng = random.new(1), stable = 0
  for _ in 0..2000 {
    var polynomial: List<F64> = [1.0], is_distant = true
    for _ in 0..rng.between(1, 3) {
      radius = [0.5, 0.999, 1.0, 1.009, 1.011, 1.05, 1.5, 2.0, 9.0][rng.below(9)]
      is_distant = is_distant and radius > 1.01

      // Each factor has one real root, or a pair of complex ones.
      factor: List<F64> = if rng.chance(0.5) {
        [1.0, (if rng.chance(0.5) { 1.0 } else { -1.0 }) / radius]
      } else {
        [1.0, -2.0 * (math.pi * rng.float()).cos() / radius, 1.0 / (radius * radius)]
      }

      polynomial = product(polynomial, factor)
    }

    expect Process { ar: negated(polynomial[1..]), ma: [0.5] }.is_stable() == is_distant
    expect Process { ar: [0.5], ma: polynomial[1..] }.is_stable() == is_distant
    stable += Int(is_distant)
  }

  expect stable > 500
}

test "a coefficient that isn't a number is unstable" {
  bad = each(F64.nan(), F64.infinity())
  expect not Process { ar: [bad, 0.1], ma: [] }.is_stable()
  expect not Process { ar: [], ma: [0.1, bad] }.is_stable()
}

expect Process { ar: [], ma: [] }.is_stable()
expect Process { ar: [0.5], ma: [0.25] }.shock_weights(4) == [1.0, 0.75, 0.375, 0.1875]
expect Partials { ar: [0.5, 0.5], ma: [0.5] }.process() == Process { ar: [0.25, 0.5], ma: [-0.5] }

test "an autocovariance is the sum of the products of shock weights" {
  partials = Partials { ar: [0.7, -0.4, 0.2][..each(0..=3)], ma: [-0.6, 0.3, 0.9][..each(0..=3)] }
  weights = partials.process().shock_weights(300)
  for lag, covariance in partials.autocovariances(each(0, 1, 6)) {
    expect covariance.is_near(math.dot(weights[lag..], weights[..300 - lag]), 1e-10)
  }
}
