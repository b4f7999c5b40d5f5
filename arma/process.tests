import math
import random
import ../samples { all_near, product, spread }

test "a process is stable exactly when the roots that it was built from are beyond 1.01" {
  var rng = random.new(1), stable = 0
  for _ in 0..2000 {
    var polynomial: List<F64> = [1.0], is_distant = true
    for _ in 0..rng.between(1, 3) {
      radius = [0.5, 0.999, 1.0, 1.009, 1.011, 1.05, 1.5, 2.0, 9.0][rng.below(9)]
      is_distant = is_distant and radius > 1.01

      // Each factor has one real root, or a pair of complex ones.
      factor: List<F64> = if rng.chance(0.5) {
        [1.0, (if rng.chance(0.5) { 1.0 } else { -1.0 }) / radius]
      } else {
        [1.0, -2.0 * (math.pi * rng.float()).cos() / radius, 1.0 / (radius * radius)]
      }

      polynomial = product(polynomial, factor)
    }

    expect Process { ar: negated(polynomial[1..]), ma: [0.5] }.is_stable() == is_distant
    expect Process { ar: [0.5], ma: polynomial[1..] }.is_stable() == is_distant
    stable += Int(is_distant)
  }

  expect stable > 500
}

test "a coefficient that isn't a number is unstable" {
  bad = each(F64.nan(), F64.infinity())
  expect not Process { ar: [bad, 0.1], ma: [] }.is_stable()
  expect not Process { ar: [], ma: [0.1, bad] }.is_stable()
}

expect Process { ar: [], ma: [] }.is_stable()
expect Expanded { ar: [0.5], ma: [0.25] }.shock_weights(4) == [1.0, 0.75, 0.375, 0.1875]
expect Partials { ar: [0.5, 0.5], ma: [0.5] }.process() == Process { ar: [0.25, 0.5], ma: [-0.5] }

test "an autocovariance is the sum of the products of shock weights" {
  partials = Partials { ar: [0.7, -0.4, 0.2][..each(0..=3)], ma: [-0.6, 0.3, 0.9][..each(0..=3)] }
  process = partials.process().expanded()
  weights = process.shock_weights(300)
  for lag, covariance in partials.autocovariances(process, each(0, 1, 6)) {
    expect covariance.is_near(math.dot(weights[lag..], weights[..300 - lag]), 1e-10)
  }
}

test "a seasonal polynomial has its own margin, in whole seasons" {
  process = Process { ar: [0.95], ma: [0.95], period: each(2, 12, 168) }
  expect Process { ..process, seasonal_ar: [0.95], seasonal_ma: [-0.99] }.is_stable()
  expect not Process { ..process, seasonal_ar: [0.991] }.is_stable()
  expect not Process { ..process, seasonal_ma: [-0.991] }.is_stable()

  // Only their signs tell these apart.
  expect Process { ..process, seasonal_ar: [1.2, -0.5], seasonal_ma: [1.2, 0.5] }.is_stable()
  expect not Process { ..process, seasonal_ar: [1.2, 0.5] }.is_stable()
  expect not Process { ..process, seasonal_ma: [1.2, -0.5] }.is_stable()
}

// With period 2, the ordinary lags run into the seasonal ones.
fn each_seasonal_example() -> Partials {
  (p, q) = each((0, 0), (1, 0), (0, 1), (3, 3))
  Partials {
    ar: [0.7, -0.4, 0.2][..p],
    ma: [-0.6, 0.3, 0.9][..q],
    seasonal_ar: [0.5, -0.3][..each(0..=2)],
    seasonal_ma: [0.4, 1.0][..each(0..=2)],
    period: each(2, 7),
  }
}

test "a seasonal process is the product of its polynomials" {
  process = each_seasonal_example().process()
  Process { ar, ma, seasonal_ar, seasonal_ma, period } = process
  left = product([1.0] + negated(ar), [1.0] + negated(spread(seasonal_ar, period)))
  right = product([1.0] + ma, [1.0] + spread(seasonal_ma, period))
  expect all_near(process.expanded().ar, negated(left[1..]), 1e-15)
  expect all_near(process.expanded().ma, right[1..], 1e-15)
}

test "a seasonal autocovariance is the sum of the products of shock weights too" {
  partials = each_seasonal_example()
  process = partials.process().expanded()
  weights = process.shock_weights(600)
  for lag, covariance in partials.autocovariances(process, 20) {
    expect covariance.is_near(math.dot(weights[lag..], weights[..600 - lag]), 1e-10)
  }
}
