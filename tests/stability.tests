import arima { Model, Order }
import math
import ../samples { arma }

// Counts the roots of 1 + c[0] z + c[1] z² + … within `radius` of the origin. That's how often its
// value goes around 0 as z goes around the circle, which has nothing in common with the package's
// test.
fn roots_within(radius: F64, coefficients: [F64]) -> Int {
  points = 2000
  var turned = 0.0, last_angle = 0.0
  for point in 0..=points {
    var real = 1.0, imaginary = 0.0
    for at, coefficient in coefficients {
      phase = math.tau * F64(point * (at + 1)) / F64(points)
      real += coefficient * radius.powi(at + 1) * phase.cos()
      imaginary += coefficient * radius.powi(at + 1) * phase.sin()
    }

    angle = imaginary.atan2(real)
    if point > 0 {
      turned += (angle - last_angle).sin().atan2((angle - last_angle).cos())
    }

    last_angle = angle
  }

  (turned / math.tau).round().to_int() else panic("a coefficient isn't finite")
}

expect roots_within(1.01, [-0.98]) == 0 and roots_within(1.01, [0.995]) == 1
expect roots_within(1.01, [0.5, 0.97]) == 0 and roots_within(1.01, [0.5, 0.99]) == 2

fn near_roots(model: Model, radius: F64) -> Int {
  roots_within(radius, model.ar.map(term => -term)) + roots_within(radius, model.ma)
}

// Estimates of a moving average pile up on the unit circle, so its true roots are further out.
test "no model has a root within 1.01, even for a process whose roots are about that near" {
  (p, q) = each((1, 0), (2, 0), (0, 1), (0, 2))
  ar: List<F64> = [[], [0.995], [1.0, -0.99]][p]
  ma: List<F64> = [[], [-0.98], [1.0, 0.96]][q]

  var refused = 0, close_calls = 0
  for seed in 0..40 {
    model = arima.fit(arma(seed, 250, ar, ma), Order { p, d: 0, q }) catch :unstable {
      refused += 1
      continue
    }

    expect near_roots(model, 1.01) == 0
    close_calls += Int(near_roots(model, 1.03) > 0)
  }

  // The fits fall on both sides of the margin.
  expect refused > 0 and close_calls > 0
}
