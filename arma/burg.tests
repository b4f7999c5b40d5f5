import ../samples { all_near, arma, spread }
import ./process { Partials }

test "it recovers the partial autocorrelations that made a series" {
  partials: List<F64> = each([0.5, -0.3, 0.0], [0.99, -0.95, 0.7])
  series = arma(seed: 1, size: 3000, ar: Partials { ar: partials, ma: [] }.process().ar, ma: [])
  expect all_near(partial_autocorrelations(series, 3), partials, 0.04)
}

test "it does the same in whole seasons" {
  ar = spread(Partials { ar: [0.5, -0.3], ma: [] }.process().ar, period: 7)
  series = arma(seed: 1, size: 3000, ar, ma: [])
  expect all_near(partial_autocorrelations(series, 3, period: 7), [0.5, -0.3, 0.0], 0.04)
}

test "a perfect cycle stays off the unit circle" {
  partials = partial_autocorrelations(List.filled_by(20, at => F64(-1).powi(at)), each(1, 19))
  expect partials.all(partial => partial.atanh().is_finite())
}

expect partial_autocorrelations([0.0; 4], 2) == [0.0, 0.0]
