import ../samples

// The plain version: the Cholesky factor of the whole covariance matrix.
fn cholesky(partials: Partials, size: Size) -> List<List<F64>> {
  covariances = partials.autocovariances(partials.process().expanded(), size)
  var rows = List<List<F64>>()
  for i in 0..size {
    var row = List<F64>()
    for j in 0..i {
      row.push((covariances[i - j] - math.dot(row, rows[j][..j])) / rows[j][j])
    }

    row.push((covariances[0] - math.dot(row, row)).sqrt())
    rows.push(row)
  }

  rows
}

fn plain_residuals(factor: [List<F64>], values: [F64]) -> List<F64> {
  var residuals = List<F64>()
  for i, value in values {
    residuals.push((value - math.dot(factor[i][..i], residuals)) / factor[i][i])
  }

  residuals
}

fn plain_log_likelihood(factor: [List<F64>], values: [F64]) -> F64 {
  residuals = plain_residuals(factor, values)
  deviation = (math.dot(residuals, residuals) / F64(values.size)).sqrt()
  var total = 0.0
  for i, residual in residuals {
    total -= 0.5 * (residual / deviation).powi(2)
      + (math.tau.sqrt() * deviation * factor[i][i]).ln()
  }

  total
}

// The last of the moving averages has a root on the unit circle, so its filter never settles.
fn example(p: Size, q: Size) -> Partials {
  (seasonal_p, seasonal_q) = each((0, 0), (1, 0), (0, 1), (2, 2))
  Partials {
    ar: [0.95, -0.4, 0.2][..p],
    ma: [-0.3, 0.2, 0.5, 1.0][..q],
    seasonal_ar: [0.6, -0.3][..seasonal_p],
    seasonal_ma: [0.5, 0.2][..seasonal_q],
    period: 5,
  }
}

test "the likelihood is the multivariate normal's, at any mean" {
  partials = example(each(0..=3), each(0..=4))
  values = samples.noise(seed: 1, size: each(2, 60))
  factor = cholesky(partials, values.size)
  likelihood = Likelihood(partials, values)
  for mean in [0.0, -2.5, likelihood.best_mean()] {
    expected = plain_log_likelihood(factor, values.map(value => value - mean))
    expect likelihood.log_at(mean).is_near(expected, 1e-8)
  }

  best = likelihood.best_mean()
  expect likelihood.log_at(best)
    > max(likelihood.log_at(best - 0.01), likelihood.log_at(best + 0.01))
}

test "the residuals and predictions are the multivariate normal's" {
  partials = example(each(0..=3), each(0..=4))
  values = samples.noise(seed: 2, size: 60)
  factor = cholesky(partials, 74)
  expected = plain_residuals(factor, values)
  filtered = filter(partials, values)
  for at, residual in expected { expect filtered.residuals[at].is_near(residual, 1e-9) }
  for at, prediction in filtered.ahead {
    expect prediction.is_near(math.dot(factor[60 + at][..60], expected), 1e-9)
  }
}
