import random
import ../helpers { are_near }
import ../numeric/matrix { Matrix }

data Row { inputs: List<F64>, output: F64 }

// Least squares all at once, by the normal equations, starting from a guess of 0.
fn batch_fit(rows: [Row], variance: F64, forgetting: F64) -> List<F64> {
  size = rows[0].inputs.size
  prior = forgetting.powi(rows.size) / variance
  normal = Matrix.new(size, (i, j) => {
    faded_sum(rows, forgetting, row => row.inputs[i] * row.inputs[j])
      + if i == j { prior } else { 0.0 }
  })

  inverse = normal.inverse() else panic("the prior makes it invertible")
  inverse.times(
    List.filled_by(size, i => faded_sum(rows, forgetting, row => row.inputs[i] * row.output))
  )
}

fn faded_sum(rows: [Row], forgetting: F64, term: fn(Row) -> F64) -> F64 {
  var sum = 0.0
  for row in rows { sum = sum * forgetting + term(row) }
  sum
}

test "one sample at a time gives the same fit as all at once" (seed: Int) {
  (size, forgetting) = (each(1, 2, 5), each(1.0, 0.9))
  var rng = random.new(seed), rows = List<Row>()
  var fit = Fit(List.filled(size, 0.0), List.filled(size, 100.0), forgetting)

  // The batch has no ceiling, which is tested below.
  for edit column in fit.columns { column.ceiling = F64.infinity() }
  for _ in 0..20 {
    row = Row { inputs: List.filled_by(size, _ => rng.normal()), output: rng.normal() }
    fit = fit.refined(row.inputs, row.output) else panic("these are small numbers")
    rows.push(row)
    expect are_near(fit.weights, batch_fit(rows, 100.0, forgetting), 1e-9)

    errors = faded_sum(
      rows,
      forgetting,
      each => (each.output - math.dot(fit.weights, each.inputs)).powi(2),
    )
    departure = forgetting.powi(rows.size) * math.dot(fit.weights, fit.weights) / 100.0
    expect fit.misfit.is_near(errors + departure, 1e-9)
  }
}

test "a weight that samples say nothing about doesn't become jumpy" {
  var fit = Fit([0.0, 3.0], [1.0, 1.0], 0.9)
  for _ in 0..10_000 {
    fit = fit.refined([1.0, 0.0], 2.0) else panic("the covariance blew up")
  }

  fit = fit.refined([1.0, 1e-6], 2.01) else panic("the covariance blew up")
  expect are_near(fit.weights, [2.0, 3.0], 0.002)
}

test "a sample that overflows is refused" {
  fit = Fit([0.0, 3.0], [1.0, 1.0], 0.9)
  expect fit.refined([1.0, each(1e200, F64.infinity(), F64.nan())], 1.0) is none
}

test "doubt adds its offsets' products to the covariance" (seed: Int) {
  var rng = random.new(seed), fit = Fit([0.0; 4], [100.0; 4], 0.9)
  for _ in 0..rng.below(6) {
    fit = fit.refined(List.filled_by(4, _ => rng.normal()), rng.normal()) else panic("too large")
  }

  (offsets, probe) = (List.filled_by(4, _ => rng.normal()), List.filled_by(4, _ => rng.normal()))
  before = fit.covariance_times(probe)
  fit.doubt(offsets)
  expected = List.filled_by(4, index => before[index] + offsets[index] * math.dot(offsets, probe))
  expect are_near(fit.covariance_times(probe), expected, 1e-9)
}

test "what a sample would add to the misfit is what it does add" (seed: Int) {
  var rng = random.new(seed), fit = Fit([0.0; 3], [100.0; 3], 0.9)
  for _ in 0..20 {
    (inputs, output) = (List.filled_by(3, _ => rng.normal()), rng.normal())
    expected = 0.9 * fit.misfit + fit.added_misfit(inputs, output)
    fit = fit.refined(inputs, output) else panic("these are small numbers")
    expect fit.misfit.is_near(expected, 1e-9)
  }
}

// The misfit that these weights would leave, in a fit that started from 0 with variances of 100.
fn misfit_of(weights: [F64], rows: [Row]) -> F64 {
  faded_sum(rows, 1.0, row => (row.output - math.dot(weights, row.inputs)).powi(2))
    + math.dot(weights, weights) / 100.0
}

test "a sum of weights is stretched at most to where the misfit is the least share of its square" (
  seed: Int,
) {
  sign = each(1.0, -1.0)
  var rng = random.new(seed), rows = List<Row>(), fit = Fit([0.0; 3], [100.0; 3], 1.0)
  for _ in 0..50 {
    inputs = List.filled_by(3, _ => rng.normal())
    row = Row { inputs, output: sign * inputs.sum() + rng.normal() }
    fit = fit.refined(row.inputs, row.output) else panic("these are small numbers")
    rows.push(row)
  }

  fit.lingering_misfit = fit.misfit
  stretched = fit.weights_with_sum_near(1, sign * 1e9)
  (least, most) = (fit.weights[1..].sum(), stretched[1..].sum())
  for _ in 0..20 {
    other = stretched.map(weight => weight + 0.01 * rng.normal())
    expect misfit_of(other, rows) / other[1..].sum().powi(2)
      > misfit_of(stretched, rows) / most.powi(2)
  }

  between = (least + most) / 2.0
  expect fit.weights_with_sum_near(1, between)[1..].sum().is_near(between, 1e-9)
  expect fit.weights_with_sum_near(1, least / 2.0) == fit.weights
}

test "a sum of weights is stretched only by errors that linger" {
  (flip, stretches) = each((1.0, true), (-1.0, false))
  var rng = random.new(1), fit = Fit([1.0], [100.0], 1.0)
  for sample in 0..100 {
    input = rng.normal()
    fit = fit.refined([input], input + flip.powi(sample)) else panic("these are small numbers")
  }

  expect (fit.weights_with_sum_near(0, 1.5) != fit.weights) == stretches
}
