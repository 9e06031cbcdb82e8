// Recursive least squares with forgetting. The covariance is kept as Bierman's factors U D U',
// since rounding can turn the textbook form's variances negative.
import math

// With no limit, outputs that don't answer the inputs at all would allow any sum of the weights, so
// it could never be found to be 0. This one lets the errors grow about this many times as large.
const largest_stretch = 10.0

pub type Fit {
  pub readonly weights: List<F64>,
  // The sum of the squared errors that those weights leave in the samples, each by its importance,
  // plus what it costs to depart from the guess.
  pub readonly misfit: F64 = 0.0,
  // The part of that misfit that lingers from one sample to the next, as noise mostly doesn't. It's
  // the sum of each error times the one before, so it can be negative.
  lingering_misfit: F64 = 0.0,
  last_error: F64 = 0.0,
  // What each new sample multiplies the importance of all the earlier ones by.
  pub readonly forgetting: F64,
  columns: List<Column>,
}
  claim @columns.size == @weights.size
  claim every index, column in @columns { column.above.size == index }

// One weight's part of the covariance.
type Column {
  // The entries of U above its diagonal of ones.
  above: List<F64>,
  // The entry of D.
  variance: F64,
  // Forgetting inflates the variance of whatever the samples say nothing about. With no ceiling,
  // the next bit of noise would throw the fit far off.
  ceiling: F64,
}

// A variance says how unsure a weight's guess is, as a multiple of the variance of a sample's
// error.
pub fn Fit.new(guess: [F64], variances: [F64], forgetting: F64) -> Fit {
  require guess.size == variances.size

  columns = List.filled_by(guess.size, index => Column {
    above: List.filled(index, 0.0),
    variance: variances[index],
    ceiling: variances[index],
  })

  Fit { weights: copy guess, forgetting, columns }
}

// Returns a fit that's just as sure of other weights.
pub fn Fit.with_weights(self, weights: [F64]) -> Fit {
  require weights.size == @weights.size
  claim result.weights.size == weights.size

  Fit { ..self, weights: copy weights }
}

// Adds the doubt that the weights may all be off together, by about this much either way. This is
// Agee and Turner's update of the factors.
pub fn Fit.doubt(edit self, offsets: [F64]) {
  require offsets.size == @weights.size

  var rest = copy offsets, share = 1.0
  for index in reverse 0..@columns.size {
    edit column = @columns[index]
    offset = rest[index]
    widened = column.variance + share * offset * offset
    for row in 0..index {
      rest[row] -= offset * column.above[row]
      column.above[row] += share * offset / widened * rest[row]
    }

    share *= column.variance / widened
    column.variance = widened
    column.ceiling = max(column.ceiling, widened)
  }
}

// How much a sample would add to the misfit.
pub fn Fit.added_misfit(self, inputs: [F64], output: F64) -> F64 {
  require inputs.size == @weights.size

  error = output - math.dot(@weights, inputs)
  @forgetting * error * (error / (@forgetting + math.dot(inputs, @covariance_times(inputs))))
}

// Returns the fit with one more sample in it, or none if the arithmetic overflows.
pub fn Fit.refined(self, inputs: [F64], output: F64) -> Fit? {
  require inputs.size == @weights.size
  claim if result is some(next) { next.weights.size == @weights.size }

  var next = copy self
  (gains, error_variance) = next.shrink_covariance(inputs)
  error = output - math.dot(@weights, inputs)
  for index, gain in gains { next.weights[index] += gain * error }
  next.misfit = @forgetting * (@misfit + error * (error / error_variance))
  next.last_error = error / error_variance.sqrt()
  next.lingering_misfit = @forgetting * (@lingering_misfit + next.last_error * @last_error)
  if next.is_sound() { next } else { none }
}

// The weights that fit best, once the sum of those from `start` on is as near `preferred` as the
// samples allow.
//
// Errors in the inputs make least squares shrink that sum. Measuring the misfit as a share of the
// sum's square would stretch it instead. So the sum may go the way of `preferred`'s sign by as much
// as those two answers differ. Only the misfit that lingers counts, since noise shrinks the sum far
// less than it would stretch it.
pub fn Fit.weights_with_sum_near(self, start: Size, preferred: F64) -> List<F64> {
  claim result.size == @weights.size

  summed = List.filled_by(@weights.size, index => if index < start { 0.0 } else { 1.0 })
  covariances = @covariance_times(summed)
  variance = math.dot(summed, covariances)
  shrunk = math.dot(summed, @weights)
  doubt = max(@lingering_misfit, 0.0).sqrt() * variance.sqrt()
  stretch = doubt * min(doubt / shrunk.abs(), largest_stretch)
  shift = if preferred > 0.0 {
    (preferred - shrunk).clamp(0.0, stretch)
  } else {
    (preferred - shrunk).clamp(-stretch, 0.0)
  }

  moved = List.filled_by(@weights.size, at => @weights[at] + shift * (covariances[at] / variance))
  if moved.all(weight => weight.is_finite()) { moved } else { copy @weights }
}

fn Fit.covariance_times(self, vector: [F64]) -> List<F64> {
  require vector.size == @weights.size
  claim result.size == vector.size

  var product = List.filled(vector.size, 0.0)
  for index, column in @columns {
    product[index] = column.variance * (vector[index] + math.dot(column.above, vector[..index]))
    for row, entry in column.above { product[row] += entry * product[index] }
  }

  product
}

// Returns how far each weight should move for each unit of the sample's error, and how large
// that error's variance was expected to be.
fn Fit.shrink_covariance(edit self, inputs: [F64]) -> (List<F64>, F64) {
  require inputs.size == @weights.size
  claim result.0.size == inputs.size

  var gains = List<F64>(), error_variance = @forgetting
  for index, input in inputs {
    edit column = @columns[index]
    projected = input + math.dot(column.above, inputs[..index])
    gain = column.variance * projected
    for row in 0..index {
      entry = column.above[row]
      column.above[row] -= gains[row] * projected / error_variance
      gains[row] += entry * gain
    }

    gains.push(gain)
    widened = error_variance + projected * gain
    column.variance =
      min(column.variance * (error_variance / widened) / @forgetting, column.ceiling)
    error_variance = widened
  }

  (gains.map(gain => gain / error_variance), error_variance)
}

// A variance of 0 would fix its weight for good, and an infinite misfit would never fade.
fn Fit.is_sound(self) -> Bool {
  @misfit.is_finite()
    and @weights.all(weight => weight.is_finite())
    and @columns.all(
      column => column.variance > 0.0 and column.above.all(entry => entry.is_finite())
    )
}
