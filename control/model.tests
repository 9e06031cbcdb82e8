import random
import ../helpers { Process, random_model }

test "a lag covers 63% of its way in one time constant" {
  model = Model.lags(2.0, [10.0], delay: 5)
  expect model.step_response(0) == 0.0
  expect model.step_response(10).is_near(2.0 * 0.63212, 1e-4)
}

test "lags in a row settle at their gain" {
  model = Model.lags(-3.0, [10.0, 4.0, 2.0])
  expect model.order() == 3
  expect model.step_response(400).is_near(-3.0, 1e-9)
}

// The claims about what's plausible take this function's word for it.
test "the step response is what a simulated process does, once its delay has passed" (seed: Int) {
  var rng = random.new(seed)
  model = random_model(edit rng)
  var process = Process { truth: model }
  for _ in 0..model.delay { process.apply(1.0) }
  for samples in 0..20 {
    reading = process.reading()
    expect model.step_response(samples).is_near(reading, 1e-8 * (1.0 + reading.abs()))
    process.apply(1.0)
  }
}

expect Model.integrator(0.5).step_response(8) == 4.0
expect Model.integrator(0.5, delay: 1).numerator() == [0.0, 0.0, 0.5]
expect Model.integrator(0.5).denominator() == [1.0, -1.0]
expect not Model.integrator(F64.infinity()).is_finite()
expect not Model { reading_weights: [F64.nan()], command_weights: [1.0] }.is_finite()
