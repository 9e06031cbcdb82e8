import math
import ../numeric/polynomial { pole_of }

pub type Weights = List<F64> where it.size >= 1

// A linear model of a process. Each reading is a weighted sum of earlier readings and commands,
// plus a constant load that the regulator doesn't need to know:
//
//   reading[t] = reading_weights[0] * reading[t - 1]         + reading_weights[1] * reading[t - 2] + …
//              + command_weights[0] * command[t - 1 - delay] + …
//              + load
pub data Model { reading_weights: Weights, command_weights: Weights, delay: Size = 0 }

// A process that settles at `gain` times its command, by way of one lag for each time constant, as
// a heater or a motor's speed does. Times are in samples.
pub fn Model.lags(gain: F64, time_constants: [F64], delay: Size = 0) -> Model {
  require time_constants.size >= 1

  denominator = polynomial.with_poles(time_constants.map(pole_of))
  order = time_constants.size
  Model {
    reading_weights: polynomial.scale(denominator[1..], -1.0),
    command_weights: List.filled(order, gain * denominator.sum() / F64(order)),
    delay,
  }
}

// A process that moves by `rate` times its command in every sample, as a pumped tank's level does.
pub fn Model.integrator(rate: F64, delay: Size = 0) -> Model {
  Model { reading_weights: [1.0], command_weights: [rate], delay }
}

pub fn Model.order(self) -> Size { @reading_weights.size }

// How far a step of 1 in the command has moved the reading, `samples` after the delay has passed.
pub fn Model.step_response(self, samples: Size) -> F64 {
  var readings = List.filled(@order(), 0.0)
  for sample in 0..samples {
    reading = math.dot(@reading_weights, readings) + @command_weights.first_items(sample + 1).sum()
    readings.rotate_right(1)
    readings[0] = reading
  }

  readings[0]
}

pub fn Model.is_finite(self) -> Bool {
  @reading_weights.all(weight => weight.is_finite())
    and @command_weights.all(weight => weight.is_finite())
}

// What a steady command of 1 adds to each reading.
pub fn Model.drive(self) -> F64 { @command_weights.sum() }

// The polynomial A for which the model reads  A reading = B command + load.
pub fn Model.denominator(self) -> List<F64> { [1.0] + polynomial.scale(@reading_weights, -1.0) }

// That equation's B, which includes the delay.
pub fn Model.numerator(self) -> List<F64> { polynomial.delay(@command_weights, @delay + 1) }
