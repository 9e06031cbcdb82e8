import math { pi }
import random
import ./control/model { Model }
import ./numeric/polynomial { multiply }

pub fn are_near(a: [F64], b: [F64], tolerance: F64) -> Bool {
  if a.size != b.size { return false }
  for i, x in a {
    if not x.is_near(b[i], tolerance) { return false }
  }

  true
}

// A simulated process, which follows the equation in Model's comment and calls none of its code.
pub data Process {
  truth: Model,
  // This acts as an addition to the command.
  load: F64 = 0.0,
  readings: List<F64> = [],
  commands: List<F64> = [],
}

pub fn Process.reading(self) -> F64 { earlier(@readings, 0) }

pub fn Process.apply(edit self, command: F64) {
  @commands.push(command)
  var next = 0.0
  for age, weight in @truth.reading_weights { next += weight * earlier(@readings, age) }
  for age, weight in @truth.command_weights {
    next += weight * (earlier(@commands, age + @truth.delay) + @load)
  }

  @readings.push(next)
}

// The process was at rest at 0 before it started.
fn earlier(signal: [F64], age: Int) -> F64 { signal.get(signal.size - 1 - age) else 0.0 }

pub type Kind =
  | slow
  | quick
  | integrating
  | unstable
  | reversed
  | two_lags
  | ringing
  | inverse_response

pub fn Kind.model(self) -> Model {
  match self {
    :slow => Model { reading_weights: [0.95], command_weights: [0.05] }
    :quick => Model { reading_weights: [0.5], command_weights: [0.5], delay: 2 }
    :integrating => Model { reading_weights: [1.0], command_weights: [0.05], delay: 3 }
    :unstable => Model { reading_weights: [1.02], command_weights: [0.1] }
    :reversed => Model { reading_weights: [0.9], command_weights: [-0.07, -0.03], delay: 6 }
    :two_lags => Model { reading_weights: [1.75, -0.765], command_weights: [0.008, 0.007] }
    :ringing => Model { reading_weights: [1.8, -0.9], command_weights: [0.05, 0.05], delay: 1 }
    :inverse_response => Model { reading_weights: [1.5, -0.56], command_weights: [-0.06, 0.12] }
  }
}

pub fn with_gain(model: Model, factor: F64) -> Model {
  Model { ..model, command_weights: model.command_weights.map(weight => weight * factor) }
}

// A model with up to three poles or pairs of poles, which may ring or run away, and any zeros.
pub fn random_model(edit rng: random.Rng) -> Model {
  var denominator: List<F64> = [1.0]
  for _ in 0..=rng.below(3) {
    radius = 1.02 - rng.float().powi(3)
    pair: List<F64> = [1.0, -2.0 * radius * (pi * rng.float()).cos(), radius * radius]
    denominator = multiply(denominator, if rng.chance(0.5) { pair } else { [1.0, -radius] })
  }

  Model {
    reading_weights: denominator[1..].map(each => -each),
    command_weights: List.filled_by(1 + rng.below(3), _ => rng.normal()),
    delay: rng.below(30),
  }
}

// The readings that should follow a unit step in the setpoint: one lag for each of the process's
// orders, seen through its delay and its zeros, which feedback can't move.
pub fn chosen_response(truth: Model, time_constant: F64, samples: Size) -> List<F64> {
  pole = (-1.0 / time_constant).exp()
  lag = Model { reading_weights: [pole], command_weights: [1.0 - pole] }
  shares = truth.command_weights.map(weight => weight / truth.command_weights.sum())
  zeros = Model { reading_weights: [0.0], command_weights: shares, delay: truth.delay }

  var signal = List.filled(samples, 1.0)
  for stage in List.filled(truth.reading_weights.size, lag) + [zeros] {
    var process = Process { truth: stage }
    for value in signal { process.apply(value) }
    signal = process.readings
  }

  signal
}
