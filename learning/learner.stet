// Keeps a model of the process up to date.
import ../control/model { Model }
import ../numeric/polynomial { pole_of }
import ./changes { Changes }
import ./gate { Gate }
import ./least_squares { Fit }

// A response is 95% done after this many time constants.
const window_in_time_constants = 3.0

// More smoothing would remove more noise, but a change of load would outlast the gate's window.
const smoothing_in_time_constants = 0.25

// About two moves of the setpoint, so that a change in the process is caught up with in a few.
const default_memory_in_windows = 2.0

// What a sample did for the model. Only the first of these changes it.
pub type Learning =
  | learned
  // The recent commands carry too little variation.
  | frozen
  // The start, a long gap in the readings or a change of load is being waited out.
  | waiting
  // The sample's numbers were too large or too small for the fit.
  | overflowed

pub type Learner {
  pub readonly model: Model,
  pub readonly fit: Fit,
  pub readonly gate: Gate,
  readings: Changes,
  commands: Changes,
}

// `time_constant` is the chosen response's. It and `memory` are in samples.
pub fn Learner.new(guess: Model, time_constant: F64, min_variation: F64, memory: F64?) -> Learner {
  claim identical(result.gate.min_variation, min_variation)

  command_count = guess.delay + guess.command_weights.size
  settling = (window_in_time_constants * time_constant).ceil().to_int()
    else panic("the time constant was checked with the other settings")
  window = settling + guess.order() + command_count
  forgetting = pole_of(memory else (default_memory_in_windows * F64(window)))
  weights = guess.reading_weights + guess.command_weights
  smoothing = smoothing_in_time_constants * time_constant

  // Taking changes sharpens noise once, and the model's equation does so once for each order.
  lag_count = guess.order() + 1
  Learner {
    model: guess,
    fit: Fit(weights, first_variances(guess, min_variation / (1.0 + time_constant)), forgetting),
    gate: Gate(min_variation, window),
    readings: Changes(guess.order() + 1, smoothing, lag_count),
    commands: Changes(command_count, smoothing, lag_count),
  }
}

// Makes the guess count for about as much as one sample in which the command changed by
// `least_change`. Real samples then soon outweigh it, whatever the units.
fn first_variances(guess: Model, least_change: F64) -> List<F64> {
  least_effect = polynomial.norm(guess.command_weights) * least_change
  List.filled(guess.order(), least_effect.powi(-2))
    + List.filled(guess.command_weights.size, least_change.powi(-2))
}

// Notes that the user has asked for a move, so that it isn't taken for a change of load.
pub fn Learner.prompt(edit self) { @gate.prompt() }

// Takes the command that the process has had since the last sample, and the reading that followed.
pub fn Learner.observe(edit self, command: F64, reading: F64) -> Learning {
  claim if @gate.is_quiet() { result == :frozen }
  claim result == :learned or (identical(@model, old @model) and identical(@fit, old @fit))

  _ = @commands.push(command)
  if not @readings.push(reading) { @gate.disturb() }
  match @gate.judge(command) {
    :too_little_variation => :frozen
    :disturbed => :waiting
    :open => @refit()
  }
}

// Moves on by one sample that had no reading.
pub fn Learner.miss(edit self, command: F64) {
  _ = @commands.push(command)
  @readings.miss()
  _ = @gate.judge(command)
}

fn Learner.refit(edit self) -> Learning {
  readings = @readings.newest_first()
  causes = readings[1..] + @commands.newest_first()[@model.delay..]
  @fit = @fit.refined(causes, readings[0]) else return :overflowed

  order = @model.order()
  @model.reading_weights = copy @fit.weights[..order]
  @model.command_weights = copy @fit.weights[order..]
  :learned
}
