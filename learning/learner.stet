// Keeps a model of the process up to date.
import ../control/delay_range { DelayRange }
import ../control/model { Model }
import ../numeric/polynomial { longest_time_constant, pole_of }
import ./candidates { Candidates }
import ./evidence { Evidence }
import ./gate { Gate, Verdict }
import ./least_squares { Fit }

// A response is 95% done after this many time constants.
const window_in_time_constants = 3.0

// About two moves of the setpoint, so that a change in the process is caught up with in a few.
const default_memory_in_windows = 2.0

// A move has to go on for about this long before it tells one lag from another. Until then, noise
// decides the weights of a model that has several.
const warm_up_in_time_constants = 2.0

// After a change, even one lag has to wait, or a longer delay would be taken for a loss of gain.
const least_warm_up_after_change_in_time_constants = 1.0

// A change that came before a move shows within about this long of the first sample that's learned
// from.
const onset_in_time_constants = 0.2

// After a change, the gain is this many times less sure than the rest of the model. Otherwise a
// small move could be explained by another lag or delay before it had outweighed the old gain.
const gain_doubt_after_change = 30.0

// With more of the readings lost than this, the fit would mostly be learning its own forecast.
const largest_lost_share = 0.3

// What a sample did for the model. Only the first of these changes it.
pub type Learning =
  | learned
  // The recent commands that have reached the process carry too little variation.
  | frozen
  // The start, a long gap or too many gaps in the readings, a pause or a change of load is being
  // waited out, or the fit has had too few samples since the start or a change in the process to
  // replace the model.
  | waiting
  // The sample's numbers were too large or too small for the fit.
  | overflowed
  // The user has paused the learning.
  | paused

pub type Learner {
  pub readonly model: Model,
  pub readonly candidates: Candidates,
  pub readonly gate: Gate,
  evidence: Evidence,
  // Whether each of the last window's samples was missed, oldest first.
  were_missed: Deque<Bool> = Deque(),
  time_constant: F64,
  // A fit of no samples, which is as sure of its weights as one should be after a change.
  blank_fit: Fit,
  // How many more samples the fit needs before it replaces the model.
  warm_up: F64,
  // The mean of the model's drive, which fades by `memory`. Its last drive may be a fluke of noise.
  usual_drive: F64,
  // How many samples in a row the gate has let through, leaving out those that were missed.
  open_for: F64 = 0.0,
  // Whether the fit was started by a change, which may have still been going on in its samples.
  is_provisional: Bool = false,
  // Setting this does nothing until the next sample, so it can be set and cleared freely before
  // that.
  pub is_paused: Bool = false,
}
  claim @evidence.cause_count() == @model.order() + @model.command_weights.size
  claim @blank_fit.weights.size == @evidence.cause_count()
  claim @candidates.suit(@evidence) and @evidence.delays.has(@model.delay)

// `time_constant` is the chosen response's. It and `memory` are in samples.
pub fn Learner.new(
  guess: Model,
  delays: DelayRange,
  time_constant: F64,
  min_variation: F64,
  memory: F64?,
) -> Learner {
  require delays.has(guess.delay)
  require 0.0 < time_constant <= longest_time_constant
  claim identical(result.gate.min_variation, min_variation)

  settling = (window_in_time_constants * time_constant).ceil().to_int() else never
  undelayed_window = settling + guess.order() + guess.command_weights.size
  window = undelayed_window + delays.longest
  forgetting = pole_of(memory else (default_memory_in_windows * F64(window)))
  weights = guess.reading_weights + guess.command_weights

  // This goes by the guess's own delay, or a wide range would let noise outweigh the guess sooner.
  least_change = min_variation / F64(undelayed_window + guess.delay)
  fit = Fit(weights, first_variances(guess, least_change), forgetting)
  var blank_fit = copy fit
  blank_fit.doubt(gain_offsets(guess, least_change))
  Learner {
    model: guess,
    candidates: Candidates(fit, delays, time_constant),
    gate: Gate(min_variation, window),
    evidence: Evidence(guess, delays, time_constant),
    time_constant,
    blank_fit,
    usual_drive: guess.drive(),
    warm_up: warm_up_for(guess) * time_constant,
  }
}

// This is in time constants.
fn warm_up_for(model: Model) -> F64 {
  if model.order() > 1 { warm_up_in_time_constants } else { 0.0 }
}

// Makes the guess count for about as much as one sample in which the command changed by
// `least_change`. Real samples then soon outweigh it, whatever the units.
fn first_variances(guess: Model, least_change: F64) -> List<F64> {
  least_effect = polynomial.norm(guess.command_weights) * least_change
  List.filled(guess.order(), least_effect.powi(-2))
    + List.filled(guess.command_weights.size, least_change.powi(-2))
}

// How far each weight may be off after a change of gain, in the units of those variances.
fn gain_offsets(guess: Model, least_change: F64) -> List<F64> {
  claim result.size == guess.order() + guess.command_weights.size

  size = polynomial.norm(guess.command_weights)
  List.filled(guess.order(), 0.0)
    + guess.command_weights.map(weight => weight / size * gain_doubt_after_change / least_change)
}

// Lets a claim in another module say that nothing but the pause has changed.
pub spec fn Learner.with_pause(self, is_paused: Bool) -> Learner { Learner { ..self, is_paused } }

// Notes that the user has asked for a move, so that it isn't taken for a change of load.
pub fn Learner.prompt(edit self) { @gate.prompt() }

// Takes the command that the process has had since the last sample, and the reading that followed.
// `expected_change` is how much that reading was forecast to change, which only matters after a
// gap.
pub fn Learner.observe(
  edit self,
  command: F64,
  reading: F64,
  expected_change: F64 = 0.0,
) -> Learning {
  claim (result == :paused) == @is_paused
  claim if @gate.is_quiet(old @model.delay) and not @is_paused { result == :frozen }
  claim result == :learned or identical(@model, old @model)
  claim @model.order() == (old @model).order()
    and @model.command_weights.size == old @model.command_weights.size
    and @model.delay <= old @candidates.delays.longest

  // Otherwise the fits change only in a warm-up, or to start afresh after a change in the process.
  claim result == :learned
    or identical(@candidates, old @candidates)
    or (result == :waiting and old @warm_up > 0.0)
    or (result is :waiting | :overflowed
      and (old @is_provisional or (old @candidates).is_contradicted(@evidence, old @model.delay)))

  // The weights are the ones that were fitted for the model's own delay.
  claim if result == :learned {
    identical(
      @model.reading_weights + @model.command_weights,
      @candidates.fit(@model.delay).weights_with_sum_near(@model.order(), old @usual_drive),
    )
  }

  if not @evidence.is_continuous { @gate.disturb() }
  verdict = @judge(command, is_missed: false)
  @evidence.add(command, reading, @trust(), expected_change)
  @open_for = if verdict == :open { @open_for + 1.0 } else { 0.0 }
  if @is_paused { return :paused }

  match verdict {
    :too_little_variation => :frozen
    :disturbed => :waiting
    :open => @refit()
  }
}

// Moves on by one sample that had no reading.
pub fn Learner.miss(edit self, command: F64, expected_change: F64 = 0.0) {
  @evidence.miss(command, expected_change)
  _ = @judge(command, is_missed: true)
}

// What a pause was for lingers in the readings, so it's waited out like a change of load. Each
// paused sample, missed or not, starts that wait again from the sample after it. So does a missed
// sample that's one too many.
fn Learner.judge(edit self, command: F64, is_missed: Bool) -> Verdict {
  @were_missed.push_back(is_missed)
  if @were_missed.size > @gate.window { @were_missed.pop_front() }

  verdict = @gate.judge(command, @model.delay)
  if @is_paused or (is_missed and @are_readings_sparse()) { @gate.disturb() }
  verdict
}

fn Learner.are_readings_sparse(self) -> Bool {
  F64(@were_missed.count(was_missed => was_missed)) > largest_lost_share * F64(@gate.window)
}

// This is 0 while the model's equation still reaches back to a disturbance, and rises to 1 as that
// is waited out. If it jumped, one sample's noise would linger in the smoothing like a load.
fn Learner.trust(self) -> F64 {
  reach = @model.order() + 1
  (F64(max(0, @gate.calm_for - reach)) / F64(@gate.window - reach)).powi(2)
}

fn Learner.refit(edit self) -> Learning {
  if @candidates.is_contradicted(@evidence, @model.delay) {
    @start_afresh()
    @is_provisional = true

    // In the middle of a move, a change jolts the readings like a load, or may just be one.
    if @open_for - 1.0 > onset_in_time_constants * @time_constant {
      @gate.disturb()
      return :waiting
    }
  } else if @is_provisional and @open_for == 1.0 and @candidates.sample_count > 0.0 {
    // Such samples leave so large a misfit that no later one could contradict them.
    @start_afresh()
    @is_provisional = false
  }

  if not @candidates.refine(@evidence) { return :overflowed }
  if @warm_up > 0.0 {
    @warm_up -= 1.0
    return :waiting
  }

  @model.delay = @candidates.best_delay(@model.delay)

  // Smoothed readings nearly predict themselves, so when no model explains the samples, the least
  // misfit is that of a slow one with hardly any drive. Its controller would push far too hard.
  order = @model.order()
  weights = @candidates.fit(@model.delay).weights_with_sum_near(order, @usual_drive)
  @model.reading_weights = copy weights[..order]
  @model.command_weights = copy weights[order..]
  @usual_drive += (1.0 - @blank_fit.forgetting) * (@model.drive() - @usual_drive)
  :learned
}

// No model explains the samples from both before and after a change, and the one that comes nearest
// can be unlike either process. So the model takes the place of the guess, and learning starts
// over.
fn Learner.start_afresh(edit self) {
  @candidates.restart(@blank_fit.with_weights(@model.reading_weights + @model.command_weights))
  @warm_up = max(warm_up_for(@model), least_warm_up_after_change_in_time_constants) * @time_constant
}
