// Keeps a model of the process up to date.
import ../control/delay_range { DelayRange }
import ../control/model { Model }
import ../numeric/polynomial { longest_time_constant, pole_of }
import ./candidates { Candidates }
import ./change_watch { ChangeWatch }
import ./evidence { Evidence }
import ./gate { Gate, Verdict }
import ./least_squares { Fit }
import ./warm_up { WarmUp }

// A response is 95% done after this many time constants.
const window_in_time_constants = 3.0

// Unless the delay is long, that's about two moves of the setpoint, so a change in the process is
// caught up with in a few.
const default_memory_in_windows = 2.0

// After a change, the gain is this many times less sure than the rest of the model. Otherwise a
// small move could be explained by another lag or delay before it had outweighed the old gain.
const gain_doubt_after_change = 30.0

// With more of the readings lost than this, the fit would mostly be learning its own forecast.
const largest_lost_share = 0.3

// What a sample did for the model. Only the first of these changes it.
pub type Learning =
  | learned
  // The recent commands that have reached the process carry too little variation.
  | frozen
  // The start, a long gap or too many gaps in the readings, a pause or a change of load is being
  // waited out, or the fit has had too few samples since the start or a change in the process to
  // replace the model.
  | waiting
  // The sample's numbers were too large or too small for the fit.
  | overflowed
  // The user has paused the learning.
  | paused

pub type Learner {
  pub readonly model: Model,
  pub readonly candidates: Candidates,
  pub readonly gate: Gate,
  evidence: Evidence,
  // Whether each of the last window's samples was missed, oldest first.
  were_missed: Deque<Bool> = Deque(),
  time_constant: F64,
  // A fit of no samples, which is as sure of its weights as one should be after a change.
  blank_fit: Fit,
  change_watch: ChangeWatch,
  warm_up: WarmUp,
  // The mean of the model's drive, which fades by `memory`. Its last drive may be a fluke of noise.
  usual_drive: F64,
  // Setting this does nothing until the next sample, so it can be set and cleared freely before
  // that.
  pub is_paused: Bool = false,
}
  claim @evidence.cause_count() == @model.order() + @model.command_weights.size
  claim @blank_fit.weights.size == @evidence.cause_count()
  claim @candidates.suit(@evidence) and @evidence.delays.has(@model.delay)

// `time_constant` is the chosen response's. It and `memory` are in samples.
pub fn Learner.new(
  guess: Model,
  delays: DelayRange,
  time_constant: F64,
  min_variation: F64,
  memory: F64?,
) -> Learner {
  require delays.has(guess.delay)
  require 0.0 < time_constant <= longest_time_constant
  claim identical(result.gate.min_variation, min_variation)

  settling = (window_in_time_constants * time_constant).ceil().to_int() else never
  undelayed_window = settling + guess.order() + guess.command_weights.size
  window = undelayed_window + delays.longest
  forgetting = pole_of(memory else (default_memory_in_windows * F64(window)))
  weights = guess.reading_weights + guess.command_weights

  // This goes by the guess's own delay, or a wide range would let noise outweigh the guess sooner.
  least_change = min_variation / F64(undelayed_window + guess.delay)
  fit = Fit(weights, first_variances(guess, least_change), forgetting)
  var blank_fit = copy fit
  blank_fit.doubt(gain_offsets(guess, least_change))
  Learner {
    model: guess,
    candidates: Candidates(fit, delays, time_constant),
    gate: Gate(min_variation, window),
    evidence: Evidence(guess, delays, time_constant),
    time_constant,
    blank_fit,
    change_watch: ChangeWatch(time_constant),
    warm_up: WarmUp.at_start(guess, time_constant),
    usual_drive: guess.drive(),
  }
}

// Makes the guess count for about as much as one sample in which the command changed by
// `least_change`. Real samples then soon outweigh it, whatever the units.
fn first_variances(guess: Model, least_change: F64) -> List<F64> {
  least_effect = polynomial.norm(guess.command_weights) * least_change
  List.filled(guess.order(), least_effect.powi(-2))
    + List.filled(guess.command_weights.size, least_change.powi(-2))
}

// How far each weight may be off after a change of gain, in the units of those variances.
fn gain_offsets(guess: Model, least_change: F64) -> List<F64> {
  claim result.size == guess.order() + guess.command_weights.size

  size = polynomial.norm(guess.command_weights)
  List.filled(guess.order(), 0.0)
    + guess.command_weights.map(weight => weight / size * gain_doubt_after_change / least_change)
}

// Lets a claim in another module say that nothing but the pause has changed.
pub spec fn Learner.with_pause(self, is_paused: Bool) -> Learner { Learner { ..self, is_paused } }

// Notes that the user has asked for a move, so that it isn't taken for a change of load.
pub fn Learner.prompt(edit self) { @gate.prompt() }

// Takes the command that the process has had since the last sample, and the reading that followed.
// `expected_change` is how much that reading was forecast to change, which only matters after a
// gap.
pub fn Learner.observe(edit self, command: F64, reading: F64, expected_change: F64) -> Learning {
  claim (result == :paused) == @is_paused
  claim if @gate.is_quiet(old @model.delay) and not @is_paused { result == :frozen }
  claim result == :learned or identical(@model, old @model)
  claim @model.order() == (old @model).order()
    and @model.command_weights.size == old @model.command_weights.size
    and @model.delay <= old @candidates.delays.longest

  // Otherwise the fits change only in a warm-up, or to start afresh after a change in the process.
  claim result == :learned
    or identical(@candidates, old @candidates)
    or (result == :waiting and (old @warm_up).is_running())
    or (result is :waiting | :overflowed
      and ((old @change_watch).is_second_start_due()
        or (old @candidates).is_contradicted(@evidence, old @model.delay)))

  // The weights are the ones that were fitted for the model's own delay.
  claim if result == :learned {
    identical(
      @model.reading_weights + @model.command_weights,
      @candidates.fit(@model.delay).weights_with_sum_near(@model.order(), old @usual_drive),
    )
  }

  if not @evidence.is_continuous { @gate.disturb() }
  verdict = @judge(command, is_missed: false)
  @evidence.add(command, reading, @trust(), expected_change)
  if @is_paused or verdict != :open { @change_watch.note_stop() }
  if @is_paused { return :paused }

  match verdict {
    :too_little_variation => :frozen
    :disturbed => :waiting
    :open => @learn()
  }
}

// Moves on by one sample that had no reading.
pub fn Learner.miss(edit self, command: F64, expected_change: F64) {
  @evidence.miss(command, expected_change)
  _ = @judge(command, is_missed: true)
}

// What a pause was for lingers in the readings, so it's waited out like a change of load. Each
// paused sample, missed or not, starts that wait again from the sample after it. So does a missed
// sample that's one too many.
fn Learner.judge(edit self, command: F64, is_missed: Bool) -> Verdict {
  @were_missed.push_back(is_missed)
  if @were_missed.size > @gate.window { @were_missed.pop_front() }

  verdict = @gate.judge(command, @model.delay)
  if @is_paused or (is_missed and @are_readings_sparse()) { @gate.disturb() }
  verdict
}

fn Learner.are_readings_sparse(self) -> Bool {
  F64(@were_missed.count(was_missed => was_missed)) > largest_lost_share * F64(@gate.window)
}

// This is 0 while the model's equation still reaches back to a disturbance, and rises to 1 as that
// is waited out. If it jumped, one sample's noise would linger in the smoothing like a load.
fn Learner.trust(self) -> F64 {
  reach = @model.order() + 1
  (F64(max(0, @gate.calm_for - reach)) / F64(@gate.window - reach)).powi(2)
}

// Adds the latest sample to the fit, which replaces the model once it has warmed up.
fn Learner.learn(edit self) -> Learning {
  is_contradicted = @candidates.is_contradicted(@evidence, @model.delay)
  match @change_watch.judge(is_contradicted, has_samples: @candidates.sample_count > 0.0) {
    :carry_on => {}
    :start_afresh => @start_afresh()
    :start_afresh_and_wait => {
      @start_afresh()
      @gate.disturb()
      return :waiting
    }
  }

  if not @candidates.refine(@evidence) { return :overflowed }
  if @warm_up.is_running() {
    @warm_up.count_sample()
    return :waiting
  }

  @adopt_best_fit()
  :learned
}

fn Learner.adopt_best_fit(edit self) {
  claim @model.order() == (old @model).order()
    and @model.command_weights.size == old @model.command_weights.size
    and @candidates.delays.has(@model.delay)

  @model.delay = @candidates.best_delay(@model.delay)

  // Smoothed readings nearly predict themselves, so when no model explains the samples, the least
  // misfit is that of a slow one with hardly any drive. Its controller would push far too hard.
  order = @model.order()
  weights = @candidates.fit(@model.delay).weights_with_sum_near(order, @usual_drive)
  @model.reading_weights = copy weights[..order]
  @model.command_weights = copy weights[order..]
  @usual_drive += (1.0 - @blank_fit.forgetting) * (@model.drive() - @usual_drive)
}

// No model explains the samples from both before and after a change, and the one that comes nearest
// can be unlike either process. So the model takes the place of the guess, and learning starts
// over.
fn Learner.start_afresh(edit self) {
  @candidates.restart(@blank_fit.with_weights(@model.reading_weights + @model.command_weights))
  @warm_up = WarmUp.after_change(@model, @time_constant)
}
