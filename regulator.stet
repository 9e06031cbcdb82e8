// A self-tuning regulator. It fits a small model of a process while controlling it, and keeps
// redesigning its controller so that errors go on dying away at the chosen rate.

pub module

// A panic would leave a process with no controller. This covers all the modules that are imported.
must not panic
must terminate

import ./control/delay_range
import ./control/design
import ./control/feedback { Feedback }
import ./control/forecast { Forecast }
import ./control/law { Sample }
import ./control/model as models
import ./control/plausibility
import ./control/tuner { Tuner }
import ./learning/learner { Learner }
import ./numeric/range
import ./settings as setup

pub type Weights = models.Weights

pub type Settings = setup.Settings
pub type Setting = setup.Setting
pub type SetupError = setup.SetupError
pub type Range = range.Range
pub type DelayRange = delay_range.DelayRange
pub type Model = models.Model
pub type PlausibleStep = plausibility.PlausibleStep
pub type Implausibility = plausibility.Implausibility
pub type Controller = design.Controller
pub type Rejection = design.Rejection
pub type Redesign = tuner.Redesign
pub type Learning = learner.Learning

pub data Output {
  // Give the actuator this until the next sample.
  command: F64,
  // The latest fit, whether or not a controller has been accepted for it.
  model: Model,
  learning: Learning,
  // A controller that's accepted takes over at the next sample.
  redesign: Redesign,
}

pub type StepError = bad_reading(F64) | bad_setpoint(F64) | overflow

StepError is Shown {
  fn text(self) -> Text {
    match self {
      :bad_reading(reading) => "the reading {reading} isn't in the range of readings"
      :bad_setpoint(setpoint) => "the setpoint {setpoint} isn't in the range of readings"
      :overflow => "the command was too large to work out"
    }
  }
}

pub data BadCommand { command: F64 }

BadCommand is Shown {
  fn text(self) -> Text { "the command {@command} isn't in the range of commands" }
}

pub type PlausibleStepError =
  // `Regulator.new` would refuse it as invalid too.
  | invalid
  // By the new step, the model of the controller in charge is implausible.
  | rules_out_controller(Implausibility)

PlausibleStepError is Shown {
  fn text(self) -> Text {
    match self {
      :invalid => "{SetupError.invalid(:plausible_step)}"
      :rules_out_controller(why) =>
        "the model of the controller in charge would be implausible, since {why}"
    }
  }
}

pub type Regulator {
  readings: Range,
  feedback: Feedback,
  // This goes by the model of the controller in charge.
  forecast: Forecast,
  learner: Learner,
  tuner: Tuner,
}
  // The feedback can run the controller in charge, and any that's designed for a later fit.
  claim @feedback.law.suits(@tuner.controller.model)
  claim @feedback.law.suits(Model { ..@learner.model, delay: @learner.candidates.delays.longest })
  claim @forecast.suits(Model { ..@learner.model, delay: @learner.candidates.delays.longest })
  claim @learner.candidates.delays.has(@tuner.controller.model.delay)
  // No redesign is of a size that would hang the caller or run it out of memory.
  claim is_within_limits(@learner.model, @tuner.needs.plausible_step)
  claim @learner.candidates.delays.longest <= 10_000

// `command` is what the actuator has now. The regulator carries on from there without a jump.
pub fn Regulator.new(settings: Settings, command: F64) -> Regulator fails SetupError {
  claim if succeeds {
    result.follows(settings)
      and result.samples_since_design() == 0
      and result.rejection() is none
      and not result.is_redesign_owed()
      and not result.is_paused()
      and identical(result.applied_command(), command)
  }

  claim if fails :guess_rejected(why) {
    settings.requirements().is_true_reason(why, settings.guess)
  }

  // A setting that's over its limit is refused before a design is started on it.
  claim if not is_within_limits(settings.guess, settings.plausible_step) { fails :invalid(_) }
  claim if not is_valid(settings.plausible_step) { fails :invalid(_) }
  claim if fails :invalid(:plausible_step) { not is_valid(settings.plausible_step) }
  claim before design.design(model, asked) { is_within_limits(model, asked.plausible_step) }

  // A range of delays that breaks a rule is refused, and no other is blamed.
  spec has_bad_delays = settings.delays is some(given) and not is_allowed(given, settings.guess)

  claim if has_bad_delays { fails }
  claim if fails :invalid(:delays) { has_bad_delays }

  if settings.first_invalid() is some(setting) { fail :invalid(setting) }
  if not settings.commands.has(command) { fail :invalid(:command) }

  needs = settings.requirements()
  first = Tuner(settings.guess, needs, settings.redesign_interval) catch why {
    fail :guess_rejected(why)
  }

  // This comes last, so that adding a range never changes why other settings are refused.
  if not settings.has_valid_delays() { fail :invalid(:delays) }

  delays = settings.delay_range()
  Regulator {
    readings: settings.readings,
    feedback: Feedback(first.controller, delays.longest, needs.pole, settings.commands, command),
    forecast: Forecast(settings.guess, delays.longest, settings.time_constant, command),
    learner: Learner(
      settings.guess, delays, settings.time_constant, settings.min_variation, settings.memory,
    ),
    tuner: first,
  }
}

// Call this once for every sample. If it fails, the sample counts as missed: the command is taken
// to stay as it was, and the next call can go ahead as usual. So if there's no reading, pass NaN.
pub fn Regulator.step(edit self, setpoint: F64, reading: F64) -> Output fails StepError {
  spec is_good_reading = (old @readings).low <= reading <= (old @readings).high
  spec is_good_setpoint = (old @readings).low <= setpoint <= (old @readings).high
  spec is_new_setpoint = (old @feedback.last_sample)?.setpoint != setpoint
  spec commands = old @learner.gate.recent + [old @feedback.actuator.applied]

  claim if succeeds {
    identical(result.command, @command()) and identical(result.model, @model())
  }

  // No step changes the rules that the settings gave.
  claim every settings: Settings {
    if (old self).follows(settings) { @follows(settings) }
  }

  // Only an accepted redesign changes the controller, and then it's for the model that's returned.
  claim if succeeds and result.redesign is :accepted {
    identical(@controller().model, result.model)
  } else {
    identical(@controller(), (old self).controller())
  }

  // The reason for a rejection is true of the model that's returned, and stands until the next
  // redesign.
  claim if succeeds and result.redesign is :rejected(why) {
    @tuner.needs.is_true_reason(why, result.model)
      and @rejection() is some(kept)
      and identical(kept, why)
  } else if succeeds and result.redesign is :accepted {
    @rejection() is none
  } else {
    identical(@rejection(), (old self).rejection())
  }

  // Learning freezes while the commands that were really applied hardly vary.
  claim identical(@learner.gate.recent, commands[max(0, commands.size - @learner.gate.window)..])
  claim if succeeds and @learner.gate.is_quiet(old @learner.model.delay) and not @is_paused() {
    result.learning == :frozen
  }

  claim (succeeds and result.learning == :learned) or identical(@model(), (old self).model())

  // A redesign that's owed comes once the interval has passed, and starts that count again.
  spec was_owed = (old self).is_redesign_owed()
  spec elapsed = min((old self).samples_since_design() + 1, old @tuner.interval)

  claim if succeeds {
    (result.redesign is not :not_due)
      == ((was_owed or result.learning == :learned)
        and elapsed == @tuner.interval
        and not @is_paused())
  }

  claim if succeeds and result.redesign is not :not_due {
    @samples_since_design() == 0 and not @is_redesign_owed()
  } else {
    @samples_since_design() == elapsed
      and @is_redesign_owed() == (was_owed or (succeeds and result.learning == :learned))
  }

  // Only the user starts or ends a pause, and every step in one says so and makes no redesign.
  claim @is_paused() == (old self).is_paused()
  claim if succeeds { (result.learning == :paused) == @is_paused() }
  claim if succeeds and @is_paused() { result.redesign is :not_due }

  // Learning takes a whole window of calm samples, and a paused one starts that count again.
  claim if succeeds and result.learning == :learned {
    (old self).calm_samples() >= @learner.gate.window
  }

  claim @calm_samples() <= if @is_paused() { 0 } else { (old self).calm_samples() + 1 }

  // A failure names the input that's at fault. With good inputs, it can only be an overflow.
  claim if not is_good_reading {
    fails :bad_reading(refused) and identical(refused, reading)
  } else if not is_good_setpoint {
    fails :bad_setpoint(refused) and identical(refused, setpoint)
  } else {
    succeeds or fails :overflow
  }

  claim if fails { identical(@command(), (old self).command()) }
  claim identical(
    @applied_command(),
    if succeeds { @command() } else { (old self).applied_command() },
  )

  // A new setpoint asks for a move, for one window that starts with this sample.
  claim if succeeds and is_new_setpoint {
    @learner.gate.prompted_for == max(0, @learner.gate.window - 1)
  } else {
    @learner.gate.prompted_for == max(0, old @learner.gate.prompted_for - 1)
  }

  applied = @feedback.actuator.applied
  @forecast.advance(applied)
  @respond(Sample { setpoint, reading }) catch error {
    @feedback.miss(@forecast)
    @learner.miss(applied, @forecast.change())
    @tuner.count_sample()
    fail error
  }

  // Learning keeps the model's shape, and no delay that it can take is past the law's reach.
  prove @feedback.law.reach()
    >= @learner.candidates.delays.longest + @learner.model.command_weights.size
  learning = @learner.observe(applied, reading, @forecast.change())

  // Whichever controller is in charge after the tick, it's for one of these two models.
  prove @feedback.law.suits(@tuner.controller.model) and @feedback.law.suits(@learner.model)
  redesign: Redesign = if learning == :paused {
    @tuner.count_sample()
    :not_due
  } else {
    @tuner.tick(@learner.model, learning == :learned)
  }

  if redesign is :accepted { @forecast.go_by(@learner.model) }
  Output { command: @feedback.actuator.command, model: @learner.model, learning, redesign }
}

// Works out the next command, or fails and changes nothing.
fn Regulator.respond(edit self, sample: Sample) fails StepError {
  if not @readings.has(sample.reading) { fail :bad_reading(sample.reading) }
  if not @readings.has(sample.setpoint) { fail :bad_setpoint(sample.setpoint) }

  is_new_setpoint = @feedback.last_sample?.setpoint != sample.setpoint
  if not @feedback.respond(@tuner.controller, sample, @forecast) { fail :overflow }
  if is_new_setpoint { @learner.prompt() }
}

// Says that the actuator was given this command, and not the one from the last step, as under
// manual control or a rate limit. Keep calling `step` too. The regulator then goes on learning,
// and takes over smoothly when the overrides stop. For a relay, use `report_applied` instead.
pub fn Regulator.override(edit self, command: F64) fails BadCommand {
  spec given = (old self).command()
  spec goes_partway = (old self).recent_commands().last() is some(had)
    and (had < command < given or given < command < had)

  claim fails == not (@feedback.law.limits.low <= command <= @feedback.law.limits.high)
  claim identical(@command(), if succeeds { command } else { given })
  claim identical(@applied_command(), if succeeds { command } else { (old self).applied_command() })
  claim identical(@controller(), (old self).controller())
    and identical(@model(), (old self).model())
    and identical(@rejection(), (old self).rejection())
  claim identical(@learner.gate.recent, old @learner.gate.recent)
  claim identical(@tuner, old @tuner)
  claim @is_paused() == (old self).is_paused()

  // It asks for a move if it changes the command by at least half of `min_variation`, unless it
  // just goes part of the way there from the command before.
  claim if succeeds
      and not goes_partway
      and (command - given).abs() >= @learner.gate.min_variation / 2.0 {
    @learner.gate.prompted_for == @learner.gate.window
  } else {
    @learner.gate.prompted_for == old @learner.gate.prompted_for
  }

  if not @feedback.law.limits.has(command) { fail BadCommand { command } }

  if @asks_for_move(command) { @learner.prompt() }
  @feedback.override(command)
}

fn Regulator.asks_for_move(self, command: F64) -> Bool {
  given = @feedback.actuator.command

  // An actuator that lags behind is making the regulator's own move, which may answer a load.
  if @learner.gate.recent.last() is some(had) and min(had, given) < command < max(had, given) {
    return false
  }

  // Half the threshold each way is enough to start learning. Less is mere rounding by the actuator.
  (command - given).abs() >= @learner.gate.min_variation / 2.0
}

// Says what an actuator really applied, if it can only follow the command on average, as a relay or
// a heater with stages does. Call this after every step. The model learns from what was applied,
// and the regulator moves its own command to wherever it has to be for the reading to average out
// at the setpoint.
pub fn Regulator.report_applied(edit self, applied: F64) fails BadCommand {
  claim fails == not (@feedback.law.limits.low <= applied <= @feedback.law.limits.high)
  claim if succeeds { identical(@applied_command(), applied) } else { identical(self, old self) }

  // It leaves the command, the model and the controller alone, and doesn't ask for a move.
  claim identical(@command(), (old self).command())
  claim identical(self, Regulator { ..old self, feedback: @feedback })

  if not @feedback.law.limits.has(applied) { fail BadCommand { command: applied } }
  @feedback.report_applied(applied)
}

// Keeps the model and the controller as they are until `resume_learning`. Call this while something
// that the readings can't tell from a change in the process is going on, such as a load that
// cycles. The controller goes on controlling, but won't follow a real change either.
pub fn Regulator.pause_learning(edit self) {
  claim @is_paused() and @differs_only_in_pause(old self)

  @learner.is_paused = true
}

// Ends a pause. If a step was taken in it, learning then waits for one window.
pub fn Regulator.resume_learning(edit self) {
  claim not @is_paused() and @differs_only_in_pause(old self)

  @learner.is_paused = false
}

// Judges every later redesign by this step, which has to allow the model of the controller in
// charge. If the latest redesign was rejected, the present model is tried once more, at the first
// step that doesn't fail, isn't paused and is `redesign_interval` samples after that redesign.
pub fn Regulator.set_plausible_step(edit self, plausible_step: PlausibleStep)
    fails PlausibleStepError {
  spec in_charge = (old self).controller().model

  // It's refused just if it's invalid or rules out the controller in charge, and the reason is
  // true.
  claim if not is_valid(plausible_step) {
    fails :invalid
  } else if not plausible_step.allows(in_charge) {
    fails :rules_out_controller(why) and plausible_step.is_true_objection(why, in_charge)
  } else {
    succeeds
  }

  claim if fails { identical(self, old self) }

  // Of the rules that the settings gave, only this one changes.
  claim every settings: Settings {
    if succeeds and (old self).follows(settings) {
      @follows(Settings { ..settings, plausible_step })
    }
  }

  // The control, the learning and the count of samples carry on as they were.
  claim identical(self, Regulator { ..old self, tuner: @tuner })
  claim identical(@controller(), (old self).controller())
    and identical(@rejection(), (old self).rejection())
    and @samples_since_design() == (old self).samples_since_design()

  claim @is_redesign_owed()
    == ((old self).is_redesign_owed() or (succeeds and @rejection() is not none))

  if not plausible_step.is_valid() { fail :invalid }
  @tuner.set_plausible_step(plausible_step) catch why { fail :rules_out_controller(why) }
}

// The command that the actuator is taken to have been given. `report_applied` doesn't change it.
pub fn Regulator.command(self) -> F64 { @feedback.actuator.command }

// What the actuator is taken to be applying, which is that command unless it's been reported.
internal fn Regulator.applied_command(self) -> F64 { @feedback.actuator.applied }

// The latest fit.
pub fn Regulator.model(self) -> read Model { @learner.model }

// The last controller that was accepted.
pub fn Regulator.controller(self) -> read Controller { @tuner.controller }

// Why the latest redesign was rejected, or none if it was accepted.
pub fn Regulator.rejection(self) -> Rejection? { @tuner.rejection }

spec fn is_within_limits(model: Model, plausible_step: PlausibleStep) -> Bool {
  model.delay <= 10_000 and plausible_step.after <= 1_000_000
}

spec fn is_valid(plausible_step: PlausibleStep) -> Bool {
  moves = plausible_step.moves
  1 <= plausible_step.after <= 1_000_000
    and (0.0 < moves.low <= moves.high or moves.low <= moves.high < 0.0)
}

spec fn is_allowed(delays: DelayRange, guess: Model) -> Bool {
  delays.shortest <= guess.delay <= delays.longest <= min(10_000, delays.shortest + 100)
}

// Whether the regulator's rules are the ones in these settings.
internal spec fn Regulator.follows(self, settings: Settings) -> Bool {
  pole = (-1.0 / settings.time_constant).exp()
  identical(@readings, settings.readings)
    and identical(@feedback.law.limits, settings.commands)
    and identical(@learner.gate.min_variation, settings.min_variation)
    and @learner.gate.window == settings.window()
    and @learner.candidates.delays == settings.delay_range()
    and @learner.model.order() == settings.guess.order()
    and @learner.model.command_weights.size == settings.guess.command_weights.size
    and identical(@feedback.law.pole, pole)
    and identical(@tuner.needs.pole, pole)
    and identical(@tuner.needs.plausible_step, settings.plausible_step)
    and identical(@tuner.needs.max_condition, settings.max_condition)
    and identical(@tuner.needs.max_sensitivity, settings.max_sensitivity)
    and @tuner.interval == settings.redesign_interval
}

internal spec fn Regulator.samples_since_design(self) -> Int { @tuner.elapsed }

internal spec fn Regulator.recent_commands(self) -> [F64] { @learner.gate.recent }

internal spec fn Regulator.is_redesign_owed(self) -> Bool { @tuner.is_redesign_owed }

internal spec fn Regulator.calm_samples(self) -> Int { @learner.gate.calm_for }

internal spec fn Regulator.is_paused(self) -> Bool { @learner.is_paused }

// A pause leaves no other mark until a step is taken, so only the last call before that counts.
spec fn Regulator.differs_only_in_pause(self, other: Regulator) -> Bool {
  identical(self, Regulator { ..other, learner: other.learner.with_pause(@is_paused()) })
}
