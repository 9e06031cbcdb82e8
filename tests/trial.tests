// A regulator in charge of a simulated process. Every test of the closed loop runs one of these.
import math { tau }
import random
import regulator { Model, Output, Regulator, Settings }
import ../helpers { Process, chosen_response }
import ./devices { Actuator, Loss, Noise, Override }

// Long enough for any response under `unit_settings` to finish.
pub const settling = 120

// The command and the reading that a process starts at rest with.
pub data Rest { command: F64, reading: F64 }

// The process turns from the guess into another, by equal steps over this many samples.
pub data Change { into: Model, at: Int = 2000, over: Int = 1 }

pub data Trial {
  settings: Settings,
  regulator: Regulator,
  // This works in departures from `rest`.
  process: Process,
  rest: Rest,
  change: Change? = none,
  // The height of a load that cycles every 20 samples, and that's added to the command.
  swing: F64 = 0.0,

  // For `run_to`, the setpoint is `rise` over `level` in every other run of `hold` samples.
  level: F64 = 100.0,
  rise: F64 = 10.0,
  hold: Int = 400,

  noise: Noise = :uniform(0.0),
  loss: Loss? = none,
  rng: random.Rng = random.new(1),

  override: Override? = none,
  actuator: Actuator = :exact,
  // What the actuator gave in the last sample, and its duty if it's pulsed.
  applied: F64,
  duty: F64 = 0.0,

  // The true reading at each sample so far.
  readings: List<F64> = [],
  // What the steps returned. Unless a reading has been lost, there's one for each sample.
  outputs: List<Output> = [],
  outputs_before_run: Size = 0,
}

// An oven that's at rest with a command of 40 and a reading of 100. Unless `truth` is given, it's
// just like the guess.
pub fn Trial.new(settings: Settings, truth: Model? = none) -> Trial {
  at_rest(Rest { command: 40.0, reading: 100.0 }, settings, truth)
}

// A process that's at rest with a command and a reading of 0, as `unit_settings` expect. Its
// sensor starts out perfect, but draws the same random numbers as one with normal noise and losses.
pub fn Trial.at_zero(settings: Settings, truth: Model? = none) -> Trial {
  trial = at_rest(Rest { command: 0.0, reading: 0.0 }, settings, truth)
  Trial { ..trial, level: 0.0, rise: 1.0, noise: :normal(0.0), loss: Loss.by_chance(0.0) }
}

fn at_rest(rest: Rest, settings: Settings, truth: Model?) -> Trial {
  Trial {
    settings,
    regulator: Regulator(settings, rest.command),
    process: Process { truth: truth else settings.guess },
    rest,
    applied: rest.command,
  }
}

pub fn Trial.paused(take self) -> Trial {
  var trial = self
  trial.regulator.pause_learning()
  trial
}

// The number of the sample that comes next, counting from 0.
pub fn Trial.sample(self) -> Size { @readings.size }

pub fn Trial.reading(self) -> F64 { @rest.reading + @process.reading() }

pub fn Trial.setpoint(self, sample: Int) -> F64 { @level + @rise * F64(sample / @hold % 2) }

// Follows the setpoints, and stops just before the step of sample `end`.
pub fn Trial.run_to(edit self, end: Size) {
  for sample in @sample()..end { _ = @step(@setpoint(sample)) }
}

// Returns the trial as it is just before the step of sample `end`.
pub fn Trial.after(take self, end: Size) -> Trial {
  var trial = self
  trial.run_to(end)
  trial
}

// Holds the setpoint for this many samples.
pub fn Trial.run(edit self, setpoint: F64, samples: Size = settling) {
  @outputs_before_run = @outputs.size
  for _ in 0..samples { _ = @step(setpoint) }
}

// What the steps have returned since the latest `run` began.
pub fn Trial.latest_outputs(self) -> [Output] { @outputs[@outputs_before_run..] }

pub fn Trial.run_without_readings(edit self, setpoint: F64, samples: Size) {
  usual = replace(edit @loss, Loss.by_chance(1.0))
  @run(setpoint, samples)
  @loss = usual
}

// Takes the setpoint up to 1 and back to 0.
pub fn Trial.cycle(edit self, times: Size) {
  for _ in 0..times {
    @run(1.0)
    @run(0.0)
  }
}

// Runs one more cycle, and returns how far its rise strayed from the chosen response.
pub fn Trial.departure(edit self) -> F64 {
  @run(1.0)
  chosen = chosen_response(@process.truth, @settings.time_constant, settling)
  var worst = 0.0
  for index, reading in @process.readings.last_items(settling) {
    worst = max(worst, (reading - chosen[index]).abs())
  }

  @run(0.0)
  worst
}

// Runs one sample, and returns none if its reading was lost. A test that has to act partway through
// a sample can call the two halves.
pub fn Trial.step(edit self, setpoint: F64) -> Output? {
  output = @ask_regulator(setpoint)
  @actuate()
  output
}

// The step has to fail if the reading is lost, and to succeed if it isn't.
pub fn Trial.ask_regulator(edit self, setpoint: F64) -> Output? {
  if @loss is some(loss) and loss.strikes(@sample(), edit @rng) {
    expect @regulator.step(setpoint, F64.nan()) fails :bad_reading(_)
    return none
  }

  output = @regulator.step(setpoint, @reading() + @noise.draw(edit @rng))
  @outputs.push(output)
  output
}

// Passes the command through any override and the actuator, and tells the regulator what they did.
pub fn Trial.actuate(edit self) {
  if @override is some(override) {
    @regulator.override(override.command(@regulator.command(), @applied))
  }

  @applied = @actuator.output(@regulator.command(), @sample(), edit @duty)
  if @actuator != :exact { @regulator.report_applied(@applied) }
  @apply(@applied)
}

// Gives the process this command, which ends the sample.
pub fn Trial.apply(edit self, command: F64) {
  sample = @sample()
  if @change is some(change) and change.at <= sample < change.at + change.over {
    share = F64(sample + 1 - change.at) / F64(change.over)
    @process.truth = part_way(@settings.guess, change.into, share)
  }

  load = @swing * (tau * F64(sample) / 20.0).sin()
  @readings.push(@reading())
  @process.apply(command - @rest.command + load)
}

// Only the command weights change gradually.
fn part_way(from: Model, into: Model, share: F64) -> Model {
  command_weights = List.filled_by(
    into.command_weights.size,
    age => (1.0 - share) * from.command_weights[age] + share * into.command_weights[age],
  )

  Model { ..into, command_weights }
}
