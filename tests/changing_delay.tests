// An oven whose delay changes, under a regulator that's given a range for it.
import random
import regulator { DelayRange, Model, Output, PlausibleStep, Range, Regulator, Settings }
import ../helpers { Process }

fn oven(delay: Size = 10, gain: F64 = 2.0) -> Model { Model.lags(gain, [30.0], delay) }

fn settings_with(guess: Model = oven(), delays: DelayRange? = DelayRange(2, 20)) -> Settings {
  Settings {
    guess,
    delays,
    time_constant: 10.0,
    commands: Range(0.0, 100.0),
    readings: Range(-50.0, 500.0),
    plausible_step: PlausibleStep { after: 30, moves: Range(0.2, 5.0) },
    min_variation: 2.0,
    redesign_interval: 10,
  }
}

// A process and its regulator, which start at rest with a command of 40 and a reading of 100.
type Trial {
  process: Process,
  regulator: Regulator,
  // The setpoint is this much over 100 in every other run of 200 samples.
  rise: F64 = 10.0,
  // The standard deviation of the sensor's noise.
  noise: F64 = 0.0,
  rng: random.Rng = random.new(1),
  // These have an entry for each sample so far. The readings are the true ones.
  readings: List<F64> = [],
  outputs: List<Output> = [],
}

fn Trial.new(settings: Settings = settings_with()) -> Trial {
  Trial { process: Process { truth: settings.guess }, regulator: Regulator(settings, 40.0) }
}

fn Trial.setpoint(self, sample: Int) -> F64 { 100.0 + @rise * F64(sample / 200 % 2) }

// Stops just before the step of sample `end`.
fn Trial.run_to(edit self, end: Size) {
  for sample in @outputs.size..end {
    reading = 100.0 + @process.reading()
    output = @regulator.step(@setpoint(sample), reading + @noise * @rng.normal())
    @process.apply(output.command - 40.0)
    @readings.push(reading)
    @outputs.push(output)
  }
}

test "a move counts once it has come through the model's delay" {
  var trial = Trial()
  trial.run_to(212)
  expect trial.outputs[..=210].all(output => output.learning == :frozen)
  expect trial.outputs[211].learning == :learned
}

test "the window that's waited after a pause counts the longest delay" {
  (settings, learned_at) = each((settings_with(), 242), (settings_with(delays: none), 232))
  var trial = Trial(settings)
  trial.run_to(100)
  trial.regulator.pause_learning()
  trial.run_to(190)
  trial.regulator.resume_learning()
  trial.run_to(learned_at + 1)
  expect trial.outputs[211..learned_at].all(output => output.learning == :waiting)
  expect trial.outputs[learned_at].learning == :learned
}

test "the default memory is two windows that count the longest delay" {
  var trial = Trial(), twin = Trial(Settings { ..settings_with(), memory: 104.0 })
  trial.process.truth = oven(gain: 3.0)
  twin.process.truth = oven(gain: 3.0)
  trial.run_to(600)
  twin.run_to(600)
  expect trial.outputs == twin.outputs
}

test "a gap is bridged by a sloping line for as long as the longest delay calls for" {
  // After a long gap the readings are taken to have been level, so there's nothing to answer.
  (settings, longest_gap) = each((settings_with(), 52), (settings_with(delays: none), 42))
  gap = longest_gap + each(0, 1)
  var running = Regulator(settings, 40.0)
  _ = running.step(100.0, 100.0)
  for _ in 0..gap { expect running.step(100.0, F64.nan()) fails :bad_reading(_) }
  expect (running.step(105.0, 105.0).command == 40.0) == (gap > longest_gap)
}
