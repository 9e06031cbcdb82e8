// Pausing the learning, and resuming it.
import math { tau }
import regulator { Model, Output, PlausibleStep, Range, Regulator, Settings }
import ../helpers { Kind, Process }
import ./plant { settings_for }

// A process and its regulator, which start at rest with a command of 40 and a reading of 100.
type Trial {
  process: Process,
  regulator: Regulator,
  setpoint: F64 = 100.0,
  // The height of a load that cycles every 20 samples.
  swing: F64 = 0.0,
  // These have an entry for each sample so far.
  readings: List<F64> = [],
  outputs: List<Output> = [],
}

fn Trial.new(guess: Model, truth: Model, swing: F64 = 0.0) -> Trial {
  settings = Settings {
    guess,
    time_constant: 10.0,
    commands: Range(0.0, 100.0),
    readings: Range(-50.0, 500.0),
    plausible_step: PlausibleStep { after: 30, moves: Range(0.2, 5.0) },
    min_variation: 2.0,
    redesign_interval: 10,
  }

  Trial { process: Process { truth }, regulator: Regulator(settings, 40.0), swing }
}

// Stops just before the step of sample `end`.
fn Trial.run_to(edit self, end: Size) {
  for sample in @outputs.size..end {
    reading = 100.0 + @process.reading()
    output = @regulator.step(@setpoint, reading)
    load = @swing * (tau * F64(sample) / 20.0).sin()
    @process.apply(output.command - 40.0 + load)
    @readings.push(reading)
    @outputs.push(output)
  }
}

fn oven(gain: F64 = 2.0) -> Model { Model.lags(gain, [30.0], 3) }

// The oven is twice as strong as the guess, and is 7 samples into a move that it's learning from.
fn learning_trial() -> Trial {
  var trial = Trial(oven(), oven(gain: 4.0))
  trial.run_to(200)
  trial.setpoint = 110.0
  trial.run_to(207)
  trial
}

test "a load that cycles doesn't spoil a good controller while learning is paused" {
  truth = Model.lags(2.0, [30.0, 8.0], 2)
  var trial = Trial(truth, truth, swing: 15.0)
  trial.regulator.pause_learning()
  trial.run_to(3000)

  worst_error = trial.readings[1500..].map(reading => (reading - 100.0).abs()).max()
  expect worst_error is some(error) and error < 1.61
  expect trial.outputs.all(output => output.learning == :paused and output.redesign == :not_due)
  expect trial.regulator.model() == truth
}

test "a paused regulator goes on controlling, and learns from a move once it's resumed" {
  var trial = Trial(oven(), oven(gain: 4.0))
  trial.run_to(100)
  trial.regulator.pause_learning()
  trial.run_to(200)
  trial.setpoint = 110.0
  trial.run_to(400)
  expect trial.readings[399].is_near(110.0, 0.01) and trial.outputs[399].model == oven()

  trial.regulator.resume_learning()
  trial.run_to(500)
  trial.setpoint = 100.0
  trial.run_to(700)
  expect trial.outputs.find_where(output => output.learning == :learned) == 504
  expect trial.outputs[504].redesign == :accepted
  expect trial.outputs[699].model.step_response(10_000).is_near(4.0, 0.04)
}

test "a redesign that's owed comes at the first step after the pause that the spacing allows" {
  (resumed_at, redesigned_at) = each((300, 300), (210, 214))
  var trial = learning_trial()
  expect trial.outputs[204].redesign == :accepted
  expect trial.outputs[205..].all(output => output.learning == :learned)

  trial.regulator.pause_learning()
  trial.run_to(resumed_at)
  trial.regulator.resume_learning()
  trial.run_to(redesigned_at + 1)
  expect trial.outputs[205..redesigned_at].all(output => output.redesign == :not_due)
  expect trial.outputs[redesigned_at].redesign == :accepted
}

test "a pause with no step in it changes nothing, and nor does resuming while not paused" {
  var trial = learning_trial(), twin = learning_trial()
  trial.regulator.pause_learning()
  trial.regulator.pause_learning()
  trial.regulator.resume_learning()
  trial.run_to(210)
  trial.regulator.resume_learning()
  trial.run_to(700)
  twin.run_to(700)
  expect trial.outputs == twin.outputs
}

type Call = step(i8, i8) | miss | override(i8)

test "a paused regulator gives the commands of one that never redesigns" (
  kind: Kind,
  calls: List<Call>,
) {
  settings = settings_for(kind.model())
  var paused = Regulator(settings, 0.0)
  var fixed = Regulator(Settings { ..settings, redesign_interval: 1_000_000 }, 0.0)
  paused.pause_learning()

  // The calls are repeated, so that a short list outlasts the wait at the start.
  for call in List.filled(12, calls).join([]) {
    make_call(edit paused, call)
    make_call(edit fixed, call)
    expect paused.command() == fixed.command()
  }
}

fn make_call(edit running: Regulator, call: Call) {
  match call {
    :step(setpoint, reading) => _ = running.step(F64(setpoint) / 10.0, F64(reading) / 10.0)
    :miss => expect running.step(0.0, F64.nan()) fails :bad_reading(_)
    :override(command) => running.override(F64(command) / 10.0)
  }
}
