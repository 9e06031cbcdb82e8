// Pausing the learning, and resuming it.
import math { tau }
import regulator { Model, Regulator, Settings }
import ../helpers { Kind }
import ./setups { oven_settings, unit_settings }
import ./trial { Trial, settling }

// Its window is 35 samples.
fn oven(gain: F64 = 2.0) -> Model { Model.lags(gain, [30.0], 3) }

// The setpoint stays at `level` until a test moves it.
fn steady_trial(guess: Model, truth: Model, swing: F64 = 0.0) -> Trial {
  Trial { ..Trial(oven_settings(guess), truth), rise: 0.0, swing }
}

// The oven is twice as strong as the guess, and is 7 samples into a move that it's learning from.
fn learning_trial() -> Trial {
  var trial = steady_trial(oven(), oven(gain: 4.0))
  trial.run_to(200)
  trial.level = 110.0
  trial.run_to(207)
  trial
}

test "a load that cycles doesn't spoil a good controller while learning is paused" {
  truth = Model.lags(2.0, [30.0, 8.0], 2)
  var trial = steady_trial(truth, truth, swing: 15.0)
  trial.regulator.pause_learning()
  trial.run_to(3000)

  worst_error = trial.readings[1500..].map(reading => (reading - 100.0).abs()).max()
  expect worst_error is some(error) and error < 1.61
  expect trial.outputs.all(output => output.learning == :paused and output.redesign == :not_due)
  expect trial.regulator.model() == truth
}

test "a paused regulator goes on controlling, and learns from a move once it's resumed" {
  var trial = steady_trial(oven(), oven(gain: 4.0))
  trial.run_to(100)
  trial.regulator.pause_learning()
  trial.run_to(200)
  trial.level = 110.0
  trial.run_to(400)
  expect trial.readings[399].is_near(110.0, 0.01) and trial.outputs[399].model == oven()

  trial.regulator.resume_learning()
  trial.run_to(500)
  trial.level = 100.0
  trial.run_to(700)
  expect trial.outputs.find_where(output => output.learning == :learned) == 504
  expect trial.outputs[504].redesign == :accepted
  expect trial.outputs[699].model.step_response(10_000).is_near(4.0, 0.04)
}

test "a redesign that's owed comes at the first step after the pause that the spacing allows" {
  (resumed_at, redesigned_at) = each((300, 300), (210, 214))
  var trial = learning_trial()
  expect trial.outputs[204].redesign == :accepted
  expect trial.outputs[205..].all(output => output.learning == :learned)

  trial.regulator.pause_learning()
  trial.run_to(resumed_at)
  trial.regulator.resume_learning()
  trial.run_to(redesigned_at + 1)
  expect trial.outputs[205..redesigned_at].all(output => output.redesign == :not_due)
  expect trial.outputs[redesigned_at].redesign == :accepted
}

test "a pause with no step in it changes nothing, and nor does resuming while not paused" {
  var trial = learning_trial(), twin = learning_trial()
  trial.regulator.pause_learning()
  trial.regulator.pause_learning()
  trial.regulator.resume_learning()
  trial.run_to(210)
  trial.regulator.resume_learning()
  trial.run_to(700)
  twin.run_to(700)
  expect trial.outputs == twin.outputs
}

test "after a pause, learning waits for one window, even if a move is asked for" {
  var trial = steady_trial(oven(), oven(), swing: 15.0)
  trial.regulator.pause_learning()
  trial.run_to(1000)
  trial.regulator.resume_learning()
  trial.level = each(100.0, 110.0)
  trial.run_to(1036)
  expect trial.outputs[1000..1035].all(output => output.learning == :waiting)
  expect trial.outputs[1035].learning == :learned
}

// A window is 26 samples here, and a gap of up to 2 is too short to start a wait of its own.
test "missed samples count as part of a pause, and of the window after it" {
  truth = Kind.slow.model()
  var trial = Trial.at_zero(unit_settings(truth))
  trial.run(0.0)
  trial.run(1.0, 3)

  (is_lost_in_pause, missed_after) = each((true, 0), (true, 1), (false, 1), (false, 2))
  trial.regulator.pause_learning()
  if is_lost_in_pause { trial.run_without_readings(1.0, 1) } else { trial.run(1.0, 1) }
  trial.regulator.resume_learning()
  trial.run_without_readings(1.0, missed_after)

  for sample in missed_after..30 {
    learning = trial.step(F64(sample % 2))?.learning
    expect learning == if sample < 26 { :waiting } else { :learned }
  }
}

type Period = Int where 2 <= it <= 100
type Length = Int where 1 <= it <= 200

test "a load that's only on in a pause leaves the chosen response as it was" (
  kind: Kind,
  period: Period,
  length: Length,
  height: i8,
) {
  truth = kind.model()
  var trial = Trial.at_zero(unit_settings(truth))
  trial.cycle(1)
  trial.regulator.pause_learning()
  for sample in 0..length {
    trial.process.load = F64(height) / 25.0 * (tau * F64(sample) / F64(period)).cos()
    trial.run(0.0, 1)
  }

  trial.process.load = 0.0
  trial.regulator.resume_learning()
  trial.run(0.0, 2 * settling)
  expect trial.departure() < 0.03
}

type Call = step(i8, i8) | miss | override(i8)

test "a paused regulator gives the commands of one that never redesigns" (
  kind: Kind,
  calls: List<Call>,
) {
  settings = unit_settings(kind.model())
  var paused = Regulator(settings, 0.0)
  var fixed = Regulator(Settings { ..settings, redesign_interval: 1_000_000 }, 0.0)
  paused.pause_learning()

  // The calls are repeated, so that a short list outlasts the wait at the start.
  for call in List.filled(12, calls).join([]) {
    make_call(edit paused, call)
    make_call(edit fixed, call)
    expect paused.command() == fixed.command()
  }
}

fn make_call(edit running: Regulator, call: Call) {
  match call {
    :step(setpoint, reading) => _ = running.step(F64(setpoint) / 10.0, F64(reading) / 10.0)
    :miss => expect running.step(0.0, F64.nan()) fails :bad_reading(_)
    :override(command) => running.override(F64(command) / 10.0)
  }
}
