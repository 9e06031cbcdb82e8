// Changing the plausible step while the regulator runs.
import regulator { Model, Output, PlausibleStep, Range, Regulator, Settings }
import ./trial { Trial }

const narrow = PlausibleStep { after: 30, moves: Range(0.8, 2.0) }
const wide = PlausibleStep { after: 30, moves: Range(0.2, 5.0) }

// In 30 samples, a unit step moves it by 0.632 times its gain.
fn oven(gain: F64) -> Model { Model.lags(gain, [30.0], 2) }

fn settings_with(plausible_step: PlausibleStep) -> Settings {
  Settings {
    guess: oven(2.0),
    time_constant: 10.0,
    commands: Range(0.0, 100.0),
    readings: Range(-50.0, 500.0),
    plausible_step,
    min_variation: 2.0,
    redesign_interval: 10,
  }
}

// Stops just before the step of sample `end`. The guess has a gain of 2.
fn trial_at(end: Size, gain: F64 = 6.0, start: PlausibleStep = narrow) -> Trial {
  var trial = Trial(settings_with(start))
  trial.process.truth = oven(gain)
  trial.run_to(end)
  trial
}

// The samples from `start` on that reported a redesign.
fn Trial.redesigns_from(self, start: Size) -> List<Int> {
  var samples = List<Int>()
  for sample in start..@outputs.size {
    if @outputs[sample].redesign != :not_due { samples.push(sample) }
  }

  samples
}

test "with no call, an oven that's outside the plausible step is rejected for good" {
  trial = trial_at(600)
  rejected_at: List<Int> = [203, 213, 223, 233, 243]
  expect trial.redesigns_from(0)[..6] == rejected_at + [403]
  expect rejected_at.all(sample => trial.outputs[sample].redesign is :rejected(:implausible(_)))
  expect trial.outputs[244..=402].all(output => output.learning == :frozen)
  expect trial.readings[403].is_near(107.15, 0.02) and trial.readings[412].is_near(102.96, 0.02)
  expect trial.regulator.controller().model == oven(2.0)
}

test "a step that's set before any redesign acts as if it had been there from the start" {
  (start, later) = each((wide, narrow), (narrow, wide))
  var trial = trial_at(100, start: start)
  trial.regulator.set_plausible_step(later)
  trial.run_to(600)
  expect trial.outputs == trial_at(600, start: later).outputs
}

// At 208, the model has learned since the latest redesign, so one is owed already.
test "after an accepted redesign, the call neither causes a redesign nor cancels one" {
  var trial = trial_at(each(390, 208, 243), gain: 2.0)
  trial.regulator.set_plausible_step(wide)
  trial.run_to(600)
  expect trial.outputs == trial_at(600, gain: 2.0).outputs
  expect trial.redesigns_from(0).all(sample => trial.outputs[sample].redesign == :accepted)
}

test "an invalid step is refused in the same words as at the start, and makes no difference" {
  invalid = each(
    PlausibleStep { after: 30, moves: Range(-1.0, 5.0) },
    PlausibleStep { after: 30, moves: Range(F64.nan(), 5.0) },
    PlausibleStep { after: 30, moves: Range(5.0, 0.2) },
    PlausibleStep { ..wide, after: each(0, 1_000_001, 1_000_000_000_000) },
  )

  words = "plausible_step has to be a range that leaves out 0, after 1 to 1,000,000 samples"
  expect Regulator(settings_with(invalid), 40.0) fails error and "{error}" == words

  var trial = trial_at(390)
  expect trial.regulator.set_plausible_step(invalid) fails refusal and "{refusal}" == words
  trial.run_to(600)
  expect trial.outputs == trial_at(600).outputs
}

test "a step at the edge of what's valid is taken" {
  var running = Regulator(settings_with(narrow), 40.0)
  moved = oven(2.0).step_response(1)
  plausible_step = each(
    PlausibleStep { after: 1, moves: Range(moved, moved) },
    PlausibleStep { after: 1_000_000, moves: Range(1e-300, F64.infinity()) },
  )

  expect running.set_plausible_step(plausible_step) succeeds
}

// The first of these fits the oven and the latest model, but the guess's controller is in charge.
test "a step that rules out the controller in charge is refused, and makes no difference" {
  moves = each(Range(3.0, 5.0), Range(0.2, 1.2), Range(-5.0, -0.2))
  var trial = trial_at(390)
  expect trial.regulator.set_plausible_step(PlausibleStep {
    after: 30,
    moves,
  }) fails :rules_out_controller(:step_response(moved)) and moved.is_near(1.264, 0.001)

  trial.run_to(600)
  expect trial.outputs == trial_at(600).outputs
}

test "once another controller is in charge, a step can rule out the guess but not that one" {
  var trial = trial_at(390, start: wide)
  expect trial.regulator.set_plausible_step(narrow) fails :rules_out_controller(_)
  trial.regulator.set_plausible_step(PlausibleStep { after: 30, moves: Range(3.0, 5.0) })
  trial.run_to(600)
  expect trial.outputs == trial_at(600, start: wide).outputs
}
