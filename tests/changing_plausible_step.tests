// Changing the plausible step while the regulator runs.
import regulator { Model, Output, PlausibleStep, Range, Regulator, Settings }
import ../helpers { Process }
import ./setups { oven_settings }
import ./trial { Trial }

const narrow = PlausibleStep { after: 30, moves: Range(0.8, 2.0) }
const wide = PlausibleStep { after: 30, moves: Range(0.2, 5.0) }
const too_narrow = PlausibleStep { after: 30, moves: Range(0.8, 3.0) }

// In 30 samples, a unit step moves it by 0.632 times its gain.
fn oven(gain: F64) -> Model { Model.lags(gain, [30.0], 2) }

fn settings_with(plausible_step: PlausibleStep) -> Settings {
  Settings { ..oven_settings(oven(2.0)), plausible_step }
}

// Stops just before the step of sample `end`. The guess has a gain of 2.
fn trial_at(end: Size, gain: F64 = 6.0, start: PlausibleStep = narrow) -> Trial {
  var trial = Trial { ..Trial(settings_with(start), oven(gain)), hold: 200 }
  trial.run_to(end)
  trial
}

// The samples from `start` on that reported a redesign.
fn Trial.redesigns_from(self, start: Size) -> List<Int> {
  var samples = List<Int>()
  for sample in start..@outputs.size {
    if @outputs[sample].redesign != :not_due { samples.push(sample) }
  }

  samples
}

test "with no call, an oven that's outside the plausible step is rejected for good" {
  trial = trial_at(600)
  rejected_at: List<Int> = [203, 213, 223, 233, 243]
  expect trial.redesigns_from(0)[..6] == rejected_at + [403]
  expect rejected_at.all(sample => trial.outputs[sample].redesign is :rejected(:implausible(_)))
  expect trial.outputs[244..=402].all(output => output.learning == :frozen)
  expect trial.readings[403].is_near(107.15, 0.02) and trial.readings[412].is_near(102.96, 0.02)
  expect trial.regulator.controller().model == oven(2.0)
}

test "a step that's set before any redesign acts as if it had been there from the start" {
  (start, later) = each((wide, narrow), (narrow, wide))
  var trial = trial_at(100, start: start)
  trial.regulator.set_plausible_step(later)
  trial.run_to(600)
  expect trial.outputs == trial_at(600, start: later).outputs
}

// At 208, the model has learned since the latest redesign, so one is owed already.
test "after an accepted redesign, the call neither causes a redesign nor cancels one" {
  var trial = trial_at(each(390, 208, 243), gain: 2.0)
  trial.regulator.set_plausible_step(wide)
  trial.run_to(600)
  expect trial.outputs == trial_at(600, gain: 2.0).outputs
  expect trial.redesigns_from(0).all(sample => trial.outputs[sample].redesign == :accepted)
}

test "an invalid step is refused in the same words as at the start, and makes no difference" {
  invalid = each(
    PlausibleStep { after: 30, moves: Range(-1.0, 5.0) },
    PlausibleStep { after: 30, moves: Range(F64.nan(), 5.0) },
    PlausibleStep { after: 30, moves: Range(5.0, 0.2) },
    PlausibleStep { ..wide, after: each(0, 1_000_001, 1_000_000_000_000) },
  )

  words = "plausible_step has to be a range that leaves out 0, after 1 to 1,000,000 samples"
  expect Regulator(settings_with(invalid), 40.0) fails error and "{error}" == words

  var trial = trial_at(390)
  expect trial.regulator.set_plausible_step(invalid) fails refusal and "{refusal}" == words
  trial.run_to(600)
  expect trial.outputs == trial_at(600).outputs
}

test "a step at the edge of what's valid is taken" {
  var running = Regulator(settings_with(narrow), 40.0)
  moved = oven(2.0).step_response(1)
  plausible_step = each(
    PlausibleStep { after: 1, moves: Range(moved, moved) },
    PlausibleStep { after: 1_000_000, moves: Range(1e-300, F64.infinity()) },
  )

  expect running.set_plausible_step(plausible_step) succeeds
}

// The first of these fits the oven and the latest model, but the guess's controller is in charge.
test "a step that rules out the controller in charge is refused, and makes no difference" {
  moves = each(Range(3.0, 5.0), Range(0.2, 1.2), Range(-5.0, -0.2))
  var trial = trial_at(390)
  expect trial.regulator.set_plausible_step(PlausibleStep {
    after: 30,
    moves,
  }) fails :rules_out_controller(:step_response(moved)) and moved.is_near(1.264, 0.001)

  trial.run_to(600)
  expect trial.outputs == trial_at(600).outputs
}

test "once another controller is in charge, a step can rule out the guess but not that one" {
  var trial = trial_at(390, start: wide)
  expect trial.regulator.set_plausible_step(narrow) fails :rules_out_controller(_)
  trial.regulator.set_plausible_step(PlausibleStep { after: 30, moves: Range(3.0, 5.0) })
  trial.run_to(600)
  expect trial.outputs == trial_at(600, start: wide).outputs
}

test "a wider step gets the rejected model accepted without another move" {
  var trial = trial_at(390)
  before = copy trial.regulator
  trial.regulator.set_plausible_step(wide)
  expect trial.regulator.rejection() is some(why) and before.rejection() == why
  expect trial.regulator.controller().model == oven(2.0)
  expect trial.regulator.model() == before.model() and trial.regulator.command() == before.command()

  trial.run_to(391)
  expect trial.outputs[390].learning == :frozen and trial.outputs[390].redesign == :accepted
  expect trial.regulator.rejection() is none
  expect trial.regulator.controller().model.step_response(10_000).is_near(6.0, 0.06)

  trial.run_to(600)
  expect trial.redesigns_from(391)[0] == 403
  expect trial.readings[403].is_near(109.05, 0.02) and trial.readings[412].is_near(103.68, 0.02)
}

test "a step that still leaves the model out gets it rejected just once more" {
  var trial = trial_at(390)
  trial.regulator.set_plausible_step(each(too_narrow, narrow))
  trial.run_to(600)
  expect trial.outputs[390].redesign is :rejected(:implausible(:step_response(moved)))
    and moved.is_near(3.79, 0.01)
  expect trial.redesigns_from(391)[0] == 403

  twin = trial_at(600)
  expect trial.outputs.map(output => (output.command, output.model, output.learning))
    == twin.outputs.map(output => (output.command, output.model, output.learning))
}

test "the model is judged after the new number of samples" {
  var trial = trial_at(390)
  trial.regulator.set_plausible_step(PlausibleStep { after: 10, moves: Range(0.5, 2.0) })
  trial.run_to(391)
  expect trial.outputs[390].redesign == :accepted
  expect trial.outputs[390].model.step_response(10).is_near(1.70, 0.01)
}

test "the try that a new step earns outlasts a step that fails" {
  var trial = trial_at(390)
  trial.regulator.set_plausible_step(wide)
  expect trial.regulator.step(110.0, F64.nan()) fails :bad_reading(_)
  trial.actuate()
  expect trial.step(110.0)?.redesign is some(:accepted)
}

test "of several calls, the last one that succeeded counts" {
  invalid = PlausibleStep { after: 30, moves: Range(-1.0, 5.0) }
  rules_out_guess = PlausibleStep { after: 30, moves: Range(3.0, 5.0) }
  (second, in_force) = each((too_narrow, too_narrow), (invalid, wide), (rules_out_guess, wide))

  var trial = trial_at(390), twin = trial_at(390)
  trial.regulator.set_plausible_step(wide)
  trial.regulator.set_plausible_step(second) catch _ { expect second != too_narrow }
  twin.regulator.set_plausible_step(in_force)
  trial.run_to(600)
  twin.run_to(600)
  expect trial.outputs == twin.outputs
}

test "the try that a new step earns keeps its distance from the redesigns before and after it" {
  var trial = trial_at(398)
  trial.regulator.set_plausible_step(too_narrow)
  trial.run_to(399)
  trial.regulator.set_plausible_step(wide)
  trial.run_to(420)
  expect trial.redesigns_from(244) == [398, 408, 418]
  expect trial.outputs[403].learning == :learned and trial.outputs[408].redesign == :accepted
}

test "a call before every step gets a try in each interval, until one is accepted" {
  var trial = trial_at(300)
  for sample in 300..400 {
    trial.regulator.set_plausible_step(if sample < 325 { too_narrow } else { wide })
    trial.run_to(sample + 1)
  }

  expect trial.redesigns_from(244) == [300, 310, 320, 330]
  expect trial.outputs[330].redesign == :accepted
}

test "the try that a new step earns waits for the end of a pause" {
  var trial = trial_at(300)
  is_set_first = each(true, false)
  if is_set_first { trial.regulator.set_plausible_step(wide) }
  trial.regulator.pause_learning()
  if not is_set_first { trial.regulator.set_plausible_step(wide) }
  trial.run_to(350)
  expect trial.outputs[349].learning == :paused and trial.regulator.controller().model == oven(2.0)

  trial.regulator.resume_learning()
  trial.run_to(400)
  expect trial.redesigns_from(244) == [350] and trial.outputs[350].redesign == :accepted
}

test "a model that another check rejects is still rejected under a wider step" {
  guess = Regulator(settings_with(narrow), 40.0).controller()
  settings = Settings { ..settings_with(narrow), max_sensitivity: guess.sensitivity * 1.001 }
  var trial = Trial { ..Trial(settings, Model.lags(6.0, [300.0], 2)), hold: 200 }
  trial.run_to(390)
  trial.regulator.set_plausible_step(wide)
  trial.run_to(391)
  expect trial.outputs[390].redesign is :rejected(:fragile(_))

  // Any rejection earns another try.
  trial.regulator.set_plausible_step(wide)
  trial.run_to(401)
  expect trial.outputs[400].redesign is :rejected(:fragile(_))
}

type Gain = Int where 1 <= it <= 9
type Length = Int where 1 <= it <= 80
type Action = run(Length) | move | miss | set(Gain, Gain) | become(Gain) | pause | resume

// The rules for redesigns, worked out from nothing but what the caller has done and been told.
data Expected {
  in_force: PlausibleStep,
  // The samples until a redesign may come.
  wait: Int = 10,
  is_owed: Bool = false,
  is_rejected: Bool = false,
  is_paused: Bool = false,
}

fn Expected.check(edit self, output: Output) {
  @wait -= 1
  if output.learning == :learned { @is_owed = true }
  is_due = @is_owed and @wait <= 0 and not @is_paused
  expect (output.redesign != :not_due) == is_due
  if not is_due { return }

  expect (output.redesign is :rejected(:implausible(_))) != is_plausible(output.model, @in_force)
  @wait = 10
  @is_owed = false
  @is_rejected = output.redesign != :accepted
}

fn is_plausible(model: Model, plausible_step: PlausibleStep) -> Bool {
  var process = Process { truth: model }
  for _ in 0..model.delay + plausible_step.after { process.apply(1.0) }
  plausible_step.moves.has(process.reading())
}

test "through any calls, redesigns come when they're owed and go by the step in force" (
  actions: List<Action>,
) {
  // It starts just after a rejection.
  var trial = trial_at(244), expected = Expected { in_force: narrow, is_rejected: true }
  var setpoint = 110.0
  for action in actions {
    match action {
      :run(samples) => for _ in 0..samples {
        expected.check(trial.step(setpoint) else panic("no reading is lost"))
      }
      :move => setpoint = 210.0 - setpoint
      :miss => {
        expect trial.regulator.step(setpoint, F64.nan()) fails :bad_reading(_)
        trial.actuate()
        expected.wait -= 1
      }
      :set(low, high) => {
        given = PlausibleStep { after: 30, moves: Range(F64(low - 1) / 4.0, F64(high)) }
        is_taken = low > 1 and is_plausible(trial.regulator.controller().model, given)
        if not is_taken {
          expect trial.regulator.set_plausible_step(given) fails _
          continue
        }

        trial.regulator.set_plausible_step(given)
        expected.in_force = given
        if expected.is_rejected { expected.is_owed = true }
      }
      :become(gain) => trial.process.truth = oven(F64(gain))
      :pause | :resume => {
        expected.is_paused = action is :pause
        if action is :pause {
          trial.regulator.pause_learning()
        } else {
          trial.regulator.resume_learning()
        }
      }
    }

    expect is_plausible(trial.regulator.controller().model, expected.in_force)
  }
}
