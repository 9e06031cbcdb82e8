// An oven whose delay changes, under a regulator that's given a range for it.
import random
import regulator { DelayRange, Model, Regulator, Settings }
import ./setups { oven_settings }
import ./trial { Trial }

fn oven(delay: Size = 10, gain: F64 = 2.0) -> Model { Model.lags(gain, [30.0], delay) }

fn settings_with(guess: Model = oven(), delays: DelayRange? = DelayRange(2, 20)) -> Settings {
  Settings { ..oven_settings(guess), delays }
}

fn oven_trial(settings: Settings = settings_with()) -> Trial {
  Trial { ..Trial(settings), hold: 200 }
}

test "a move counts once it has come through the model's delay" {
  var trial = oven_trial()
  trial.run_to(212)
  expect trial.outputs[..=210].all(output => output.learning == :frozen)
  expect trial.outputs[211].learning == :learned
}

test "the window that's waited after a pause counts the longest delay" {
  (settings, learned_at) = each((settings_with(), 242), (settings_with(delays: none), 232))
  var trial = oven_trial(settings)
  trial.run_to(100)
  trial.regulator.pause_learning()
  trial.run_to(190)
  trial.regulator.resume_learning()
  trial.run_to(learned_at + 1)
  expect trial.outputs[211..learned_at].all(output => output.learning == :waiting)
  expect trial.outputs[learned_at].learning == :learned
}

test "the default memory is two windows that count the longest delay" {
  var trial = oven_trial(), twin = oven_trial(Settings { ..settings_with(), memory: 104.0 })
  trial.process.truth = oven(gain: 3.0)
  twin.process.truth = oven(gain: 3.0)
  trial.run_to(600)
  twin.run_to(600)
  expect trial.outputs == twin.outputs
}

test "a gap is bridged by a sloping line for as long as the longest delay calls for" {
  // After a long gap the readings are taken to have been level, so there's nothing to answer.
  (settings, longest_gap) = each((settings_with(), 52), (settings_with(delays: none), 42))
  gap = longest_gap + each(0, 1)
  var running = Regulator(settings, 40.0)
  _ = running.step(100.0, 100.0)
  for _ in 0..gap { expect running.step(100.0, F64.nan()) fails :bad_reading(_) }
  expect (running.step(105.0, 105.0).command == 40.0) == (gap > longest_gap)
}

// The mean distance of the true reading from the setpoint, over samples 2,000 to 2,999.
fn Trial.error(self) -> F64 {
  var total = 0.0
  for sample in 2000..3000 { total += (@readings[sample] - @setpoint(sample)).abs() }
  total / 1000.0
}

// Runs all 3,000 samples, with a process that turns into `changed` at sample 500.
fn Trial.run_with_change(edit self, changed: Model) {
  @run_to(500)
  @process.truth = changed
  @run_to(3000)
}

fn Trial.delays(self) -> (Size, Size) {
  (@regulator.model().delay, @regulator.controller().model.delay)
}

test "the response comes back after the oven's delay changes" {
  (delay, limit) = each((4, 0.80), (14, 1.35), (20, 1.68))
  var trial = oven_trial()
  trial.run_with_change(oven(delay))
  expect trial.error() < limit and trial.delays() == (delay, delay)
}

test "a wrong delay and a wrong gain are learned together" {
  var trial = oven_trial()
  trial.process.truth = oven(16, gain: 4.0)
  trial.run_to(3000)
  expect trial.error() < 1.46 and trial.regulator.model().delay == 16
  expect trial.regulator.model().step_response(10_000).is_near(4.0, 0.08)
}

test "a change of delay is followed with two lags, and with an integrator" {
  (guess, delay, limit) =
    each((Model.lags(2.0, [30.0, 8.0], 4), 12, 1.79), (Model.integrator(0.05, 10), 16, 1.46))
  var trial = oven_trial(settings_with(guess))
  trial.run_with_change(Model { ..guess, delay })
  expect trial.error() < limit
}

test "noise doesn't spoil the response of a good guess" {
  var trial = oven_trial()
  trial.noise = :normal(0.05)
  trial.rng = random.new(each(0..20))
  trial.run_to(3000)
  expect trial.error() < 1.13 and trial.readings.all(reading => 99.5 <= reading <= 110.5)
}

test "a new delay isn't learned at a steady setpoint" {
  var trial = oven_trial()
  trial.rise = 0.0
  trial.run_with_change(oven(14))
  expect trial.outputs.all(output => output.learning == :frozen and output.model == oven())
}

test "a new delay isn't learned in a pause" {
  var trial = oven_trial()
  trial.run_to(400)
  trial.regulator.pause_learning()
  trial.run_with_change(oven(14))
  expect trial.outputs.all(output => output.model.delay == 10) and trial.delays() == (10, 10)
}

test "a new delay reaches the commands only by a redesign" {
  var trial = oven_trial(Settings { ..settings_with(), redesign_interval: 1_000_000 })
  var twin = oven_trial(Settings { ..settings_with(delays: none), redesign_interval: 1_000_000 })
  trial.run_with_change(oven(4))
  twin.run_with_change(oven(4))
  expect trial.delays() == (4, 10)
  for sample, output in trial.outputs {
    expect output.command.is_near(twin.outputs[sample].command, 1e-6)
  }
}

test "a range of just the guess's delay changes no output" {
  var trial = oven_trial(settings_with(delays: DelayRange(10, 10)))
  var twin = oven_trial(settings_with(delays: none))
  changed = oven(each(4, 14, 20))
  trial.run_with_change(changed)
  twin.run_with_change(changed)
  expect trial.outputs == twin.outputs
}

test "any delay of the range is found, even at the ends of the widest one" {
  (from, to) = each((10, 0), (10, 100), (100, 0), (90, 45))
  var trial = oven_trial(settings_with(oven(from), DelayRange(0, 100)))
  trial.noise = :normal(each(0.0, 0.05))
  trial.run_with_change(oven(to))

  // A step of 10 leaves an error of 105 in all, plus 10 for each sample of delay, every 200
  // samples.
  best = (105.0 + 10.0 * F64(to)) / 200.0
  expect trial.error() < 1.1 * best and trial.delays() == (to, to)
}

test "a delay just outside the range gets the nearest end, and none gets out of the range" {
  (delay, nearest) = each((7, 8), (13, 12), (0, none), (40, none))
  var trial = oven_trial(settings_with(delays: DelayRange(8, 12)))
  trial.run_with_change(oven(delay))
  expect trial.outputs.all(output => 8 <= output.model.delay <= 12)
  if nearest is some(end) { expect trial.delays() == (end, end) }
}

test "if a new delay's redesign is rejected, the model keeps it and the controller keeps its own" {
  // The sensitivity grows with the delay.
  limit = Regulator(settings_with(), 40.0).controller().sensitivity + 0.01
  var trial = oven_trial(Settings { ..settings_with(), max_sensitivity: limit })
  trial.process.truth = oven(13)
  trial.run_to(3000)
  expect trial.regulator.rejection() is some(:fragile(_))
  expect trial.regulator.model().delay == 13 and trial.regulator.controller().model.delay < 13
  expect trial.readings[2999].is_near(100.0, 0.1)
}

test "a move counts once it has come through a delay that was learned" {
  delay = each(4, 20)
  var trial = oven_trial()
  trial.run_with_change(oven(delay))
  expect trial.outputs[2800..=2800 + delay].all(output => output.learning == :frozen)
  expect trial.outputs[2801 + delay].learning == :learned
}

test "a delay that jumps by more than a time constant is found in slight noise" {
  var trial = oven_trial(settings_with(Model.lags(2.0, [7.0]), DelayRange(0, 15)))
  trial.noise = :normal(0.03)
  trial.rng = random.new(each(0..10))
  trial.run_to(900)
  trial.process.truth.delay = 13
  trial.run_to(1400)
  expect trial.delays() == (13, 13)
}

test "a new delay is found even in noise that keeps the commands varying" {
  var trial = oven_trial()
  trial.noise = :normal(0.5)
  trial.rng = random.new(each(0..10))
  delay = each(6, 18)
  trial.run_with_change(oven(delay))
  expect (trial.regulator.model().delay - delay).abs() <= 1
}
