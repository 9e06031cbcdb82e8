// Actuators that only follow the command on average, and whose caller reports what they really got.
import random
import regulator { BadCommand, Model, PlausibleStep, Range, Regulator, Settings }
import ../helpers { with_gain }
import ./devices { Actuator, Loss, Override }
import ./measures { controller_gain, mean_reading }
import ./setups { oven_settings }
import ./trial { Trial }

fn slow_oven() -> Settings {
  Settings {
    ..oven_settings(Model.lags(2.0, [300.0], 2), 100.0),
    plausible_step: PlausibleStep { after: 300, moves: Range(0.2, 5.0) },
  }
}

test "under a relay, the reading ripples around the setpoint and the model learns the gain" {
  (settings, actuator, ripple) = each(
    (slow_oven(), Actuator.staged(100.0), 1.5),
    (slow_oven(), Actuator.staged(25.0), 0.5),
    (oven_settings(Model.lags(2.0, [30.0, 5.0])), Actuator.pulsed(10), 4.0),
  )

  gain = each(2.0, 3.0)
  truth = with_gain(settings.guess, gain / 2.0)
  trial = Trial { ..Trial(settings, truth), actuator, rise: 0.0 }.after(20_000)
  expect mean_reading(trial).is_near(100.0, 0.2)
    and controller_gain(trial).is_near(gain, 0.05 * gain)
  expect trial.readings[10_000..].all(reading => reading.is_near(100.0, ripple))
}

test "a relay or a staged actuator holds any setpoint that it can on average" {
  set_time_limit(120s)
  var rng = random.new(each(0..50))
  time_constant = 10.0 + 20.0 * rng.float()
  main_lag: List<F64> = [time_constant * (1.0 + 4.0 * rng.float())]
  guess =
    Model.lags(2.0, main_lag + List.filled(rng.below(2), 2.0 + 6.0 * rng.float()), rng.below(6))
  actuator = each(Actuator.staged(100.0), :staged(50.0), :staged(20.0), :pulsed(4), :pulsed(10))

  // That takes a command of 5 to 95 on average.
  level = 30.0 + 180.0 * rng.float()
  settings = Settings {
    ..oven_settings(guess, time_constant),
    plausible_step: PlausibleStep { after: 30, moves: Range(0.1, 5.0) },
    redesign_interval: 100,
  }

  trial = Trial { ..Trial(settings), actuator, level, rise: 0.0 }.after(8000)
  expect mean_reading(trial).is_near(level, 0.2)
}

test "a relay or a staged actuator holds the setpoint when readings are lost too" {
  loss = each(Loss.last_of(1, 10), :last_of(1, 2), :last_of(9, 10))
  actuator = each(Actuator.staged(100.0), :staged(25.0), :pulsed(10))
  trial = Trial { ..Trial(slow_oven()), actuator, loss, rise: 0.0 }.after(8000)
  expect mean_reading(trial).is_near(100.0, 0.2)
}

test "a staged heater doesn't wind up in a large move, out of reach or under manual control" {
  var trial = Trial(oven_settings(Model.lags(2.0, [60.0], 2)))
  (trial.actuator, trial.level, trial.rise) = (:staged(5.0), 150.0, 0.0)
  trial.run_to(500)
  expect trial.process.readings.all(rise => rise < 50.5)

  (trial.level, trial.override) = each((400.0, none), (150.0, Override.manual(88.0)))
  trial.run_to(1000)
  (trial.level, trial.override) = (150.0, none)
  trial.run_to(1500)
  rises = trial.process.readings[1000..]
  expect rises.all(rise => rise > 49.5) and rises[120..].all(rise => rise < 50.5)
}

test "a report has to be in the actuator's range, and leaves the command alone" {
  var running = Regulator(slow_oven(), 40.0)
  running.report_applied(each(0.0, 100.0))
  expect running.report_applied(each(-1.0, 100.1, F64.nan())) fails BadCommand { .. }
  expect running.command() == 40.0
}

fn oven() -> Trial { Trial(oven_settings(Model.lags(2.0, [30.0], 2))) }

test "nothing is learned from an actuator that's reported to be stuck" {
  trial = Trial { ..oven(), actuator: :stuck(40.0) }.after(800)
  expect trial.outputs.all(output => output.learning == :frozen and output.redesign == :not_due)
  expect trial.outputs[799].command == 100.0
}

test "an override cancels a report that came before it" {
  var trial = oven().after(100), twin = oven().after(100)
  for sample in 100..200 {
    _ = trial.ask_regulator(trial.setpoint(sample))
    trial.regulator.report_applied(100.0)
    trial.regulator.override(60.0)
    trial.apply(60.0)
  }

  twin.override = :manual(60.0)
  twin.run_to(200)
  twin.override = none
  expect trial.after(800).outputs == twin.after(800).outputs
}

test "a report stands through a step that fails" {
  start = Trial { ..oven(), actuator: :staged(25.0), loss: Loss.last_of(1, 10) }
  var trial = copy start
  for sample in 0..2000 {
    has_failed = trial.ask_regulator(trial.setpoint(sample)) is none
    if has_failed { trial.apply(trial.applied) } else { trial.actuate() }
  }

  expect trial.outputs.size == 1800 and trial.outputs == start.after(2000).outputs
}
