// Actuators that only follow the command on average, and whose caller reports what they really got.
import random
import regulator { BadCommand, Model, PlausibleStep, Range, Regulator, Settings }
import ../helpers { Process }
import ./plant { with_gain }
import ./scenario { Actuator, Loss, Scenario }
import ./setups { oven_settings }

fn slow_oven() -> Settings {
  Settings {
    ..oven_settings(Model.lags(2.0, [300.0], 2), 100.0),
    plausible_step: PlausibleStep { after: 300, moves: Range(0.2, 5.0) },
  }
}

test "the reading ripples around the setpoint, and the model learns from what was applied" {
  (settings, actuator, ripple) = each(
    (slow_oven(), Actuator.staged(100.0), 1.5),
    (slow_oven(), Actuator.staged(25.0), 0.5),
    (oven_settings(Model.lags(2.0, [30.0, 5.0])), Actuator.pulsed(10), 4.0),
  )

  gain = each(2.0, 3.0)
  truth = with_gain(settings.guess, gain / 2.0)
  run = Scenario { settings, truth, actuator, rise: 0.0, samples: 20_000 }.run()
  expect run.mean().is_near(100.0, 0.2) and run.controller_gain().is_near(gain, 0.05 * gain)
  expect run.readings[10_000..].all(reading => reading.is_near(100.0, ripple))
}

test "any such actuator holds any setpoint that it can on average" {
  set_time_limit(120s)
  var rng = random.new(each(0..50))
  time_constant = 10.0 + 20.0 * rng.float()
  main_lag: List<F64> = [time_constant * (1.0 + 4.0 * rng.float())]
  guess =
    Model.lags(2.0, main_lag + List.filled(rng.below(2), 2.0 + 6.0 * rng.float()), rng.below(6))
  actuator = each(Actuator.staged(100.0), :staged(50.0), :staged(20.0), :pulsed(4), :pulsed(10))

  // That takes a command of 5 to 95 on average.
  level = 30.0 + 180.0 * rng.float()
  settings = Settings {
    ..oven_settings(guess, time_constant),
    plausible_step: PlausibleStep { after: 30, moves: Range(0.1, 5.0) },
    redesign_interval: 100,
  }

  expect Scenario { settings, actuator, level, rise: 0.0 }.run().mean().is_near(level, 0.2)
}

test "it holds the setpoint when readings are lost too" {
  loss = each(Loss.last_of(1, 10), :last_of(1, 2), :last_of(9, 10))
  actuator = each(Actuator.staged(100.0), :staged(25.0), :pulsed(10))
  expect Scenario { settings: slow_oven(), actuator, loss, rise: 0.0 }.run()
    .mean()
    .is_near(100.0, 0.2)
}

// Runs a heater with stages of 5, which is under manual control if that command is given.
fn heat(
  edit running: Regulator,
  edit process: Process,
  setpoint: F64,
  manual: F64? = none,
) -> List<F64> {
  for _ in 0..500 {
    _ = running.step(setpoint, 100.0 + process.reading())
    if manual is some(command) { running.override(command) }
    applied = (running.command() / 5.0).round() * 5.0
    running.report_applied(applied)
    process.apply(applied - 40.0)
  }

  copy process.readings.last_items(500)
}

test "it doesn't wind up in a large move, at a setpoint that's out of reach or under manual control" {
  truth = Model.lags(2.0, [60.0], 2)
  var running = Regulator(oven_settings(truth), 40.0), process = Process { truth }
  expect heat(edit running, edit process, 150.0).all(rise => rise < 50.5)

  (setpoint, manual) = each((400.0, none), (150.0, 88.0))
  _ = heat(edit running, edit process, setpoint, manual)
  rises = heat(edit running, edit process, 150.0)
  expect rises.all(rise => rise > 49.5) and rises[120..].all(rise => rise < 50.5)
}

test "a report has to be in the actuator's range, and leaves the command alone" {
  var running = Regulator(slow_oven(), 40.0)
  running.report_applied(each(0.0, 100.0))
  expect running.report_applied(each(-1.0, 100.1, F64.nan())) fails BadCommand { .. }
  expect running.command() == 40.0
}
