// The whole regulator, in charge of simulated processes.
import random
import regulator { DelayRange, Model, Range, Settings }
import ../helpers { Kind, with_gain }
import ./setups { unit_settings }
import ./trial { Trial }

// A trial that began with a wrong guess, and has had time to learn.
fn tuned(truth: Model) -> Trial {
  var trial = Trial.at_zero(unit_settings(with_gain(truth, 1.5)), truth)
  trial.cycle(3)
  trial
}

test "the chosen response comes back after the process's gain changes" {
  truth = each(Kind.all).model()
  var trial = tuned(truth)
  expect trial.departure() < 0.01

  trial.process.truth = with_gain(truth, each(0.3, 3.0))
  trial.cycle(6)
  expect trial.departure() < 0.02
}

test "without redesigns, a wrong gain loses the chosen response" {
  truth = Kind.slow.model()
  var trial = Trial.at_zero(
    Settings { ..unit_settings(truth), redesign_interval: 100_000 },
    with_gain(truth, each(0.3, 3.0)),
  )

  trial.cycle(6)
  expect trial.departure() > 0.3
}

test "the chosen response comes back after the process's lag changes" {
  var trial = tuned(Model.lags(1.0, [20.0]))
  trial.process.truth = Model.lags(1.0, [each(3.0, 80.0)])
  trial.cycle(6)
  expect trial.departure() < 0.02
}

test "the chosen response comes back after the process's delay changes within its range" {
  guess = Model { ..each(Kind.all).model(), delay: 4 }
  var trial = Trial.at_zero(Settings { ..unit_settings(guess), delays: DelayRange(0, 8) })
  trial.cycle(2)
  trial.process.truth.delay = each(1, 7)
  trial.cycle(8)
  expect trial.departure() < 0.02
}

test "the first move after a sudden change doesn't burst" {
  truth = each(Kind.all).model()
  var trial = tuned(truth)
  trial.process.truth = with_gain(truth, each(0.6, 1.6))
  expect trial.departure() < 0.5
}

test "a small lag or delay that the model leaves out does little harm" {
  truth = each(
    Model.lags(1.0, [20.0], delay: 4),
    Model.lags(1.0, [20.0], delay: 6),
    Model.lags(1.0, [20.0, 1.0], delay: 5),
  )
  var trial = Trial.at_zero(unit_settings(Model.lags(2.0, [20.0], delay: 5)), truth)
  trial.cycle(10)
  trial.run(1.0, 45)
  expect trial.process.readings.all(reading => -0.1 < reading < 1.1)
  expect trial.process.reading().is_near(1.0, 0.05)
}

test "a loop that turns unstable at a steady setpoint recovers by itself" {
  truth = Kind.integrating.model()
  var trial = tuned(truth)
  trial.process.truth = with_gain(truth, 8.0)
  trial.process.load = 0.01
  trial.run(0.0, 600)
  expect trial.latest_outputs().any(output => output.command.abs() > 1.0)
  expect trial.process.readings.last_items(50).all(reading => reading.abs() < 1e-3)
}

test "a noisy sensor doesn't spoil the fit" (seed: Int) {
  truth = Kind.all[seed.floor_mod(Kind.all.size)].model()
  var trial =
    Trial.at_zero(Settings { ..unit_settings(with_gain(truth, 2.0)), min_variation: 0.3 }, truth)
  trial.rng = random.new(seed)
  trial.noise = :normal(0.003)
  trial.cycle(4)
  expect trial.departure() < 0.06
}

test "losing one reading in ten doesn't spoil the fit" {
  truth = each(Kind.all).model()
  var trial = Trial.at_zero(unit_settings(with_gain(truth, 2.0)), truth)
  trial.loss = :by_chance(0.1)
  trial.cycle(4)
  trial.loss = none
  expect trial.departure() < 0.05
}

test "the model stays frozen through a long, noisy rest" {
  var trial = tuned(Kind.slow.model())
  model = copy trial.regulator.model()
  trial.noise = :normal(0.002)
  trial.run(0.0, 20_000)
  expect trial.latest_outputs().all(
    output => output.learning == :frozen and output.model == model and output.redesign == :not_due
  )
}

test "changes of load don't spoil the fit" {
  var trial = tuned(each(Kind.all).model())
  for load in [1.0, -2.0, 3.0, 0.5, 5.0] {
    trial.process.load = load
    trial.run(0.0)
  }

  expect trial.departure() < 0.03
}

test "a change of load in the middle of a move doesn't spoil the fit" {
  truth = each(Kind.all).model()
  var trial = Trial.at_zero(unit_settings(truth))
  trial.cycle(3)
  trial.run(1.0, truth.delay + each(5, 12))
  trial.process.load = each(0.5, -0.5)
  trial.run(1.0)
  trial.run(0.0)
  expect trial.departure() < 0.03
}

test "a drifting load doesn't spoil the fit" {
  var trial = tuned(each(Kind.all).model())
  for _ in 0..1000 {
    trial.process.load += 0.01
    trial.run(0.0, 1)
  }

  trial.run(0.0)
  expect trial.departure() < 0.03
}

test "an outage of the sensor in the middle of a move doesn't spoil the fit" {
  var trial = tuned(each(Kind.all).model())
  trial.run(1.0, 3)
  trial.run_without_readings(1.0, each(3, 15, 60))
  trial.run(0.0)
  expect trial.departure() < 0.03
}

test "an outage that's shorter than the process's delay doesn't spoil the fit" {
  var trial = Trial.at_zero(
    unit_settings(Model.lags(1.5, [20.0], delay: 40)),
    Model.lags(1.0, [20.0], delay: 40),
  )
  trial.cycle(4)
  trial.run(1.0, each(3, 30))
  trial.run_without_readings(1.0, 3)
  trial.run(1.0)
  trial.run(0.0, 300)
  expect trial.departure() < 0.03
}

test "an accepted controller takes over at the next sample, and not before" {
  truth = Kind.slow.model()
  settings = unit_settings(with_gain(truth, 2.0))
  var trial = Trial.at_zero(settings, truth)
  var fixed = Trial.at_zero(Settings { ..settings, redesign_interval: 100_000 }, truth)
  for setpoint in [0.0, 1.0] {
    trial.run(setpoint)
    fixed.run(setpoint)
  }

  at = trial.latest_outputs().find_where(output => output.redesign == :accepted)
    else panic("it has learned")
  expect trial.latest_outputs()[at].command == fixed.latest_outputs()[at].command
  expect trial.latest_outputs()[at + 1].command != fixed.latest_outputs()[at + 1].command
}

test "an actuator that all but fails gets rejections, and the last controller carries on" {
  truth = Kind.slow.model()
  var trial = tuned(truth)
  trial.process.truth = with_gain(truth, 0.06)
  trial.cycle(4)
  kept = copy trial.regulator.controller()

  trial.run(1.0)
  expect trial.latest_outputs().any(output => output.redesign is :rejected(:implausible(_)))
  expect trial.regulator.controller() == kept and trial.regulator.rejection() is not none

  trial.process.truth = truth
  trial.cycle(12)
  expect trial.regulator.rejection() is none and trial.departure() < 0.02
}

test "an actuator that fails altogether can get a rejection as implausible" {
  truth = Kind.slow.model()
  var trial = tuned(truth)
  trial.process.truth = with_gain(truth, 0.0)
  trial.cycle(4)
  expect trial.regulator.rejection() is some(:implausible(_))
}

test "a process with a pole that commands can't reach is rejected as nearly singular" {
  guess = Model { reading_weights: [1.45, -0.475], command_weights: [0.02, 0.005] }
  var trial = Trial.at_zero(Settings { ..unit_settings(guess), max_condition: 300.0 })
  trial.process.truth = Model { ..guess, command_weights: [0.05, -0.025] }
  trial.cycle(6)
  expect trial.regulator.rejection() is some(:nearly_singular(_))
  expect trial.regulator.controller().condition <= 300.0
  expect trial.process.reading().abs() < 1e-3
}

test "the command's units make no difference" {
  // A power of two changes no rounding.
  unit = 2.0.powi(each(-40, 40))
  truth = Kind.two_lags.model()
  settings = Settings {
    ..unit_settings(with_gain(truth, 1.5 / unit)),
    commands: Range(-20.0 * unit, 20.0 * unit),
    min_variation: 0.1 * unit,
  }

  var trial = Trial.at_zero(settings, with_gain(truth, 1.0 / unit))
  trial.cycle(3)
  expect trial.process.readings == tuned(truth).process.readings
}
