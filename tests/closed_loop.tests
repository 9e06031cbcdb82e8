// The whole regulator, in charge of simulated processes.
import random
import regulator { DelayRange, Model, Range, Settings }
import ../helpers { Kind }
import ./plant { Plant, with_gain }
import ./setups { unit_settings }

// A plant that began with a wrong guess, and has had time to learn.
fn tuned(truth: Model) -> Plant {
  var rig = Plant(truth, unit_settings(with_gain(truth, 1.5)))
  rig.cycle(3)
  rig
}

test "the chosen response comes back after the process's gain changes" {
  truth = each(Kind.all).model()
  var rig = tuned(truth)
  expect rig.departure() < 0.01

  rig.process.truth = with_gain(truth, each(0.3, 3.0))
  rig.cycle(6)
  expect rig.departure() < 0.02
}

test "without redesigns, that response is lost" {
  truth = Kind.slow.model()
  var rig = Plant(with_gain(truth, each(0.3, 3.0)), Settings {
    ..unit_settings(truth),
    redesign_interval: 100_000,
  })

  rig.cycle(6)
  expect rig.departure() > 0.3
}

test "the chosen response comes back after the process's lag changes" {
  var rig = tuned(Model.lags(1.0, [20.0]))
  rig.process.truth = Model.lags(1.0, [each(3.0, 80.0)])
  rig.cycle(6)
  expect rig.departure() < 0.02
}

test "the chosen response comes back after the process's delay changes within its range" {
  guess = Model { ..each(Kind.all).model(), delay: 4 }
  var rig = Plant(guess, Settings { ..unit_settings(guess), delays: DelayRange(0, 8) })
  rig.cycle(2)
  rig.process.truth.delay = each(1, 7)
  rig.cycle(8)
  expect rig.departure() < 0.02
}

test "the first move after a sudden change doesn't burst" {
  truth = each(Kind.all).model()
  var rig = tuned(truth)
  rig.process.truth = with_gain(truth, each(0.6, 1.6))
  expect rig.departure() < 0.5
}

test "a small lag or delay that the model leaves out does little harm" {
  truth = each(
    Model.lags(1.0, [20.0], delay: 4),
    Model.lags(1.0, [20.0], delay: 6),
    Model.lags(1.0, [20.0, 1.0], delay: 5),
  )
  var rig = Plant(truth, unit_settings(Model.lags(2.0, [20.0], delay: 5)))
  rig.cycle(10)
  rig.run(1.0, 45)
  expect rig.process.readings.all(reading => -0.1 < reading < 1.1)
  expect rig.process.reading().is_near(1.0, 0.05)
}

test "a loop that turns unstable at a steady setpoint recovers by itself" {
  truth = Kind.integrating.model()
  var rig = tuned(truth)
  rig.process.truth = with_gain(truth, 8.0)
  rig.process.load = 0.01
  rig.run(0.0, 600)
  expect rig.outputs.any(output => output.command.abs() > 1.0)
  expect rig.process.readings.last_items(50).all(reading => reading.abs() < 1e-3)
}

test "a noisy sensor doesn't spoil the fit" (seed: Int) {
  truth = Kind.all[seed.floor_mod(Kind.all.size)].model()
  var rig = Plant(truth, Settings { ..unit_settings(with_gain(truth, 2.0)), min_variation: 0.3 })
  rig.rng = random.new(seed)
  rig.noise = 0.003
  rig.cycle(4)
  expect rig.departure() < 0.06
}

test "losing one reading in ten doesn't spoil the fit" {
  truth = each(Kind.all).model()
  var rig = Plant(truth, unit_settings(with_gain(truth, 2.0)))
  rig.loss = 0.1
  rig.cycle(4)
  rig.loss = 0.0
  expect rig.departure() < 0.05
}

test "the model stays frozen through a long, noisy rest" {
  var rig = tuned(Kind.slow.model())
  model = copy rig.regulator.model()
  rig.noise = 0.002
  rig.run(0.0, 20_000)
  expect rig.outputs.all(
    output => output.learning == :frozen and output.model == model and output.redesign == :not_due
  )
}

test "changes of load don't spoil the fit" {
  var rig = tuned(each(Kind.all).model())
  for load in [1.0, -2.0, 3.0, 0.5, 5.0] {
    rig.process.load = load
    rig.run(0.0)
  }

  expect rig.departure() < 0.03
}

test "nor does one that comes in the middle of a move" {
  truth = each(Kind.all).model()
  var rig = Plant(truth, unit_settings(truth))
  rig.cycle(3)
  rig.run(1.0, truth.delay + each(5, 12))
  rig.process.load = each(0.5, -0.5)
  rig.run(1.0)
  rig.run(0.0)
  expect rig.departure() < 0.03
}

test "a drifting load doesn't spoil the fit" {
  var rig = tuned(each(Kind.all).model())
  for _ in 0..1000 {
    rig.process.load += 0.01
    rig.run(0.0, 1)
  }

  rig.run(0.0)
  expect rig.departure() < 0.03
}

test "an outage of the sensor in the middle of a move doesn't spoil the fit" {
  var rig = tuned(each(Kind.all).model())
  rig.run(1.0, 3)
  rig.loss = 1.0
  rig.run(1.0, each(3, 15, 60))
  rig.loss = 0.0
  rig.run(0.0)
  expect rig.departure() < 0.03
}

test "nor does an outage that's shorter than the process's delay" {
  var rig =
    Plant(Model.lags(1.0, [20.0], delay: 40), unit_settings(Model.lags(1.5, [20.0], delay: 40)))
  rig.cycle(4)
  rig.run(1.0, each(3, 30))
  rig.loss = 1.0
  rig.run(1.0, 3)
  rig.loss = 0.0
  rig.run(1.0)
  rig.run(0.0, 300)
  expect rig.departure() < 0.03
}

test "an accepted controller takes over at the next sample, and not before" {
  truth = Kind.slow.model()
  settings = unit_settings(with_gain(truth, 2.0))
  var rig = Plant(truth, settings)
  var fixed = Plant(truth, Settings { ..settings, redesign_interval: 100_000 })
  for setpoint in [0.0, 1.0] {
    rig.run(setpoint)
    fixed.run(setpoint)
  }

  at = rig.outputs.find_where(output => output.redesign == :accepted) else panic("it has learned")
  expect rig.outputs[at].command == fixed.outputs[at].command
  expect rig.outputs[at + 1].command != fixed.outputs[at + 1].command
}

test "an actuator that all but fails gets rejections, and the last controller carries on" {
  truth = Kind.slow.model()
  var rig = tuned(truth)
  rig.process.truth = with_gain(truth, 0.06)
  rig.cycle(4)
  kept = copy rig.regulator.controller()

  rig.run(1.0)
  expect rig.outputs.any(output => output.redesign is :rejected(:implausible(_)))
  expect rig.regulator.controller() == kept and rig.regulator.rejection() is not none

  rig.process.truth = truth
  rig.cycle(12)
  expect rig.regulator.rejection() is none and rig.departure() < 0.02
}

test "so does one that fails altogether" {
  truth = Kind.slow.model()
  var rig = tuned(truth)
  rig.process.truth = with_gain(truth, 0.0)
  rig.cycle(4)
  expect rig.regulator.rejection() is some(:implausible(_))
}

test "a process with a pole that commands can't reach is rejected as nearly singular" {
  guess = Model { reading_weights: [1.45, -0.475], command_weights: [0.02, 0.005] }
  var rig = Plant(guess, Settings { ..unit_settings(guess), max_condition: 300.0 })
  rig.process.truth = Model { ..guess, command_weights: [0.05, -0.025] }
  rig.cycle(6)
  expect rig.regulator.rejection() is some(:nearly_singular(_))
  expect rig.regulator.controller().condition <= 300.0
  expect rig.process.reading().abs() < 1e-3
}

test "the command's units make no difference" {
  // A power of two changes no rounding.
  unit = 2.0.powi(each(-40, 40))
  truth = Kind.two_lags.model()
  settings = Settings {
    ..unit_settings(with_gain(truth, 1.5 / unit)),
    commands: Range(-20.0 * unit, 20.0 * unit),
    min_variation: 0.1 * unit,
  }

  var rig = Plant(with_gain(truth, 1.0 / unit), settings)
  rig.cycle(3)
  expect rig.process.readings == tuned(truth).process.readings
}
