import regulator { Model, Regulator }
import ../helpers { Kind, with_gain }
import ./setups { oven_settings, unit_settings }
import ./trial { Trial, settling }

test "the regulator learns under manual control, and takes over without a jump" {
  truth = each(Kind.quick, :reversed, :two_lags, :inverse_response).model()
  var trial = Trial.at_zero(unit_settings(with_gain(truth, 4.0)), truth)
  for manual in [0.0, 2.0, -1.0, 0.0] {
    trial.override = :manual(manual)
    trial.run(0.0)
  }

  trial.override = none
  trial.run(0.0)
  expect trial.latest_outputs().all(output => output.command.abs() < 1e-3)
  expect trial.departure() < 0.01
}

test "a rate limit that's reported doesn't spoil the fit" {
  truth = each(Kind.slow, :integrating, :two_lags).model()
  var trial = Trial.at_zero(unit_settings(with_gain(truth, 2.0)), truth)
  trial.override = :rate_limit(0.2)
  for setpoint in [0.0, 1.0, 0.0, 0.0] { trial.run(setpoint) }

  trial.override = none
  expect trial.departure() < 0.01
}

test "an actuator that rounds its commands doesn't hide a change of load" {
  truth = Kind.slow.model()
  var trial = Trial.at_zero(unit_settings(truth))
  trial.override = :rounding(2)
  for load in [0.0, 2.0, -3.0] {
    trial.process.load = load
    trial.run(0.0)
  }

  expect trial.regulator.model().drive().is_near(truth.drive(), 0.005)
}

test "there's no jump after manual control that came before the first reading" {
  var running = Regulator(unit_settings(Kind.slow.model()), 0.0)
  running.override(10.0)
  for _ in 0..1000 { expect running.step(10.0, F64.nan()) fails }
  expect running.step(10.0, 10.0).command == 10.0
}

// Each event is an override, or with none, a missed sample.
test "until the first reading, only the latest command matters" (kind: Kind, events: List<i8?>) {
  settings = unit_settings(kind.model())
  var running = Regulator(settings, 3.0)
  for event in events {
    if event is some(command) {
      running.override(F64(command) / 10.0)
    } else {
      expect running.step(1.0, F64.nan()) fails
    }
  }

  var fresh = Regulator(settings, running.command())
  for reading in [0.9, 0.95, 1.1] {
    expect running.step(1.0, reading).command == fresh.step(1.0, reading).command
  }
}

// Changes the load at a steady setpoint, with an actuator that moves by at most `rate` in a sample.
fn after_loads(truth: Model, rate: F64, loads: [F64]) -> Trial {
  var trial = Trial.at_zero(unit_settings(truth))
  trial.cycle(3)
  trial.override = :rate_limit(rate)
  for load in loads {
    trial.process.load = load
    trial.run(0.0, 2 * settling)
  }

  trial.override = none
  trial
}

test "a rate limit doesn't hide a change of load" {
  var trial = after_loads(Kind.quick.model(), 0.2, [3.0])
  expect trial.departure() < 0.03
}

test "changes of load don't spoil any fit, whatever the rate limit" {
  var trial = after_loads(each(Kind.all).model(), each(0.2, 0.5, 2.0), [1.0, -2.0, 3.0, 0.5])
  expect trial.departure() < 0.03
}

test "an oven that was held too hot by hand falls back to its setpoint, with no undershoot" {
  var trial = Trial { ..Trial(oven_settings(Model.lags(2.0, [30.0], 2))), rise: 0.0 }
  trial.run_to(400)
  trial.override = :manual(60.0)
  trial.run_to(900)
  trial.override = none
  trial.run_to(8000)
  expect trial.readings.all(reading => reading >= 99.5)
  expect trial.readings[900].is_near(140.0, 0.01)
  expect trial.readings[1000..].all(reading => reading.is_near(100.0, 0.1))
}
