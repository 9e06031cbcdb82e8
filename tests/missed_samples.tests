// What a failed step does: time passes for every part of the regulator, and the command is held.
import regulator { Learning, Model, Range, Regulator, Settings }
import ../helpers { Kind }
import ./setups { oven_settings, unit_settings }
import ./trial { Trial }

// These fail by a bad reading, by a bad setpoint and by both.
const bad_samples = [(1.0, F64.nan()), (1.0, 1000.5), (-1000.5, 0.3), (F64.nan(), F64.infinity())]

test "readings that are lost while a move is on its way don't make it overshoot" {
  truth = Model.lags(1.0, [20.0], delay: 12)
  var trial = Trial.at_zero(Settings { ..unit_settings(truth), redesign_interval: 100_000 })
  trial.run(0.0)
  trial.run(1.0, 4)
  trial.run_without_readings(1.0, 6)
  trial.run(1.0)
  expect trial.process.readings.all(reading => reading < 1.001)
  expect trial.process.reading().is_near(1.0, 0.001)
}

test "missed samples count toward the spacing of redesigns" {
  truth = Kind.slow.model()
  var trial = Trial.at_zero(Settings { ..unit_settings(truth), redesign_interval: 125 })
  trial.run(0.0, 120)
  trial.run(1.0, 3)
  third = trial.latest_outputs()[2]
  expect third.learning == :learned and third.redesign == :not_due
  expect trial.regulator.step(1.0, F64.nan()) fails :bad_reading(_)
  trial.run(1.0, 1)
  expect trial.latest_outputs()[0].redesign == :accepted
}

// A window is 26 samples here, and a quarter of a time constant is 2.
test "learning carries on after a short gap, and waits for one window after a longer one" {
  (gap, wait) = each((1, 0), (2, 0), (3, 26), (40, 26))
  truth = Kind.slow.model()
  var trial = Trial.at_zero(unit_settings(truth))
  trial.run(0.0)
  trial.run(1.0, 3)
  trial.run_without_readings(1.0, gap)

  for sample in 0..30 {
    learning = trial.step(F64(sample % 2))?.learning

    // After the longest gap, the window has nothing in it at first but the held command.
    idle: Learning = if gap > 26 and sample == 0 { :frozen } else { :waiting }
    expect learning == if sample < wait { idle } else { :learned }
  }
}

test "one lost reading in a move doesn't slam the command the other way" {
  truth = Model.lags(1.0, [30.0, 20.0])
  var trial = Trial.at_zero(unit_settings(truth))
  trial.run(0.0)
  trial.run(5.0, 12)
  trial.run_without_readings(5.0, 1)
  trial.run(5.0)
  for output in trial.latest_outputs() { expect output.command > 0.0 }
}

type Gap = Int where 1 <= it <= 24

test "losing samples of a steady movement only holds the command" (
  kind: Kind,
  gap: Gap,
  setpoint_slope: i8,
  reading_slope: i8,
) {
  var running = Regulator(Settings { ..unit_settings(kind.model()), redesign_interval: 1000 }, 0.0)
  var twin = copy running
  (bad_setpoint, bad_reading) = each(bad_samples)
  for sample in 0..40 {
    setpoint = F64(sample * setpoint_slope) / 1000.0
    reading = F64(sample * reading_slope) / 1000.0
    command = twin.step(setpoint, reading).command
    if 5 <= sample < 5 + gap {
      expect running.step(bad_setpoint, bad_reading) fails
      twin.override(running.command())
    } else {
      expect running.step(setpoint, reading).command.is_near(command, 1e-9)
    }

    if sample == 6 {
      running.override(1.0)
      twin.override(1.0)
    }
  }
}

test "a process that's at its setpoint after a long outage is left alone" (
  kind: Kind,
  before: List<(i8, i8)>,
  level: i8,
) {
  var running = Regulator(unit_settings(kind.model()), 0.0)
  for (setpoint, reading) in before { _ = running.step(F64(setpoint), F64(reading)) }
  running.override(5.0)
  for _ in 0..40 { expect running.step(0.0, F64.nan()) fails }
  for _ in 0..10 { expect running.step(F64(level), F64(level)).command == 5.0 }
}

test "a reading that really is out of range holds the command for as long as it stays there" {
  settings = Settings { ..oven_settings(Model.lags(2.0, [30.0], 2)), readings: Range(-50.0, 120.0) }
  var trial = Trial(settings).after(100)
  for _ in 100..107 {
    _ = trial.ask_regulator(100.0)
    trial.apply(trial.regulator.command() + 80.0)
  }

  expect trial.outputs[106].command == 0.0
  for _ in 107..1000 {
    expect trial.regulator.step(100.0, trial.reading()) fails :bad_reading(_)
    expect trial.regulator.command() == 0.0
    trial.apply(trial.regulator.command() + 80.0)
  }
}
