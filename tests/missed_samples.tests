// What a failed step does: time passes for every part of the regulator, and the command is held.
import regulator { Learning, Model, Settings }
import ../helpers { Kind }
import ./plant { Plant, settings_for }

// These fail by a bad reading, by a bad setpoint and by both.
const bad_samples = [(1.0, F64.nan()), (1.0, 1000.5), (-1000.5, 0.3), (F64.nan(), F64.infinity())]

test "a missed sample is like a repeat of the last one, with the command held" {
  truth = each(Kind.all).model()
  var rig = Plant(truth, Settings { ..settings_for(truth), redesign_interval: 100_000 })
  rig.run(0.0)
  rig.run(1.0, 3)
  last_reading = rig.process.reading()
  rig.run(1.0, 1)

  (setpoint, reading) = each(bad_samples)
  held = rig.regulator.command()
  var twin = copy rig.regulator
  for _ in 0..each(1, 5) {
    expect rig.regulator.step(setpoint, reading) fails
    _ = twin.step(1.0, last_reading)
    twin.override(held)
  }

  for next in [0.2, 0.4, 0.5] {
    expect rig.regulator.step(1.0, next).command == twin.step(1.0, next).command
  }
}

test "readings that are lost while a move is on its way don't make it overshoot" {
  truth = Model.lags(1.0, [20.0], delay: 12)
  var rig = Plant(truth, Settings { ..settings_for(truth), redesign_interval: 100_000 })
  rig.run(0.0)
  rig.run(1.0, 4)
  rig.loss = 1.0
  rig.run(1.0, 6)
  rig.loss = 0.0
  rig.run(1.0)
  expect rig.process.readings.all(reading => reading < 1.001)
  expect rig.process.reading().is_near(1.0, 0.001)
}

test "missed samples count toward the spacing of redesigns" {
  truth = Kind.slow.model()
  var rig = Plant(truth, Settings { ..settings_for(truth), redesign_interval: 125 })
  rig.run(0.0, 120)
  rig.run(1.0, 3)
  expect rig.outputs[2].learning == :learned and rig.outputs[2].redesign == :not_due
  expect rig.regulator.step(1.0, F64.nan()) fails :bad_reading(_)
  rig.run(1.0, 1)
  expect rig.outputs[0].redesign == :accepted
}

// A window is 26 samples here, and a quarter of a time constant is 2.
test "learning carries on after a short gap, and waits for one window after a longer one" {
  (gap, wait) = each((1, 0), (2, 0), (3, 26), (40, 26))
  truth = Kind.slow.model()
  var rig = Plant(truth, settings_for(truth))
  rig.run(0.0)
  rig.run(1.0, 3)
  rig.loss = 1.0
  rig.run(1.0, gap)
  rig.loss = 0.0

  for sample in 0..30 {
    rig.run(F64(sample % 2), 1)

    // After the longest gap, the window has nothing in it at first but the held command.
    idle: Learning = if gap > 26 and sample == 0 { :frozen } else { :waiting }
    expect rig.outputs[0].learning == if sample < wait { idle } else { :learned }
  }
}

test "one lost reading in a move doesn't slam the command the other way" {
  truth = Model.lags(1.0, [30.0, 20.0])
  var rig = Plant(truth, settings_for(truth))
  rig.run(0.0)
  rig.run(5.0, 12)
  rig.loss = 1.0
  rig.run(5.0, 1)
  rig.loss = 0.0
  rig.run(5.0)
  for output in rig.outputs { expect output.command > 0.0 }
}
