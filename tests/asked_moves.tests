// A move that the user asked for is learned from at once. Any other is taken to answer a change of
// load, and is waited out.
import regulator { Learning }
import ../helpers { Kind }
import ./plant { Plant }
import ./setups { unit_settings }

// Three time constants of 8, and a sample for each weight.
const window = 26

// Its `min_variation` is 0.1.
fn resting() -> Plant {
  truth = Kind.slow.model()
  var rig = Plant(truth, unit_settings(truth))
  rig.run(0.0)
  rig
}

// Knocks the reading, so that the next command moves, and says what that command's sample did.
fn learning_after_knock(edit rig: Plant, setpoint: F64) -> Learning {
  _ = rig.regulator.step(setpoint, 1.0)
  rig.regulator.step(setpoint, 1.0).learning
}

test "an override asks for a move if it changes the command by half of min_variation" {
  (change, expected) = each((0.0, Learning.waiting), (0.0499, :waiting), (0.05, :learned))
  var rig = resting()
  rig.regulator.override(change * each(1.0, -1.0))
  expect learning_after_knock(edit rig, 0.0) == expected
}

test "an override asks for nothing if it goes part of the way to the regulator's command" {
  (share, expected) =
    each((0.0, Learning.learned), (0.5, :waiting), (2.0, :learned), (-1.0, :learned))
  var rig = resting()
  rig.regulator.override(share * rig.regulator.step(0.0, each(1.0, -1.0)).command)
  expect learning_after_knock(edit rig, 0.0) == expected
}

test "an override that's refused asks for nothing" {
  var rig = resting()
  expect rig.regulator.override(21.0) fails
  expect learning_after_knock(edit rig, 0.0) == :waiting
}

test "any change of the setpoint asks for a move, for one window" {
  (samples, expected) = each((0, Learning.learned), (window - 2, :learned), (window - 1, :waiting))
  setpoint = each(1e-300, -1e-300)
  var rig = resting()
  rig.run(setpoint, samples)
  expect learning_after_knock(edit rig, setpoint) == expected
}

test "a setpoint that comes with a bad reading asks for nothing" {
  var rig = resting()
  expect rig.regulator.step(5.0, F64.nan()) fails :bad_reading(_)
  expect learning_after_knock(edit rig, 0.0) == :waiting
}

test "learning waits for one window after the first reading, even for a move that was asked for" {
  truth = Kind.slow.model()
  var rig = Plant(truth, unit_settings(truth))
  for sample in 0..window + 5 {
    rig.run(F64(sample % 2), 1)
    expect (rig.outputs[0].learning == :learned) == (sample >= window)
  }
}
