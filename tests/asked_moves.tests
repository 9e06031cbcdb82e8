// A move that the user asked for is learned from at once. Any other is taken to answer a change of
// load, and is waited out.
import regulator { Learning }
import ../helpers { Kind }
import ./setups { unit_settings }
import ./trial { Trial }

// Three time constants of 8, and a sample for each weight.
const window = 26

// Its `min_variation` is 0.1.
fn resting() -> Trial {
  truth = Kind.slow.model()
  var trial = Trial.at_zero(unit_settings(truth))
  trial.run(0.0)
  trial
}

// Knocks the reading, so that the next command moves, and says what that command's sample did.
fn learning_after_knock(edit trial: Trial, setpoint: F64) -> Learning {
  _ = trial.regulator.step(setpoint, 1.0)
  trial.regulator.step(setpoint, 1.0).learning
}

test "an override asks for a move if it changes the command by half of min_variation" {
  (change, expected) = each((0.0, Learning.waiting), (0.0499, :waiting), (0.05, :learned))
  var trial = resting()
  trial.regulator.override(change * each(1.0, -1.0))
  expect learning_after_knock(edit trial, 0.0) == expected
}

test "an override asks for nothing if it goes part of the way to the regulator's command" {
  (share, expected) =
    each((0.0, Learning.learned), (0.5, :waiting), (2.0, :learned), (-1.0, :learned))
  var trial = resting()
  trial.regulator.override(share * trial.regulator.step(0.0, each(1.0, -1.0)).command)
  expect learning_after_knock(edit trial, 0.0) == expected
}

test "an override that's refused asks for nothing" {
  var trial = resting()
  expect trial.regulator.override(21.0) fails
  expect learning_after_knock(edit trial, 0.0) == :waiting
}

test "any change of the setpoint asks for a move, for one window" {
  (samples, expected) = each((0, Learning.learned), (window - 2, :learned), (window - 1, :waiting))
  setpoint = each(1e-300, -1e-300)
  var trial = resting()
  trial.run(setpoint, samples)
  expect learning_after_knock(edit trial, setpoint) == expected
}

test "a setpoint that comes with a bad reading asks for nothing" {
  var trial = resting()
  expect trial.regulator.step(5.0, F64.nan()) fails :bad_reading(_)
  expect learning_after_knock(edit trial, 0.0) == :waiting
}

test "learning waits for one window after the first reading, even for a move that was asked for" {
  truth = Kind.slow.model()
  var trial = Trial.at_zero(unit_settings(truth))
  for sample in 0..window + 5 {
    learning = trial.step(F64(sample % 2))?.learning
    expect (learning == :learned) == (sample >= window)
  }
}
