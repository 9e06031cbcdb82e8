// The fit knows least during the first move, so that's when noise could mislead it most.
import regulator { Model, Settings }
import ./plant { Plant, settings_for }

test "noise isn't learned from while a move is on its way through the delay" {
  truth = Model.lags(1.0, [20.0], delay: 20)
  var rig = Plant(truth, settings_for(truth))
  rig.noise = 0.001
  rig.run(0.0)
  expect rig.departure() < 0.05
  expect rig.outputs[..=20].all(output => output.learning == :frozen)
}

test "the first few samples don't overturn a good second-order guess" {
  truth = Model.lags(1.0, [20.0, 6.0], delay: 20)
  var rig = Plant(truth, Settings { ..settings_for(truth), min_variation: 0.3 })
  rig.noise = 0.0003
  rig.run(0.0)
  expect rig.departure() < 0.05
}
