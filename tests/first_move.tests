// The fit knows least during the first move, so that's when noise could mislead it most.
import random
import regulator { DelayRange, Model, Settings }
import ./setups { unit_settings }
import ./trial { Trial }

test "noise isn't learned from while a move is on its way through the delay" {
  truth = Model.lags(1.0, [20.0], delay: 20)
  var trial = Trial.at_zero(unit_settings(truth))
  trial.noise = :normal(0.001)
  trial.run(0.0)
  expect trial.departure() < 0.05
  expect trial.latest_outputs()[..=20].all(output => output.learning == :frozen)
}

test "the first few samples don't overturn a good second-order guess" {
  truth = Model.lags(1.0, [20.0, 6.0], delay: 20)
  var trial = Trial.at_zero(Settings { ..unit_settings(truth), min_variation: 0.3 })
  trial.noise = :normal(0.0003)
  trial.run(0.0)
  expect trial.departure() < 0.05
}

// The noise that makes a fixed controller's commands span this much.
fn noise_for_jitter(jitter: F64, settings: Settings) -> F64 {
  var trial = Trial.at_zero(Settings { ..settings, redesign_interval: 100_000 })
  noise = 1e-6
  trial.noise = :normal(noise)
  trial.run(0.0, 300)
  commands = trial.process.commands.sorted()
  noise * jitter / (commands[commands.size - 1] - commands[0])
}

test "a perfect guess keeps its response, if jitter is under a third of min_variation" {
  var rng = random.new(1)
  for seed in 0..300 {
    lags = List.filled_by(1 + rng.below(3), _ => 2.0 + 18.0 * rng.float())
    settings = unit_settings(Model.lags(1.0, lags, delay: rng.below(40)))
    var trial = Trial.at_zero(settings)
    trial.rng = random.new(seed)
    trial.noise = :normal(noise_for_jitter(0.3 * settings.min_variation, settings))
    trial.run(0.0)

    // The first move's redesigns come from a fit of only part of a move.
    expect trial.departure() < 0.1
    expect trial.departure() < 0.03
  }
}

test "a perfect guess keeps its delay and its response in a range of delays, in slight noise" {
  var rng = random.new(each(0..60))
  lags = List.filled_by(1 + rng.below(3), _ => 2.0 + 18.0 * rng.float())
  delay = rng.below(40)
  settings = Settings {
    ..unit_settings(Model.lags(1.0, lags, delay)),
    delays: DelayRange(rng.between(0, delay), delay + rng.below(25)),
  }

  var trial = Trial.at_zero(settings)
  trial.rng = rng
  trial.noise = :normal(noise_for_jitter(0.3 * settings.min_variation, settings))
  trial.run(0.0)
  for limit in [0.1, 0.03] {
    expect trial.departure() < limit
    expect trial.latest_outputs().all(output => output.model.delay == delay)
  }
}
