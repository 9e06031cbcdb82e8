// A sensor that keeps losing readings.
import random
import regulator { DelayRange, Model, PlausibleStep, Range, Settings }
import ../helpers { are_near }
import ./scenario { Change, Loss, Scenario }
import ./setups { oven_settings }

test "losing every other reading doesn't spoil a perfect guess of three lags" {
  settings = oven_settings(Model.lags(2.0, [30.0, 10.0, 5.0], 2))
  run = Scenario { settings, loss: Loss.last_of(1, 2) }.run()
  expect run.stray() <= 1.0 and run.unsettled_by() <= 0.1
}

test "a change of gain is still followed when one reading in ten is lost" {
  settings = oven_settings(Model.lags(2.0, [30.0, 10.0], 2))
  change = Change { into: Model.lags(3.0, [30.0, 10.0], 2) }
  run = Scenario { settings, change, loss: Loss.last_of(1, 10) }.run()
  expect run.unsettled_by() <= 0.1 and run.controller_gain().is_near(3.0, 0.15)
}

fn random_settings(edit rng: random.Rng) -> Settings {
  delay = rng.below(11)
  guess = Model.lags(2.0, List.filled_by(1 + rng.below(3), _ => 3.0 + 37.0 * rng.float()), delay)
  Settings {
    ..oven_settings(guess, 6.0 + 14.0 * rng.float()),
    plausible_step: PlausibleStep { after: 30, moves: Range(0.02, 5.0) },
    delays: if rng.chance(0.5) { DelayRange(0, delay + 4) } else { none },
  }
}

test "no loss of readings keeps a right guess from settling" {
  set_time_limit(120s)
  var rng = random.new(each(0..20))
  settings = random_settings(edit rng)
  loss = each(
    Loss.last_of(1, 10),
    :last_of(1, 3),
    :last_of(1, 2),
    :last_of(2, 3),
    :last_of(8, 10),
    :last_of(9, 10),
    :last_of(29, 30),
    :last_of(20, 50),
    :by_chance(0.1),
    :by_chance(0.5),
    :by_chance(0.8),
  )

  expect Scenario { settings, loss, samples: 3200 }.run().unsettled_by() <= 0.1
}

test "nor does a sensor that's far slower than the chosen response" {
  var rng = random.new(each(0..20))
  scenario = Scenario {
    settings: random_settings(edit rng),
    loss: Loss.last_of(199, 200),
    hold: 3000,
    samples: 12_000,
  }

  expect scenario.run().unsettled_by() <= 0.1
}

test "the gaps that are learned across don't move a right guess" {
  guess = Model.lags(2.0, [30.0, 10.0, 5.0], 2)
  run = Scenario {
    settings: oven_settings(guess),
    loss: Loss.last_of(each(1, 2), 10),
    samples: 2000,
  }.run()

  expect not run.learned_at.is_empty()
  expect are_near(run.regulator.model().command_weights, guess.command_weights, 1e-9)
}

test "nothing is learned while more than three in ten of the readings are lost" {
  (loss, learns) = each(
    (Loss.last_of(1, 4), true),
    (Loss.last_of(1, 3), false),
    (Loss.last_of(1, 2), false),
    (Loss.last_of(2, 3), false),
  )
  settings = oven_settings(Model.lags(2.0, [30.0, 10.0, 5.0], 2))
  run = Scenario { settings, loss, samples: 2000 }.run()
  expect run.learned_at.is_empty() != learns
}

test "nor do they over a long run, for a response that's far quicker than the process" {
  settings = oven_settings(Model.lags(2.0, [30.0, 20.0, 10.0], each(0, 2)), each(4.0, 5.0, 6.0))
  run = Scenario { settings, loss: Loss.last_of(1, each(3, 4, 5, 10)), samples: 16_000 }.run()
  expect run.unsettled_by() <= 0.1
}
