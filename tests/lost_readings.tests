// A sensor that keeps losing readings.
import random
import regulator { DelayRange, Model, PlausibleStep, Range, Settings }
import ../helpers { are_near }
import ./devices { Loss }
import ./measures { controller_gain, stray, unsettled_by }
import ./setups { oven_settings }
import ./trial { Change, Trial }

test "losing every other reading doesn't spoil a perfect guess of three lags" {
  settings = oven_settings(Model.lags(2.0, [30.0, 10.0, 5.0], 2))
  trial = Trial { ..Trial(settings), loss: Loss.last_of(1, 2) }.after(8000)
  expect stray(trial) <= 1.0 and unsettled_by(trial) <= 0.1
}

test "a change of gain is still followed when one reading in ten is lost" {
  settings = oven_settings(Model.lags(2.0, [30.0, 10.0], 2))
  change = Change { into: Model.lags(3.0, [30.0, 10.0], 2) }
  trial = Trial { ..Trial(settings), change, loss: Loss.last_of(1, 10) }.after(8000)
  expect unsettled_by(trial) <= 0.1 and controller_gain(trial).is_near(3.0, 0.15)
}

fn random_settings(edit rng: random.Rng) -> Settings {
  delay = rng.below(11)
  guess = Model.lags(2.0, List.filled_by(1 + rng.below(3), _ => 3.0 + 37.0 * rng.float()), delay)
  Settings {
    ..oven_settings(guess, 6.0 + 14.0 * rng.float()),
    plausible_step: PlausibleStep { after: 30, moves: Range(0.02, 5.0) },
    delays: if rng.chance(0.5) { DelayRange(0, delay + 4) } else { none },
  }
}

test "no loss of readings keeps a right guess from settling" {
  set_time_limit(120s)
  var rng = random.new(each(0..20))
  settings = random_settings(edit rng)
  loss = each(
    Loss.last_of(1, 10),
    :last_of(1, 3),
    :last_of(1, 2),
    :last_of(2, 3),
    :last_of(8, 10),
    :last_of(9, 10),
    :last_of(29, 30),
    :last_of(20, 50),
    :by_chance(0.1),
    :by_chance(0.5),
    :by_chance(0.8),
  )

  expect unsettled_by(Trial { ..Trial(settings), loss }.after(3200)) <= 0.1
}

test "a right guess settles with a sensor that's far slower than the chosen response" {
  var rng = random.new(each(0..20))
  trial = Trial { ..Trial(random_settings(edit rng)), loss: Loss.last_of(199, 200), hold: 3000 }
  expect unsettled_by(trial.after(12_000)) <= 0.1
}

fn has_learned(trial: Trial) -> Bool { trial.outputs.any(output => output.learning == :learned) }

test "the gaps that are learned across don't move a right guess" {
  guess = Model.lags(2.0, [30.0, 10.0, 5.0], 2)
  trial = Trial { ..Trial(oven_settings(guess)), loss: Loss.last_of(each(1, 2), 10) }.after(2000)
  expect has_learned(trial)
  expect are_near(trial.regulator.model().command_weights, guess.command_weights, 1e-9)
}

test "nothing is learned while more than three in ten of the readings are lost" {
  (loss, learns) = each(
    (Loss.last_of(1, 4), true),
    (Loss.last_of(1, 3), false),
    (Loss.last_of(1, 2), false),
    (Loss.last_of(2, 3), false),
  )
  settings = oven_settings(Model.lags(2.0, [30.0, 10.0, 5.0], 2))
  trial = Trial { ..Trial(settings), loss }.after(2000)
  expect has_learned(trial) == learns
}

test "gaps don't unsettle a long run, even for a response that's far quicker than the process" {
  settings = oven_settings(Model.lags(2.0, [30.0, 20.0, 10.0], each(0, 2)), each(4.0, 5.0, 6.0))
  trial = Trial { ..Trial(settings), loss: Loss.last_of(1, each(3, 4, 5, 10)) }.after(16_000)
  expect unsettled_by(trial) <= 0.1
}
