// A process whose gain changes from the guess's 2.
import random
import regulator { DelayRange, Model, PlausibleStep, Range, Settings }
import ./measures { departure_from, stray, unsettled_by }
import ./setups { oven_settings }
import ./trial { Change, Trial }

data Oven {
  lags: List<F64>,
  delay: Size = 0,
  time_constant: F64 = 10.0,
  delays: DelayRange? = none,
  moves: Range = Range(0.2, 5.0),
  new_gain: F64,
}

fn Oven.changed(self) -> Model { Model.lags(@new_gain, @lags, @delay) }

fn Oven.trial(self, at: Int = 2000, over: Int = 1) -> Trial {
  settings = Settings {
    ..oven_settings(Model.lags(2.0, @lags, @delay), @time_constant),
    delays: @delays,
    plausible_step: PlausibleStep { after: 30, moves: @moves },
  }

  Trial { ..Trial(settings), change: Change { into: @changed(), at, over } }
}

const up_to_8 = DelayRange(0, 8)

test "after a modest change, the reading stays near the setpoints and the response comes back" {
  oven = each(
    Oven { lags: [5.0, 5.0], delay: 5, time_constant: 20.0, moves: Range(1.0, 2.5), new_gain: 1.5 },
    Oven {
      lags: [30.0, 5.0],
      time_constant: 25.0,
      delays: up_to_8,
      moves: Range(0.75, 1.25),
      new_gain: 1.5,
    },
    Oven { lags: [2.0], time_constant: 25.0, new_gain: 4.0 },
    Oven { lags: [3.0], delay: 5, time_constant: 25.0, new_gain: 4.5 },
  )

  trial = oven.trial().after(8000)
  expect stray(trial) <= 5.0
  expect unsettled_by(trial) <= 0.1 and departure_from(oven.changed(), trial) <= 0.5
}

test "slight noise doesn't bring on a burst after a change of gain" {
  oven = Oven { lags: [2.0], time_constant: 25.0, new_gain: 4.0 }
  trial = Trial { ..oven.trial(), noise: :uniform(0.05), rng: random.new(each(0..10)) }
  expect stray(trial.after(8000)) <= 5.0
}

const lag_choices: List<List<F64>> = [[3.0], [30.0], [5.0, 5.0], [30.0, 5.0], [30.0, 10.0]]

test "no oven in a grid strays much further than it does when paused" {
  set_time_limit(120s)
  oven = Oven {
    lags: each(lag_choices),
    delay: each(0, 5),
    time_constant: each(10.0, 25.0),
    delays: each(none, up_to_8),
    new_gain: each(1.2, 1.5, 3.0, 4.0),
  }

  expect stray(oven.trial().after(4400)) - stray(oven.trial().paused().after(4400)) <= 5.0
}

// Has one to three lags of 2 to 40, and a new gain that's plausible, and large enough moves of the
// command to learn from.
fn random_oven(edit rng: random.Rng) -> Oven {
  delay = rng.below(11)
  Oven {
    lags: List.filled_by(1 + rng.below(3), _ => 2.0 * 20.0.pow(rng.float())),
    delay,
    time_constant: 8.0 + 17.0 * rng.float(),
    delays: if rng.chance(0.5) {
      DelayRange(rng.between(0, delay), delay + rng.below(9))
    } else {
      none
    },
    moves: Range(0.02, 5.0),
    new_gain: 4.0.pow(rng.float()),
  }
}

test "any change of gain that a fixed controller rides out is followed, and with no burst" {
  set_time_limit(120s)
  var rng = random.new(each(0..200))
  oven = random_oven(edit rng)

  // It comes at any time, in a move, or bit by bit.
  start = match rng.below(3) {
    0 => oven.trial(at: 1600 + rng.below(800))
    1 => oven.trial(at: 2000 + rng.below(60))
    else => oven.trial(at: 1200 + rng.below(800), over: 1 + rng.below(600))
  }

  fixed = start.paused().after(8000)
  if unsettled_by(fixed) > 0.1 { return }

  trial = start.after(8000)
  expect stray(trial) <= stray(fixed) + 5.0
  expect unsettled_by(trial) <= 0.1 and departure_from(oven.changed(), trial) <= 0.5
}

test "after a drop in gain, the controller keeps the real delay and the response comes back" {
  oven = Oven { lags: [5.0, 5.0], delays: up_to_8, moves: Range(1.0, 2.5), new_gain: 1.2 }
  trial = oven.trial().after(8000)
  expect stray(trial) <= 5.0
  expect unsettled_by(trial) <= 0.1 and departure_from(oven.changed(), trial) <= 0.5
  expect trial.regulator.controller().model.delay == 0
}

test "no change of gain between two moves leaves the controller with another delay" {
  set_time_limit(120s)
  var rng = random.new(each(0..100))
  drawn = random_oven(edit rng)
  oven = Oven { ..drawn, delays: DelayRange(0, drawn.delay + 8) }
  trial = oven.trial().after(4400)
  expect trial.regulator.controller().model.delay == oven.delay
}

test "a new gain is found in the first move after the change, and so is a new delay" {
  oven = Oven { lags: each(lag_choices), delay: 4, delays: up_to_8, new_gain: 2.0 }
  into = Model.lags(each(1.2, 2.0, 3.0), oven.lags, each(1, 4, 7))
  trial = Trial { ..oven.trial(), change: Change { into } }.after(2400)
  found = trial.regulator.controller().model
  expect found.delay == into.delay
  expect found.step_response(1000).is_near(into.step_response(1000), 0.05)
}
