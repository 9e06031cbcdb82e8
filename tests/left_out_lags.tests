// A guess of one lag, for a process that also has smaller ones.
import random
import regulator { DelayRange, Model, Settings }
import ./measures { unsettled_by }
import ./setups { oven_settings }
import ./trial { Trial }

test "an oven settles when its lag of 8 is counted as delay" {
  delays = each(DelayRange(0, 12), DelayRange(8, 12), none)
  settings = Settings { ..oven_settings(Model.lags(2.0, [30.0], 10)), delays }
  expect unsettled_by(Trial(settings, Model.lags(2.0, [30.0, 8.0], 2)).after(8000)) <= 0.1
}

test "any oven settles if its guess and its range of delays follow README.md's rule" {
  set_time_limit(120s)
  var rng = random.new(each(0..200))

  // The rule's limit is that the guess's delay is at most the time constant. Half are at it.
  time_constant = rng.between(5, 25)
  counted = if rng.chance(0.5) { time_constant } else { rng.between(1, time_constant) }
  bare = rng.below(counted)
  left_out = F64(counted - bare)
  share = 0.1 + 0.8 * rng.float()
  small_lags: List<F64> = if rng.chance(0.5) {
    [left_out]
  } else {
    [share * left_out, (1.0 - share) * left_out]
  }

  lag = left_out + (100.0 - left_out) * rng.float().powi(2)

  settings = Settings {
    ..oven_settings(Model.lags(2.0, [lag], counted), F64(time_constant)),
    delays: DelayRange(max(0, bare - 2), counted + 2),
  }

  truth = Model.lags(each(1.5, 2.0, 3.0), [lag] + small_lags, bare)
  expect unsettled_by(Trial(settings, truth).after(8000)) <= 0.1
}
