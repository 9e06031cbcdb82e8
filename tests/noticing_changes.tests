// What each step says around a change of gain from 2 to 3. A move starts at sample 2000.
import regulator { Learning, Model, Settings }
import ./measures { controller_gain }
import ./setups { oven_settings }
import ./trial { Change, Trial }

fn changed_at(at: Int, lags: [F64], memory: F64? = none) -> Trial {
  settings = Settings { ..oven_settings(Model.lags(2.0, lags, 2)), memory }
  Trial { ..Trial(settings), change: Change { into: Model.lags(3.0, lags, 2), at } }.after(2800)
}

fn Trial.says(self, learning: Learning, first: Size, last: Size) -> Bool {
  @outputs[first..=last].all(output => output.learning == learning)
}

test "after a change, the model waits for one time constant, or two if it has several lags" {
  (lag_count, learned_at) = each((1, 2013), (2, 2023))
  trial = changed_at(2000, [30.0, 10.0].first_items(lag_count))
  expect trial.says(:frozen, 2000, 2002) and trial.says(:waiting, 2003, learned_at - 1)
  expect trial.outputs[learned_at].learning == :learned
  expect trial.outputs[learned_at].redesign == :accepted
}

test "with an infinite memory, there's no wait after a change" {
  output = changed_at(2000, [30.0], memory: F64.infinity()).outputs[2003]
  expect output.learning == :learned and output.redesign == :accepted
}

test "a change in the middle of a move is waited out like a load, and learned later" {
  trial = changed_at(2015, [30.0])
  expect trial.outputs[2015].learning == :learned and trial.says(:waiting, 2016, 2050)
  expect controller_gain(trial).is_near(3.0, 0.03)
}
