// A sensor that keeps losing readings.
import regulator { Model }
import ./scenario { Change, Loss, Scenario, settings_for }

test "losing every other reading doesn't spoil a perfect guess of three lags" {
  settings = settings_for(Model.lags(2.0, [30.0, 10.0, 5.0], 2))
  run = Scenario { settings, loss: Loss.last_of(1, 2) }.run()
  expect run.stray() <= 1.0 and run.unsettled_by() <= 0.1
}

test "a change of gain is still followed when one reading in ten is lost" {
  settings = settings_for(Model.lags(2.0, [30.0, 10.0], 2))
  change = Change { into: Model.lags(3.0, [30.0, 10.0], 2) }
  run = Scenario { settings, change, loss: Loss.last_of(1, 10) }.run()
  expect run.unsettled_by() <= 0.1 and run.controller_gain().is_near(3.0, 0.15)
}
