// A guess of one lag, for a process that also has smaller ones.
import regulator { DelayRange, Model, Settings }
import ./scenario { Scenario, settings_for }

test "an oven settles when its lag of 8 is counted as delay" {
  delays = each(DelayRange(0, 12), DelayRange(8, 12), none)
  settings = Settings { ..settings_for(Model.lags(2.0, [30.0], 10)), delays }
  expect Scenario { settings, truth: Model.lags(2.0, [30.0, 8.0], 2) }.run().unsettled_by() <= 0.1
}
