import random
import ../helpers { Kind, Process }

test "a forecast gives each change in the reading of a process that settles" (seed: Int) {
  truth = each(Kind.slow, :quick, :reversed, :two_lags, :ringing, :inverse_response).model()
  var forecast = Forecast(truth, 10, 8.0, 0.0), process = Process { truth }, rng = random.new(seed)
  for _ in 0..50 {
    (command, before) = (rng.normal(), process.reading())
    process.apply(command)
    forecast.advance(command)
    expect forecast.change().is_near(process.reading() - before, 1e-9)
  }
}

test "a forecast dies away at rest, even for a process that doesn't, or after an overflow" {
  var forecast = Forecast(each(Kind.integrating, :unstable).model(), 10, 1.0, -1.0)
  for command in [each(0.0, F64.max_value()), each(0.0, -F64.max_value())] {
    forecast.advance(command)
  }

  for _ in 0..100_000 { forecast.advance(0.0) }
  expect forecast.change().abs() < 1e-9
}
