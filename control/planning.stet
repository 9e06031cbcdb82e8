// Chooses a command that's fit to be held through a gap in the readings.
import ../numeric/polynomial { samples_in }
import ./actuator { Actuator }
import ./design { Controller }
import ./forecast { Forecast }
import ./gaps { Gap }
import ./law { Law, Sample }

// By this time, any response has all but ended.
const horizon_in_time_constants = 20.0

// A command that's meant for one sample would overshoot if it were held through a gap. This is the
// mean of those that the controller would give in that time, if the readings went as forecast. The
// law and the forecast have to have moved on to `sample` already.
pub fn mean_command_over(
  gap: Gap,
  law: Law,
  controller: Controller,
  sample: Sample,
  forecast: Forecast,
) -> F64 {
  proved require law.suits(controller.model)

  var ahead = copy law, foreseen = copy forecast, next = sample
  var command = law.limits.nearest(law.wanted), total = 0.0

  // Past the horizon, the last command stands for the rest.
  horizon = F64(law.reach()) + samples_in(horizon_in_time_constants, law.pole)
  samples = min(gap.length, horizon).to_int_clamped(0, Int.max_value())
  for _ in 0..samples {
    total += command
    foreseen.advance(command)
    next.reading += gap.foreseen_change(foreseen.change())
    ahead.advance(controller, next, Actuator(command, :following))
    command = law.limits.nearest(ahead.wanted)
  }

  command + (total - command * F64(samples)) / (gap.length + 1.0)
}
