// Runs a controller's law through all that happens to a real loop: lost readings, overrides and
// arithmetic that overflows.
import ../numeric/polynomial { samples_in, time_constants_in }
import ../numeric/range { Range }
import ./actuator { Actuator }
import ./design { Controller }
import ./forecast { Forecast }
import ./gaps { Gap, Gaps }
import ./law { Law, Sample }

// With the longest delay, a process under a held command has about settled after this long.
const longest_gap_in_time_constants = 3.0

// By this time, any response has all but ended.
const horizon_in_time_constants = 20.0

// The actuator in one sample, and the change in the reading that was then forecast.
data Held { actuator: Actuator, expected_change: F64 }

pub type Feedback {
  pub readonly law: Law,
  pub readonly actuator: Actuator,
  pub readonly last_sample: Sample? = none,
  // The commands of the samples that have been missed since then, oldest first. Of a gap that's
  // over the longest, it has just enough of the latest ones to show that.
  missed: List<Held> = [],
  gaps: Gaps,
}
  claim @law.limits.low <= @actuator.command <= @law.limits.high

// Later controllers have to have as many weights as this one, and a delay of up to `longest_delay`.
pub fn Feedback.new(
  controller: Controller,
  longest_delay: Size,
  pole: F64,
  limits: Range,
  command: F64,
) -> Feedback {
  require limits.has(command) and controller.model.delay <= longest_delay
  claim result.law.suits(controller.model)

  Feedback {
    law: Law(controller, longest_delay, pole, limits),
    actuator: Actuator(command, :following),
    gaps: Gaps(pole),
  }
}

// Moves on by one sample and updates the command. If the arithmetic overflows, it changes nothing
// and returns false. The forecast has to have moved on to this sample already.
pub fn Feedback.respond(
  edit self,
  controller: Controller,
  sample: Sample,
  forecast: Forecast,
) -> Bool {
  proved require @law.suits(controller.model)
  claim result or identical(self, old self)
  claim identical(@law.limits, old @law.limits) and identical(@law.pole, old @law.pole)
  claim @law.suits(controller.model)

  var next = copy self
  if @last_sample is some(last) {
    next.gaps.count_reading(sample.reading - last.reading, forecast.change())
  }

  held = @held(forecast)
  next.catch_up(controller, sample, held)
  next.law.advance(controller, sample, @actuator)
  command = if next.gaps.recurring() is some(gap) {
    next.mean_command_over(gap, controller, sample, forecast)
  } else {
    next.law.wanted
  }

  if not (next.law.wanted.is_finite() and command.is_finite()) { return false }

  if @last_sample?.setpoint != sample.setpoint { next.law.note_new_setpoint() }
  next.last_sample = sample
  next.actuator = Actuator(@law.limits.nearest(command), :following)
  self = next
  true
}

// Moves on by one sample that had no reading, and holds the command.
pub fn Feedback.miss(edit self, forecast: Forecast) {
  if @last_sample is none { return }
  if @is_gap_long() { _ = @missed.remove(0) }
  @missed.push(@held(forecast))
  @gaps.count_miss(forecast.change())
}

pub fn Feedback.override(edit self, command: F64) {
  require @law.limits.has(command)

  @actuator = Actuator(command, :overridden)
}

pub fn Feedback.report_applied(edit self, applied: F64) { @actuator.report_applied(applied) }

fn Feedback.held(self, forecast: Forecast) -> Held {
  Held { actuator: @actuator, expected_change: forecast.change() }
}

fn Feedback.is_gap_long(self) -> Bool {
  past_delay = @missed.size - @law.reach()
  past_delay > 0 and time_constants_in(F64(past_delay), @law.pole) > longest_gap_in_time_constants
}

// Runs through the samples that were missed, as if they had led up to this one in a straight line.
// Otherwise a gap's whole movement would look like one jump, and the command would get a kick.
// After a long gap the line is level, since the last sample says little about the present. If gaps
// keep coming, the line's errors would feed on each other, so the readings follow the forecast.
fn Feedback.catch_up(edit self, controller: Controller, sample: Sample, latest: Held) {
  proved require @law.suits(controller.model)

  if @last_sample is not none and @missed.is_empty() { return }

  is_long = @is_gap_long()
  missed = replace(edit @missed, [])
  start = if @last_sample is some(last) and not is_long { last } else { sample }

  // This has the sample before the missed ones first.
  var between = List.filled_by(
    missed.size + 1,
    index => start.toward(sample, F64(index) / F64(missed.size + 1)),
  )

  if @gaps.recurring() is some(gap) {
    var reading = sample.reading
    for index, held in reverse missed + [latest] {
      reading -= held.expected_change + gap.drift
      between[index].reading = reading
    }
  }

  if @last_sample is none or is_long {
    @law.rest_at(between[0].reading, (missed.first() else latest).actuator)
  }

  for index, held in missed { @law.advance(controller, between[index + 1], held.actuator) }
}

// A command that's meant for one sample would overshoot if it were held through a gap. This is the
// mean of those that the controller would give in that time, if the readings went as forecast.
fn Feedback.mean_command_over(
  self,
  gap: Gap,
  controller: Controller,
  sample: Sample,
  forecast: Forecast,
) -> F64 {
  proved require @law.suits(controller.model)

  var ahead = copy @law, foreseen = copy forecast, next = sample
  var command = @law.limits.nearest(@law.wanted), total = 0.0

  // Past the horizon, the last command stands for the rest.
  horizon = F64(@law.reach()) + samples_in(horizon_in_time_constants, @law.pole)
  samples = min(gap.length, horizon).to_int_clamped(0, Int.max_value())
  for _ in 0..samples {
    total += command
    foreseen.advance(command)
    next.reading += foreseen.change() + gap.drift
    ahead.advance(controller, next, Actuator(command, :following))
    command = @law.limits.nearest(ahead.wanted)
  }

  command + (total - command * F64(samples)) / (gap.length + 1.0)
}
