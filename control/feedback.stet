// Runs a controller's law through all that happens to a real loop: lost readings, overrides and
// arithmetic that overflows.
import ../numeric/range { Range }
import ./actuator { Actuator }
import ./design { Controller }
import ./forecast { Forecast }
import ./gaps { Gaps }
import ./law { Law, Sample }
import ./open_gap { Missed, OpenGap }
import ./planning { mean_command_over }

pub type Feedback {
  pub readonly law: Law,
  pub readonly actuator: Actuator,
  pub readonly last_sample: Sample? = none,
  open_gap: OpenGap,
  gaps: Gaps,
}
  claim @law.limits.low <= @actuator.command <= @law.limits.high

// Later controllers have to have as many weights as this one, and a delay of up to `longest_delay`.
pub fn Feedback.new(
  controller: Controller,
  longest_delay: Size,
  pole: F64,
  limits: Range,
  command: F64,
) -> Feedback {
  require limits.has(command) and controller.model.delay <= longest_delay
  claim result.law.suits(controller.model)

  Feedback {
    law: Law(controller, longest_delay, pole, limits),
    actuator: Actuator(command, :following),
    open_gap: OpenGap(),
    gaps: Gaps(pole),
  }
}

// Moves on by one sample and updates the command. If the arithmetic overflows, it changes nothing
// and returns false. The forecast has to have moved on to this sample already.
pub fn Feedback.respond(
  edit self,
  controller: Controller,
  sample: Sample,
  forecast: Forecast,
) -> Bool {
  proved require @law.suits(controller.model)
  claim result or identical(self, old self)
  claim identical(@law.limits, old @law.limits) and identical(@law.pole, old @law.pole)
  claim @law.suits(controller.model) and @law.reach() == (old @law).reach()

  var next = Feedback { ..self, open_gap: OpenGap() }
  match @last_sample {
    none => next.law.rest_at(sample.reading, @actuator)
    some(last) => if not @open_gap.is_empty() {
      next.catch_up(@open_gap, controller, last, sample, forecast.change())
    }
  }

  next.gaps.count_reading()
  next.law.advance(controller, sample, @actuator)
  command = if next.gaps.recurring() is some(gap) {
    mean_command_over(gap, next.law, controller, sample, forecast)
  } else {
    next.law.wanted
  }

  if not (next.law.wanted.is_finite() and command.is_finite()) { return false }

  if @last_sample?.setpoint != sample.setpoint { next.law.note_new_setpoint() }
  next.last_sample = sample
  next.actuator = Actuator(@law.limits.nearest(command), :following)
  self = next
  true
}

// Moves on by one sample that had no reading, and holds the command.
pub fn Feedback.miss(edit self, forecast: Forecast) {
  if @last_sample is none { return }
  @open_gap.add(Missed { actuator: @actuator, expected_change: forecast.change() }, @law)
}

pub fn Feedback.override(edit self, command: F64) {
  require @law.limits.has(command)

  @actuator = Actuator(command, :overridden)
}

pub fn Feedback.report_applied(edit self, applied: F64) { @actuator.report_applied(applied) }

// Runs the law through the samples that were missed between `last` and `sample`. Otherwise a gap's
// whole movement would look like one jump, and the command would get a kick. `closing_change` is
// what was forecast for `sample`.
fn Feedback.catch_up(
  edit self,
  gap: OpenGap,
  controller: Controller,
  last: Sample,
  sample: Sample,
  closing_change: F64,
) {
  proved require @law.suits(controller.model) and not gap.is_empty()

  @gaps.count_gap(gap.summary(sample.reading - last.reading, closing_change))

  // They're taken to have been on a straight line, which is level if the gap was long.
  is_long = gap.is_long(@law)
  var between = gap.straight_samples(if is_long { sample } else { last }, sample)

  // If gaps keep coming, the line's errors would feed on each other.
  if @gaps.recurring() is some(recurring) {
    readings = gap.foreseen_readings(recurring, closing_change, sample.reading)
    for index, edit each in between { each.reading = readings[index] }
  }

  if is_long { @law.rest_at(between[0].reading, gap.latest[0].actuator) }
  for index, missed in gap.latest {
    @law.advance(controller, between[index + 1], missed.actuator)
  }
}
