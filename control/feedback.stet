// Runs a controller. All that's remembered between samples is kept here, in the process's own
// units, so the controller can be replaced without a jump in the command.
import ../numeric/range { Range }
import ../numeric/signals { History, Smoother }
import ./design { Controller }
import ./forecast { Forecast }
import ./gaps { Gap, Gaps }
import ./model { Model }

// With the longest delay, a process under a held command has about settled after this long.
const longest_gap_in_time_constants = 3.0

// A command isn't just rippling past a limit if it stays there for longer than this, or if the
// setpoint changed less than this long ago.
const longest_ripple_in_time_constants = 3.0

// By this time, any response has all but ended.
const horizon_in_time_constants = 20.0

pub data Sample { setpoint: F64, reading: F64 }

// How the actuator is treating the controller's command.
type Actuator = following | following_on_average | overridden

// A command, what the actuator made of it, and the change in the reading that was then forecast.
data Held { command: F64, applied: F64, actuator: Actuator, expected_change: F64 }

// What the controller takes to be on its way to the reading. If that were just the command, a relay
// would cycle slowly and widely. If it were just what was applied, each pulse of a pulsed relay
// would look like a change of its duty, and the loop could swing.
fn Held.on_its_way(self) -> F64 { @command + (@applied - @command) / 2.0 }

pub type Feedback {
  pub readonly limits: Range,
  // The command that the actuator has been given, and what it's really applying.
  pub readonly command: F64,
  pub readonly applied: F64,
  actuator: Actuator = :following,
  pub readonly last_sample: Sample? = none,
  // The commands of the samples that have been missed since then, oldest first. Of a gap that's
  // over the longest, it has just enough of the latest ones to show that.
  missed: List<Held> = [],
  gaps: Gaps,
  // What the controller last asked for, which the actuator may not have been given.
  wanted: F64,
  // How many samples in a row that has been past a limit, and the setpoint has stayed the same.
  past_limit_for: F64 = 0.0,
  setpoint_held_for: F64 = 0.0,
  pub readonly pole: F64,
  // Turns setpoints into targets, with a lag for each order past the first. To follow a bare step,
  // a process of a higher order would need a violent kick.
  setpoint_smoother: Smoother,
  targets: History,
  readings: History,
  // Reaches back over the longest delay, so that a controller for any delay can take over in a
  // move.
  commands: History,
}
  claim @limits.low <= @command <= @limits.high

// Whether it remembers enough to run a controller for a model of this shape.
pub spec fn Feedback.suits(self, model: Model) -> Bool {
  @targets.size() == model.order() + 1
    and @readings.size() == model.order() + 1
    and @commands.size() >= model.delay + model.command_weights.size
}

// Later controllers have to have as many weights as this one, and a delay of up to `longest_delay`.
pub fn Feedback.new(
  controller: Controller,
  longest_delay: Size,
  pole: F64,
  limits: Range,
  command: F64,
) -> Feedback {
  require limits.has(command) and controller.model.delay <= longest_delay
  claim result.suits(controller.model)

  Feedback {
    limits,
    command,
    applied: command,
    gaps: Gaps(pole),
    wanted: command,
    pole,
    setpoint_smoother: Smoother(pole, controller.model.order() - 1),
    targets: History(controller.t.size),
    readings: History(controller.s.size),
    commands: History(longest_delay + controller.model.command_weights.size),
  }
}

// Moves on by one sample and updates the command. If the arithmetic overflows, it changes nothing
// and returns false. The forecast has to have moved on to this sample already.
pub fn Feedback.respond(
  edit self,
  controller: Controller,
  sample: Sample,
  forecast: Forecast,
) -> Bool {
  proved require @suits(controller.model)
  claim result or identical(self, old self)
  claim identical(@limits, old @limits) and identical(@pole, old @pole)
  claim @suits(controller.model)

  var next = copy self
  if @last_sample is some(last) {
    next.gaps.count_reading(sample.reading - last.reading, forecast.change())
  }

  held = @held(forecast)
  next.catch_up(controller, sample, held)
  next.advance(controller, sample, held)
  command = if next.gaps.recurring() is some(gap) {
    next.mean_command_over(gap, controller, sample, forecast)
  } else {
    next.wanted
  }

  if not (next.wanted.is_finite() and command.is_finite()) { return false }

  if @last_sample?.setpoint != sample.setpoint { next.setpoint_held_for = 0.0 }
  next.last_sample = sample
  next.give(command.clamp(@limits.low, @limits.high), :following)
  self = next
  true
}

// Moves on by one sample that had no reading, and holds the command.
pub fn Feedback.miss(edit self, forecast: Forecast) {
  if @last_sample is none { return }
  if @is_gap_long() { _ = @missed.remove(0) }
  @missed.push(@held(forecast))
  @gaps.count_miss(forecast.change())
}

pub fn Feedback.override(edit self, command: F64) {
  require @limits.has(command)

  @give(command, :overridden)
}

pub fn Feedback.report_applied(edit self, applied: F64) {
  @applied = applied
  if @actuator == :following { @actuator = :following_on_average }
}

fn Feedback.give(edit self, command: F64, actuator: Actuator) {
  require @limits.has(command)

  @command = command
  @applied = command
  @actuator = actuator
}

fn Feedback.held(self, forecast: Forecast) -> Held {
  Held {
    command: @command,
    applied: @applied,
    actuator: @actuator,
    expected_change: forecast.change(),
  }
}

fn Feedback.is_gap_long(self) -> Bool {
  past_delay = @missed.size - @commands.size()
  past_delay > 0 and F64(past_delay) * (1.0 - @pole) > longest_gap_in_time_constants
}

// Runs through the samples that were missed, as if they had led up to this one in a straight line.
// Otherwise a gap's whole movement would look like one jump, and the command would get a kick.
// After a long gap the line is level, since the last sample says little about the present. If gaps
// keep coming, the line's errors would feed on each other, so the readings follow the forecast.
fn Feedback.catch_up(edit self, controller: Controller, sample: Sample, latest: Held) {
  proved require @suits(controller.model)

  if @last_sample is not none and @missed.is_empty() { return }

  is_long = @is_gap_long()
  missed = replace(edit @missed, [])
  start = if @last_sample is some(last) and not is_long { last } else { sample }

  // This has the sample before the missed ones first.
  var between = List.filled_by(
    missed.size + 1,
    index => start.toward(sample, F64(index) / F64(missed.size + 1)),
  )

  if @gaps.recurring() is some(gap) {
    var reading = sample.reading
    for index, held in reverse missed + [latest] {
      reading -= held.expected_change + gap.drift
      between[index].reading = reading
    }
  }

  if @last_sample is none or is_long { @rest_at(between[0].reading, missed.first() else latest) }
  for index, held in missed { @advance(controller, between[index + 1], held) }
}

// A command that's meant for one sample would overshoot if it were held through a gap. This is the
// mean of those that the controller would give in that time, if the readings went as forecast.
fn Feedback.mean_command_over(
  self,
  gap: Gap,
  controller: Controller,
  sample: Sample,
  forecast: Forecast,
) -> F64 {
  proved require @suits(controller.model)

  var ahead = copy self, foreseen = copy forecast, next = sample
  var command = @wanted.clamp(@limits.low, @limits.high), total = 0.0

  // Past the horizon, the last command stands for the rest.
  horizon = F64(@commands.size()) + horizon_in_time_constants / (1.0 - @pole)
  samples = min(gap.length, horizon).to_int_clamped(0, Int.max_value())
  for _ in 0..samples {
    total += command
    foreseen.advance(command)
    next.reading += foreseen.change() + gap.drift
    ahead.advance(controller, next, Held {
      command,
      applied: command,
      actuator: :following,
      expected_change: 0.0,
    })

    command = ahead.wanted.clamp(@limits.low, @limits.high)
  }

  command + (total - command * F64(samples)) / (gap.length + 1.0)
}

fn Sample.toward(self, end: Sample, share: F64) -> Sample {
  Sample {
    setpoint: @setpoint + share * (end.setpoint - @setpoint),
    reading: @reading + share * (end.reading - @reading),
  }
}

// `held` is what the actuator had up to this sample.
fn Feedback.advance(edit self, controller: Controller, sample: Sample, held: Held) {
  proved require @suits(controller.model)

  @targets.push(@setpoint_smoother.smooth(sample.setpoint))
  @readings.push(sample.reading)
  @commands.push(held.on_its_way())
  @past_limit_for = if @limits.has(@wanted) { 0.0 } else { @past_limit_for + 1.0 }
  @setpoint_held_for += 1.0

  // What the actuator wasn't given fades at the chosen rate, so that it can't wind up. But a
  // relay's ripple comes back in every cycle, so to let that fade would leave a lasting error.
  is_ripple = held.actuator == :following_on_average and not @is_winding_up()
  shortfall = (if is_ripple { 1.0 } else { @pole }) * (@wanted - held.command)
  @wanted = held.command + @change_in_command(controller) + shortfall
}

fn Feedback.is_winding_up(self) -> Bool {
  longest_ripple = longest_ripple_in_time_constants / (1.0 - @pole)
  @past_limit_for > if @setpoint_held_for > longest_ripple { longest_ripple } else { 0.0 }
}

fn Feedback.rest_at(edit self, reading: F64, held: Held) {
  @setpoint_smoother.rest_at(reading)
  @targets.rest_at(reading)
  @readings.rest_at(reading)
  @commands.rest_at(held.on_its_way())
  @wanted = held.command
}

fn Feedback.change_in_command(self, controller: Controller) -> F64 {
  proved require @suits(controller.model)

  targets = @targets.newest_first
  readings = @readings.newest_first
  commands = @commands.newest_first

  // T and S have the same sum, so any level can serve as zero. With the target as zero, a loop at
  // rest gets no change at all from rounding.
  var change = 0.0
  for age, weight in controller.t { change += weight * (targets[age] - targets[0]) }
  for age, weight in controller.s { change -= weight * (readings[age] - targets[0]) }
  for age, weight in controller.r[1..] { change -= weight * (commands[age] - commands[age + 1]) }
  change
}
