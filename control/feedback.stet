// Runs a controller. All that's remembered between samples is kept here, in the process's own
// units, so the controller can be replaced without a jump in the command.
import ../numeric/range { Range }
import ../numeric/signals { History, Smoother }
import ./design { Controller }
import ./model { Model }

// With the longest delay, a process under a held command has about settled after this long.
const longest_gap_in_time_constants = 3.0

pub data Sample { setpoint: F64, reading: F64 }

pub type Feedback {
  pub readonly limits: Range,
  // The command that the actuator has now.
  pub readonly command: F64,
  pub readonly last_sample: Sample? = none,
  // The commands of the samples that have been missed since then, oldest first. Of a gap that's
  // over the longest, it has just enough of the latest ones to show that.
  missed: List<F64> = [],
  // What the controller last asked for, which the actuator may not have been given.
  wanted: F64,
  pub readonly pole: F64,
  // Turns setpoints into targets, with a lag for each order past the first. To follow a bare step,
  // a process of a higher order would need a violent kick.
  setpoint_smoother: Smoother,
  targets: History,
  readings: History,
  // Reaches back over the longest delay, so that a controller for any delay can take over in a
  // move.
  commands: History,
}
  claim @limits.low <= @command <= @limits.high

// Whether it remembers enough to run a controller for a model of this shape.
pub spec fn Feedback.suits(self, model: Model) -> Bool {
  @targets.size() == model.order() + 1
    and @readings.size() == model.order() + 1
    and @commands.size() >= model.delay + model.command_weights.size
}

// Later controllers have to have as many weights as this one, and a delay of up to `longest_delay`.
pub fn Feedback.new(
  controller: Controller,
  longest_delay: Size,
  pole: F64,
  limits: Range,
  command: F64,
) -> Feedback {
  require limits.has(command) and controller.model.delay <= longest_delay
  claim result.suits(controller.model)

  Feedback {
    limits,
    command,
    wanted: command,
    pole,
    setpoint_smoother: Smoother(pole, controller.model.order() - 1),
    targets: History(controller.t.size),
    readings: History(controller.s.size),
    commands: History(longest_delay + controller.model.command_weights.size),
  }
}

// Moves on by one sample and updates the command. If the arithmetic overflows, it changes nothing
// and returns false.
pub fn Feedback.respond(edit self, controller: Controller, sample: Sample) -> Bool {
  proved require @suits(controller.model)
  claim result or identical(self, old self)
  claim identical(@limits, old @limits) and identical(@pole, old @pole)
  claim @suits(controller.model)

  var next = copy self
  next.catch_up(controller, sample)
  next.advance(controller, sample, @command)
  if not next.wanted.is_finite() { return false }

  next.last_sample = sample
  next.command = next.wanted.clamp(@limits.low, @limits.high)
  self = next
  true
}

// Moves on by one sample that had no reading, and holds the command.
pub fn Feedback.miss(edit self) {
  if @last_sample is none { return }
  if @is_gap_long() { _ = @missed.remove(0) }
  @missed.push(@command)
}

pub fn Feedback.override(edit self, command: F64) {
  require @limits.has(command)

  @command = command
}

fn Feedback.is_gap_long(self) -> Bool {
  past_delay = @missed.size - @commands.size()
  past_delay > 0 and F64(past_delay) * (1.0 - @pole) > longest_gap_in_time_constants
}

// Runs through the samples that were missed, as if they had led up to this one in a straight line.
// Otherwise a gap's whole movement would look like one jump, and the command would get a kick.
// After a long gap the line is level, since the last sample says little about the present.
fn Feedback.catch_up(edit self, controller: Controller, sample: Sample) {
  proved require @suits(controller.model)

  var start = sample
  if @last_sample is some(last) and not @is_gap_long() {
    start = last
  } else {
    @rest_at(sample.reading, @missed.first() else @command)
  }

  commands = replace(edit @missed, [])
  for index, applied in commands {
    @advance(controller, start.toward(sample, F64(index + 1) / F64(commands.size + 1)), applied)
  }
}

fn Sample.toward(self, end: Sample, share: F64) -> Sample {
  Sample {
    setpoint: @setpoint + share * (end.setpoint - @setpoint),
    reading: @reading + share * (end.reading - @reading),
  }
}

// `applied` is the command that the actuator had up to this sample.
fn Feedback.advance(edit self, controller: Controller, sample: Sample, applied: F64) {
  proved require @suits(controller.model)

  @targets.push(@setpoint_smoother.smooth(sample.setpoint))
  @readings.push(sample.reading)
  @commands.push(applied)

  // What the actuator wasn't given fades at the chosen rate, so that it can't wind up.
  shortfall = @pole * (@wanted - applied)
  @wanted = applied + @change_in_command(controller) + shortfall
}

fn Feedback.rest_at(edit self, reading: F64, command: F64) {
  @setpoint_smoother.rest_at(reading)
  @targets.rest_at(reading)
  @readings.rest_at(reading)
  @commands.rest_at(command)
  @wanted = command
}

fn Feedback.change_in_command(self, controller: Controller) -> F64 {
  proved require @suits(controller.model)

  targets = @targets.newest_first
  readings = @readings.newest_first
  commands = @commands.newest_first

  // T and S have the same sum, so any level can serve as zero. With the target as zero, a loop at
  // rest gets no change at all from rounding.
  var change = 0.0
  for age, weight in controller.t { change += weight * (targets[age] - targets[0]) }
  for age, weight in controller.s { change -= weight * (readings[age] - targets[0]) }
  for age, weight in controller.r[1..] { change -= weight * (commands[age] - commands[age + 1]) }
  change
}
