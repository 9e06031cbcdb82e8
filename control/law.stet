// Works out a controller's law, one sample at a time. All that it remembers is in the process's own
// units, so the controller can be replaced without a jump in the command.
import ../numeric/range { Range }
import ../numeric/signals { History, Smoother }
import ./actuator { Actuator }
import ./design { Controller }
import ./model { Model }
import ./windup { Windup }

pub data Sample { setpoint: F64, reading: F64 }

pub fn Sample.toward(self, end: Sample, share: F64) -> Sample {
  Sample {
    setpoint: @setpoint + share * (end.setpoint - @setpoint),
    reading: @reading + share * (end.reading - @reading),
  }
}

pub type Law {
  pub readonly limits: Range,
  // The chosen response's.
  pub readonly pole: F64,
  // What the controller last asked for, which the actuator may not have been given.
  pub readonly wanted: F64,
  windup: Windup,
  // Turns setpoints into targets, with a lag for each order past the first. To follow a bare step,
  // a process of a higher order would need a violent kick.
  setpoint_smoother: Smoother,
  targets: History,
  readings: History,
  // Reaches back over the longest delay, so that a controller for any delay can take over in a
  // move.
  commands: History,
}

// Whether it remembers enough to run a controller for a model of this shape.
pub spec fn Law.suits(self, model: Model) -> Bool {
  @targets.size() == model.order() + 1
    and @readings.size() == model.order() + 1
    and @commands.size() >= model.delay + model.command_weights.size
}

// Later controllers have to have as many weights as this one, and a delay of up to `longest_delay`.
// Call `rest_at` before the first sample.
pub fn Law.new(controller: Controller, longest_delay: Size, pole: F64, limits: Range) -> Law {
  require controller.model.delay <= longest_delay
  claim result.suits(controller.model)

  Law {
    limits,
    pole,
    wanted: 0.0,
    windup: Windup(),
    setpoint_smoother: Smoother(pole, controller.model.order() - 1),
    targets: History(controller.t.size),
    readings: History(controller.s.size),
    commands: History(longest_delay + controller.model.command_weights.size),
  }
}

// How many samples back it remembers the commands.
pub fn Law.reach(self) -> Size { @commands.size() }

// Makes it as if the loop had always been at this reading, with the actuator as it is.
pub fn Law.rest_at(edit self, reading: F64, actuator: Actuator) {
  @setpoint_smoother.rest_at(reading)
  @targets.rest_at(reading)
  @readings.rest_at(reading)
  @commands.rest_at(actuator.on_its_way())
  @wanted = actuator.command
}

pub fn Law.note_new_setpoint(edit self) { @windup.note_new_setpoint() }

// Updates `wanted`. `actuator` is as it was up to this sample.
pub fn Law.advance(edit self, controller: Controller, sample: Sample, actuator: Actuator) {
  proved require @suits(controller.model)

  @targets.push(@setpoint_smoother.smooth(sample.setpoint))
  @readings.push(sample.reading)
  @commands.push(actuator.on_its_way())
  @windup.count_sample(is_past_limit: not @limits.has(@wanted))

  shortfall = @windup.kept_share(actuator.mode, @pole) * (@wanted - actuator.command)
  @wanted = actuator.command + @change_in_command(controller) + shortfall
}

fn Law.change_in_command(self, controller: Controller) -> F64 {
  proved require @suits(controller.model)

  targets = @targets.newest_first
  readings = @readings.newest_first
  commands = @commands.newest_first

  // T and S have the same sum, so any level can serve as zero. With the target as zero, a loop at
  // rest gets no change at all from rounding.
  var change = 0.0
  for age, weight in controller.t { change += weight * (targets[age] - targets[0]) }
  for age, weight in controller.s { change -= weight * (readings[age] - targets[0]) }
  for age, weight in controller.r[1..] { change -= weight * (commands[age] - commands[age + 1]) }
  change
}
