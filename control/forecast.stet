// Works out how the reading should move, from the commands alone. That gives the shape of the
// readings in a gap, where there are none to go by.
import math
import ../numeric/polynomial { pole_of }
import ../numeric/signals { History }
import ./model { Model }

// No reading ever corrects the forecast, so its errors have to die away by themselves, even if the
// process doesn't settle. They may take this long.
const slowest_motion_in_time_constants = 100.0

// Models are learned from gaps that the forecast has bridged. If it took up every new one, the two
// could feed on each other's rounding, so it passes over any whose weights are within this share.
const least_change_of_model = 0.01

pub type Forecast {
  slowest_pole: F64,
  // The model that it goes by, with its poles pulled in to that one.
  model: Model,
  command: F64,
  // The recent changes in that command, and in the reading that's forecast.
  command_changes: History,
  changes: History,
}
  claim @suits(@model)

// Whether it remembers enough to go by a model of this shape.
pub spec fn Forecast.suits(self, model: Model) -> Bool {
  @changes.size() == model.order()
    and @command_changes.size() >= model.delay + model.command_weights.size
}

// Starts at rest under this command. Later models have to have as many weights as this one, and a
// delay of up to `longest_delay`.
pub fn Forecast.new(
  model: Model,
  longest_delay: Size,
  time_constant: F64,
  command: F64,
) -> Forecast {
  require model.delay <= longest_delay

  slowest_pole = pole_of(slowest_motion_in_time_constants * time_constant)
  Forecast {
    slowest_pole,
    model: with_poles_within(model, slowest_pole),
    command,
    command_changes: History(longest_delay + model.command_weights.size),
    changes: History(model.order()),
  }
}

pub fn Forecast.go_by(edit self, model: Model) {
  proved require @suits(model)

  next = with_poles_within(model, @slowest_pole)
  is_alike = next.delay == @model.delay
    and are_alike(next.reading_weights, @model.reading_weights)
    and are_alike(next.command_weights, @model.command_weights)
  if not is_alike { @model = next }
}

fn are_alike(a: [F64], b: [F64]) -> Bool {
  polynomial.norm(polynomial.subtract(a, b)) <= least_change_of_model * polynomial.norm(b)
}

fn with_poles_within(model: Model, radius: F64) -> Model {
  denominator = polynomial.pull_poles_within(model.denominator(), radius)
  Model { ..model, reading_weights: polynomial.scale(denominator[1..], -1.0) }
}

// Moves on by one sample, in which the actuator applied this command.
pub fn Forecast.advance(edit self, command: F64) {
  @command_changes.push(command - @command)
  @command = command

  arrived = @command_changes.newest_first[@model.delay..][..@model.command_weights.size]
  change = math.dot(@model.reading_weights, @changes.newest_first)
    + math.dot(@model.command_weights, arrived)

  // An overflow would otherwise stay in it for good.
  if change.is_finite() { @changes.push(change) } else { @changes.rest_at(0.0) }
}

// How much the reading should have changed in the latest sample.
pub fn Forecast.change(self) -> F64 { @changes.newest_first[0] }
