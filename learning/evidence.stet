// Turns commands and readings into the equations that a model is fitted to.
//
// The model's equation holds at every sample, and so does any weighted sum of those equations.
// Taking the difference of two removes the steady load, and smoothing them removes noise.
import ../control/model { Model }
import ../numeric/polynomial { pole_of }
import ../numeric/signals { History, Smoother }

// This is divided by the model's order. With less smoothing, a small lag or delay that the model
// leaves out would bias the fit. With more, samples would be so alike that the fit could swing
// wildly after a sudden change in the process.
const smoothing_in_time_constants = 0.5

// Over a gap this short, the readings are close to a straight line.
const longest_gap_in_time_constants = 0.25

pub type Evidence {
  delay: Size,
  longest_gap: F64,
  readings: History,
  commands: History,
  // The commands of the samples that have had no reading since the last one that did.
  unanswered: List<F64> = [],
  // Whether the last reading is recent enough for the next one to be joined to it.
  pub readonly is_continuous: Bool = false,
  // One for the effect, and then one for each cause.
  smoothers: List<Smoother>,
  terms: List<F64>,
}
  // There's a term for each change in the readings, and for each in the commands past the delay.
  claim @readings.size() >= 2 and @commands.size() > @delay
  claim @terms.size == (@readings.size() - 1) + (@commands.size() - @delay - 1)
  claim @smoothers.size == @terms.size

// `time_constant` is the chosen response's.
pub fn Evidence.new(shape: Model, time_constant: F64) -> Evidence {
  term_count = 1 + shape.order() + shape.command_weights.size
  smoothing = smoothing_in_time_constants * time_constant / F64(shape.order())

  // Taking differences sharpens noise once, and the model's equation does so once for each order.
  smoother = Smoother(pole_of(smoothing), shape.order() + 1)
  Evidence {
    delay: shape.delay,
    longest_gap: longest_gap_in_time_constants * time_constant,
    readings: History(shape.order() + 2),
    commands: History(shape.delay + shape.command_weights.size + 1),
    smoothers: List.filled(term_count, smoother),
    terms: List.filled(term_count, 0.0),
  }
}

// The smoothed change in the reading.
pub fn Evidence.effect(self) -> F64 { @terms[0] }

// What the model's weights should turn into that effect, with the readings before the commands.
pub fn Evidence.causes(self) -> [F64] { @terms[1..] }

// Moves on by one sample that had no reading.
pub fn Evidence.miss(edit self, command: F64) {
  @unanswered.push(command)
  if F64(@unanswered.size) > @longest_gap { @is_continuous = false }
  if not @is_continuous { @unanswered.clear() }
}

// Adds a sample, whose equation is multiplied by `trust`. A trust of 0 drops the earlier ones too.
pub fn Evidence.add(edit self, command: F64, reading: F64, trust: F64) {
  if not @is_continuous {
    @readings.rest_at(reading)
    @commands.rest_at(command)
    @is_continuous = true
  }

  if trust == 0.0 {
    for edit smoother in @smoothers { smoother.rest_at(0.0) }
  }

  commands = replace(edit @unanswered, []) + [command]
  slope = (reading - @readings.newest_first[0]) / F64(commands.size)
  for index, applied in commands {
    @commands.push(applied)
    @readings.push(reading - slope * F64(commands.size - 1 - index))
    @smooth_latest_equation(trust)
  }
}

fn Evidence.smooth_latest_equation(edit self, trust: F64) {
  terms = changes(@readings.newest_first) + changes(@commands.newest_first[@delay..])
  for index, term in terms { @terms[index] = @smoothers[index].smooth(trust * term) }
}

fn changes(newest_first: [F64]) -> List<F64> {
  require newest_first.size >= 1

  List.filled_by(newest_first.size - 1, age => newest_first[age] - newest_first[age + 1])
}
