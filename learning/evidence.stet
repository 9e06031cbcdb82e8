// Turns commands and readings into the equations that a model is fitted to.
//
// The model's equation holds at every sample, and so does any weighted sum of those equations.
// Taking the difference of two removes the steady load, and smoothing them removes noise.
import ../control/delay_range { DelayRange }
import ../control/model { Model }
import ../numeric/polynomial { pole_of }
import ../numeric/signals { History, Smoother, bridge }

// This is divided by the model's order. With less smoothing, a small lag or delay that the model
// leaves out would bias the fit. With more, samples would be so alike that the fit could swing
// wildly after a sudden change in the process.
const smoothing_in_time_constants = 0.5

// Over a gap this short, even a poor forecast is close to the readings.
const longest_bridge_in_time_constants = 0.25

// The command that the process had in a sample, and the change in the reading that was forecast.
data Stimulus { command: F64, expected_change: F64 }

pub type Evidence {
  pub readonly delays: DelayRange,
  longest_bridge: F64,
  readings: History,
  commands: History,
  // The samples that have had no reading since the last one that did.
  unanswered: List<Stimulus> = [],
  // Whether the last reading is recent enough for the next one to be joined to it.
  pub readonly is_continuous: Bool = false,
  // One for the effect, and then one for each cause of any delay.
  smoothers: List<Smoother>,
  terms: List<F64>,
}
  // There's a term for each change in the readings, and for each in the commands past the shortest
  // delay.
  claim @readings.size() >= 2 and @delays.shortest <= @delays.longest < @commands.size()
  claim @terms.size == (@readings.size() - 1) + (@commands.size() - @delays.shortest - 1)
  claim @smoothers.size == @terms.size

// `time_constant` is the chosen response's.
pub fn Evidence.new(shape: Model, delays: DelayRange, time_constant: F64) -> Evidence {
  require delays.shortest <= delays.longest

  term_count = 1 + shape.order() + shape.command_weights.size + delays.longest - delays.shortest
  smoothing = smoothing_in_time_constants * time_constant / F64(shape.order())

  // Taking differences sharpens noise once, and the model's equation does so once for each order.
  smoother = Smoother(pole_of(smoothing), shape.order() + 1)
  Evidence {
    delays,
    longest_bridge: longest_bridge_in_time_constants * time_constant,
    readings: History(shape.order() + 2),
    commands: History(delays.longest + shape.command_weights.size + 1),
    smoothers: List.filled(term_count, smoother),
    terms: List.filled(term_count, 0.0),
  }
}

// The smoothed change in the reading.
pub fn Evidence.effect(self) -> F64 { @terms[0] }

// How many causes it has for each delay, which is one for each of a model's weights.
pub fn Evidence.cause_count(self) -> Int { @terms.size - 1 - (@delays.longest - @delays.shortest) }

// What the weights of a model with this delay should turn into that effect, with the readings
// before the commands.
pub fn Evidence.causes(self, delay: Size) -> List<F64> {
  require @delays.has(delay)
  claim result.size == @cause_count()

  order = @readings.size() - 2
  skipped = delay - @delays.shortest
  List.filled_by(
    @cause_count(),
    index => @terms[1 + index + if index < order { 0 } else { skipped }],
  )
}

// Moves on by one sample that had no reading.
pub fn Evidence.miss(edit self, command: F64, expected_change: F64) {
  @unanswered.push(Stimulus { command, expected_change })
  if F64(@unanswered.size) > @longest_bridge { @is_continuous = false }
  if not @is_continuous { @unanswered.clear() }
}

// Adds a sample, whose equation is multiplied by `trust`. A trust of 0 drops the earlier ones too.
pub fn Evidence.add(edit self, command: F64, reading: F64, trust: F64, expected_change: F64) {
  if not @is_continuous {
    @readings.rest_at(reading)
    @commands.rest_at(command)
    @is_continuous = true
  }

  if trust == 0.0 {
    for edit smoother in @smoothers { smoother.rest_at(0.0) }
  }

  // A straight line would break even a right model's equation, and the fit would explain that away.
  stimuli = replace(edit @unanswered, []) + [Stimulus { command, expected_change }]
  readings = bridge(@readings.newest_first[0], reading, stimuli.map(each => each.expected_change))
  for index, stimulus in stimuli {
    @commands.push(stimulus.command)
    @readings.push(readings[index])
    @smooth_latest_equation(trust)
  }
}

fn Evidence.smooth_latest_equation(edit self, trust: F64) {
  reading_terms = @readings.size() - 1
  for index in 0..@terms.size {
    term = if index < reading_terms {
      change(@readings, index)
    } else {
      change(@commands, @delays.shortest + index - reading_terms)
    }

    @terms[index] = @smoothers[index].smooth(trust * term)
  }
}

// How much a signal changed, `age` samples ago.
fn change(signal: History, age: Int) -> F64 {
  require 0 <= age < signal.size() - 1

  signal.newest_first[age] - signal.newest_first[age + 1]
}
