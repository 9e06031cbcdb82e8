import ./control/delay_range { DelayRange }
import ./control/design { Rejection, Requirements }
import ./control/model { Model }
import ./control/plausibility { PlausibleStep }
import ./numeric/polynomial { longest_time_constant, pole_of }
import ./numeric/range { Range }

// A design's time and memory grow with the delay, so a mistyped one could kill the caller.
const longest_delay = 10_000

// Each delay in the range has a fit of its own, which every sample that's learned from refines.
const widest_delay_range = 100

// All times are in samples.
pub data Settings {
  // The first controller is designed for this. Its delay can be at most 10,000. Every later model
  // has the same number of weights, and unless `delays` is given, the same delay.
  guess: Model,
  // Errors should shrink by a factor of e in this time.
  time_constant: F64,
  // What the actuator can take.
  commands: Range,
  // All that a working sensor can report. Setpoints have to be in this range too.
  readings: Range,
  plausible_step: PlausibleStep,
  // Learning freezes while the recent commands span less than this. It should be more than the
  // jitter that sensor noise puts in them, or the model will be fitted to noise.
  min_variation: F64,
  // The fewest samples from one redesign to the next.
  redesign_interval: Size,
  // A sample's importance to the fit shrinks by a factor of e once this many more have been
  // learned from. The default is two windows. A window is three time constants, the longest delay
  // and a sample for each weight, so a long delay makes the default long too. Unless it's infinite,
  // the samples from before a clear change in the process are forgotten at once.
  memory: F64? = none,
  // A model is nearly singular if its design equation's condition number is over this.
  max_condition: F64 = 1e8,
  // A design is fragile if its loop would amplify some disturbance by more than this.
  max_sensitivity: F64 = 10.0,
  // The delay is learned within this range, which has to include the guess's. Its longest can be at
  // most 10,000, and at most 100 more than its shortest.
  delays: DelayRange? = none,
}

// What `Regulator.new` can refuse, and what it asks of each.
pub table Setting   | rule: Str {
  time_constant     | "above 0, and short enough that an error shrinks at all"
  commands          | "a finite range with its low end below its high end"
  readings          | "a finite range with its low end below its high end"
  plausible_step    | "a range that leaves out 0, after 1 to 1,000,000 samples"
  min_variation     | "finite and above 0"
  redesign_interval | "at least 1"
  memory            | "at least 1"
  max_condition     | "finite and above 1"
  max_sensitivity   | "finite and above 1"
  command           | "in the range of commands"
  delay             | "at most 10,000 samples"
  delays            | "a range that has the guess's delay, with its longest at most 10,000 and at most 100 more than its shortest"
}

pub type SetupError = invalid(Setting) | guess_rejected(Rejection)

SetupError is Shown {
  fn text(self) -> Text {
    match self {
      :invalid(setting) => "{setting.name} has to be {setting.rule}"
      :guess_rejected(why) => "the guess was rejected: {why}"
    }
  }
}

// Each test is written so that a NaN fails it.
internal fn Settings.first_invalid(self) -> Setting? {
  if not (0.0 < @time_constant <= longest_time_constant) { return :time_constant }
  if not (pole_of(@time_constant) < 1.0) { return :time_constant }
  if not is_finite_above(@commands.high - @commands.low, 0.0) { return :commands }
  if not is_finite_above(@readings.high - @readings.low, 0.0) { return :readings }
  if not @plausible_step.is_valid() { return :plausible_step }
  if not is_finite_above(@min_variation, 0.0) { return :min_variation }
  if @redesign_interval < 1 { return :redesign_interval }
  if @memory is some(memory) and not (memory >= 1.0) { return :memory }
  if not is_finite_above(@max_condition, 1.0) { return :max_condition }
  if not is_finite_above(@max_sensitivity, 1.0) { return :max_sensitivity }
  if @guess.delay > longest_delay { return :delay }
  none
}

// The delays that a model may have.
internal fn Settings.delay_range(self) -> DelayRange { @delays else DelayRange.only(@guess.delay) }

internal fn Settings.has_valid_delays(self) -> Bool {
  delays = @delay_range()
  delays.has(@guess.delay)
    and delays.longest <= longest_delay
    and delays.longest - delays.shortest <= widest_delay_range
}

fn is_finite_above(value: F64, floor: F64) -> Bool { value.is_finite() and value > floor }

internal fn Settings.requirements(self) -> Requirements {
  Requirements {
    pole: pole_of(@time_constant),
    plausible_step: @plausible_step,
    max_condition: @max_condition,
    max_sensitivity: @max_sensitivity,
  }
}

// How many commands are judged together: three time constants, the longest delay, and one for each
// weight.
internal spec fn Settings.window(self) -> Int {
  ((3.0 * @time_constant).ceil().to_int() else 0)
    + (@delays?.longest else @guess.delay)
    + @guess.reading_weights.size
    + @guess.command_weights.size
}
