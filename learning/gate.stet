// Decides which samples are worth learning from.

pub type Verdict = open | too_little_variation | disturbed

// A window can be too long for a Size, since it's the sum of a delay and three time constants.
pub type Samples = Int where it >= 0

pub type Gate {
  pub readonly min_variation: F64,
  // How many commands are judged together, and how long a disturbance takes to pass.
  pub readonly window: Samples,
  // The last `window` commands, oldest first.
  pub readonly recent: List<F64> = [],
  was_varied: Bool = false,
  // For this many more samples, commands that begin to vary do so because the user asked.
  pub readonly prompted_for: Samples = 0,
  // The samples that have been judged since the last disturbance, up to `window`.
  pub readonly calm_for: Samples,
}

pub fn Gate.new(min_variation: F64, window: Samples) -> Gate {
  claim identical(result.min_variation, min_variation) and result.window == window

  Gate { min_variation, window, calm_for: window }
}

// Notes that the user has asked for a move.
pub fn Gate.prompt(edit self) { @prompted_for = @window }

// Notes that the next samples will show something other than what the commands did.
pub fn Gate.disturb(edit self) { @calm_for = 0 }

// Takes the command that the process was given since the last sample, and judges this sample. The
// last `delay` commands haven't reached the process yet.
pub fn Gate.judge(edit self, command: F64, delay: Size) -> Verdict {
  spec all = old @recent + [command]

  claim identical(@recent, all[max(0, all.size - @window)..])
  claim if @is_quiet(delay) { result == :too_little_variation }

  @recent.push(command)
  if @recent.size > @window { @recent.remove_range(0, @recent.size - @window) }

  // Commands that start to move unasked are answering a change of load. A fit would take the
  // reading's move for their doing.
  is_varied = @has_variation()
  if is_varied and not @was_varied and @prompted_for == 0 { @disturb() }
  @was_varied = is_varied

  is_disturbed = @calm_for < @window
  if is_disturbed { @calm_for += 1 }
  if @prompted_for > 0 { @prompted_for -= 1 }

  // Until a move has arrived, the readings have nothing in them but noise.
  if not (is_varied and spans(@arrived(delay), @min_variation)) { return :too_little_variation }
  if is_disturbed { :disturbed } else { :open }
}

// The recent commands that have reached the process.
pub fn Gate.arrived(self, delay: Size) -> [F64] { @recent[..max(0, @recent.size - delay)] }

// No two of those are as far apart as the user's threshold.
pub spec fn Gate.is_quiet(self, delay: Size) -> Bool {
  every a in @arrived(delay) {
    every b in @arrived(delay) { a - b < @min_variation }
  }
}

// A steady ramp that nobody asked for doesn't count. It's how the loop answers a slow drift, and as
// the reading stays still, a fit would conclude that commands do nothing.
fn Gate.has_variation(self) -> Bool {
  spans(@recent, @min_variation)
    and (@prompted_for > 0 or spans(without_trend(@recent), @min_variation))
}

fn spans(values: [F64], distance: F64) -> Bool {
  values.max() is some(highest) and values.min() is some(lowest) and highest - lowest >= distance
}

// Takes away the slope of the line from the first value to the last.
fn without_trend(values: [F64]) -> List<F64> {
  if values.size < 2 { return copy values }
  slope = (values[values.size - 1] - values[0]) / F64(values.size - 1)
  List.filled_by(values.size, index => values[index] - slope * F64(index))
}
