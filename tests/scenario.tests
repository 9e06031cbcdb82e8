// Long runs of an oven, which starts at rest with a command of 40 and a reading of 100.
import random
import regulator { Model, Regulator, Settings }
import ../helpers { Process }

// The process turns into another, by equal steps over this many samples.
pub data Change { into: Model, at: Int = 2000, over: Int = 1 }

pub type Actuator =
  | exact
  // Rounds the command to a multiple of this, so a relay's is 100.
  | staged(F64)
  // Takes the command as its duty once in each period of this many samples, and is on first.
  | pulsed(Int)

// The last few readings of each period are lost, or each has a chance of it.
pub type Loss = last_of(Int, Int) | by_chance(F64)

pub data Scenario {
  settings: Settings,
  // What the process is at first, if it isn't the guess.
  truth: Model? = none,
  change: Change? = none,
  samples: Size = 8000,
  // The setpoint is `rise` over `level` in every other run of `hold` samples.
  level: F64 = 100.0,
  rise: F64 = 10.0,
  hold: Int = 400,
  // Each reading is off by up to this much, either way.
  noise: F64 = 0.0,
  loss: Loss? = none,
  seed: Int = 1,
  actuator: Actuator = :exact,
  is_paused: Bool = false,
}

pub data Run {
  scenario: Scenario,
  regulator: Regulator,
  // The true reading at each sample.
  readings: List<F64>,
  // The samples whose steps said `learned`.
  learned_at: List<Int>,
}

pub fn Scenario.setpoint(self, sample: Int) -> F64 { @level + @rise * F64(sample / @hold % 2) }

pub fn Scenario.run(self) -> Run {
  first = @truth else @settings.guess
  var regulator = Regulator(@settings, 40.0), process = Process { truth: first }
  var readings = List<F64>(), learned_at = List<Int>()
  var rng = random.new(@seed), duty = 0.0
  if @is_paused { regulator.pause_learning() }

  for sample in 0..@samples {
    if @change is some(change) and change.at <= sample < change.at + change.over {
      process.truth = part_way(first, change.into, F64(sample + 1 - change.at) / F64(change.over))
    }

    reading = 100.0 + process.reading()
    is_lost = match @loss {
      none => false
      some(:last_of(count, period)) => sample % period >= period - count
      some(:by_chance(chance)) => rng.chance(chance)
    }

    if is_lost {
      expect regulator.step(@setpoint(sample), F64.nan()) fails :bad_reading(_)
    } else {
      sensed = reading + @noise * (2.0 * rng.float() - 1.0)
      if regulator.step(@setpoint(sample), sensed).learning == :learned { learned_at.push(sample) }
    }

    applied = match @actuator {
      :exact => regulator.command()
      :staged(stage) => (regulator.command() / stage).round() * stage
      :pulsed(period) => {
        if sample % period == 0 { duty = regulator.command() / 100.0 * F64(period) }
        100.0 * (duty - F64(sample % period)).clamp(0.0, 1.0)
      }
    }

    if @actuator != :exact { regulator.report_applied(applied) }
    process.apply(applied - 40.0)
    readings.push(reading)
  }

  Run { scenario: self, regulator, readings, learned_at }
}

// Only the command weights change gradually.
fn part_way(from: Model, into: Model, share: F64) -> Model {
  command_weights = List.filled_by(
    into.command_weights.size,
    age => (1.0 - share) * from.command_weights[age] + share * into.command_weights[age],
  )

  Model { ..into, command_weights }
}

// How far the reading ever got outside the two setpoints.
pub fn Run.stray(self) -> F64 {
  var worst = 0.0
  for reading in @readings {
    worst = max(worst, max(@scenario.level - reading, reading - @scenario.level - @scenario.rise))
  }

  worst
}

// How much further that is than under a controller that never changes.
pub fn Run.extra_stray(self) -> F64 {
  @stray() - Scenario { ..@scenario, is_paused: true }.run().stray()
}

// The worst error in the last 100 samples before a move, in the second half of the run.
pub fn Run.unsettled_by(self) -> F64 {
  var worst = 0.0
  for sample in @readings.size / 2..@readings.size {
    if sample % @scenario.hold < @scenario.hold - 100 { continue }
    worst = max(worst, (@readings[sample] - @scenario.setpoint(sample)).abs())
  }

  worst
}

// How far the last quarter of the run is from one whose guess and process were this all along.
pub fn Run.departure_from(self, model: Model) -> F64 {
  settings = Settings { ..@scenario.settings, guess: model }
  ideal = Scenario { settings, samples: @scenario.samples }.run()
  var worst = 0.0
  for sample in @readings.size * 3 / 4..@readings.size {
    worst = max(worst, (@readings[sample] - ideal.readings[sample]).abs())
  }

  worst
}

// The mean reading in the second half of the run.
pub fn Run.mean(self) -> F64 {
  half = @readings.last_items(@readings.size / 2)
  half.sum() / F64(half.size)
}

pub fn Run.controller_gain(self) -> F64 { @regulator.controller().model.step_response(100_000) }
