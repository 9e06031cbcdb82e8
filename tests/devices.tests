// The ways in which a trial's sensor and actuator can fall short.
import random

pub type Noise =
  // Each reading is off by up to this much, either way.
  | uniform(F64)
  // Holds the standard deviation.
  | normal(F64)

pub fn Noise.draw(self, edit rng: random.Rng) -> F64 {
  match self {
    :uniform(most) => most * (2.0 * rng.float() - 1.0)
    :normal(deviation) => deviation * rng.normal()
  }
}

// The last few readings of each period are lost, or each has a chance of it.
pub type Loss = last_of(Int, Int) | by_chance(F64)

pub fn Loss.strikes(self, sample: Int, edit rng: random.Rng) -> Bool {
  match self {
    :last_of(count, period) => sample % period >= period - count
    :by_chance(chance) => rng.chance(chance)
  }
}

// What a trial reports by `override`.
pub type Override =
  | manual(F64)
  // Moves by at most this much in a sample.
  | rate_limit(F64)
  // Keeps this many decimal places.
  | rounding(Size)

// `last` is the command that the process had in the sample before.
pub fn Override.command(self, given: F64, last: F64) -> F64 {
  match self {
    :manual(command) => command
    :rate_limit(rate) => given.clamp(last - rate, last + rate)
    :rounding(places) => given.round_to(places)
  }
}

// What a trial reports by `report_applied`, unless it's exact.
pub type Actuator =
  | exact
  // Rounds the command to a multiple of this, so a relay's is 100.
  | staged(F64)
  // Takes the command as its duty once in each period of this many samples, and is on first.
  | pulsed(Int)
  | stuck(F64)

// `duty` is how many samples of the present period a pulsed actuator is on for.
pub fn Actuator.output(self, command: F64, sample: Int, edit duty: F64) -> F64 {
  match self {
    :exact => command
    :staged(stage) => (command / stage).round() * stage
    :pulsed(period) => {
      if sample % period == 0 { duty = command / 100.0 * F64(period) }
      100.0 * (duty - F64(sample % period)).clamp(0.0, 1.0)
    }
    :stuck(position) => position
  }
}
