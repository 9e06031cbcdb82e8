// The settings that the tests start from.
import regulator { Model, PlausibleStep, Range, Settings }

// For an oven, whose power is in percent and whose readings are in degrees.
pub fn oven_settings(guess: Model, time_constant: F64 = 10.0) -> Settings {
  Settings {
    guess,
    time_constant,
    commands: Range(0.0, 100.0),
    readings: Range(-50.0, 500.0),
    plausible_step: PlausibleStep { after: 30, moves: Range(0.2, 5.0) },
    min_variation: 2.0,
    redesign_interval: 10,
  }
}

// For any kind of process that's moved between 0 and 1, and is within a factor of 10 of the guess.
pub fn unit_settings(guess: Model) -> Settings {
  moved = guess.step_response(30)
  moves = Range(min(moved / 10.0, moved * 10.0), max(moved / 10.0, moved * 10.0))
  Settings {
    guess,
    time_constant: 8.0,
    commands: Range(-20.0, 20.0),
    readings: Range(-1000.0, 1000.0),
    plausible_step: PlausibleStep { after: 30, moves },
    min_variation: 0.1,
    redesign_interval: 5,
  }
}
