// How well a trial went.
import regulator { Model, Settings }
import ./trial { Trial }

// How far the reading ever got outside the two setpoints.
pub fn stray(trial: Trial) -> F64 {
  var worst = 0.0
  for reading in trial.readings {
    worst = max(worst, max(trial.level - reading, reading - trial.level - trial.rise))
  }

  worst
}

// The worst error in the last 100 samples before a move, in the second half of the trial.
pub fn unsettled_by(trial: Trial) -> F64 {
  var worst = 0.0
  for sample in trial.sample() / 2..trial.sample() {
    if sample % trial.hold < trial.hold - 100 { continue }
    worst = max(worst, (trial.readings[sample] - trial.setpoint(sample)).abs())
  }

  worst
}

// How far the last quarter of an oven's trial is from one whose guess and process were this model
// all along.
pub fn departure_from(model: Model, trial: Trial) -> F64 {
  ideal = Trial(Settings { ..trial.settings, guess: model }).after(trial.sample())
  var worst = 0.0
  for sample in trial.sample() * 3 / 4..trial.sample() {
    worst = max(worst, (trial.readings[sample] - ideal.readings[sample]).abs())
  }

  worst
}

// The mean reading in the second half of the trial.
pub fn mean_reading(trial: Trial) -> F64 {
  half = trial.readings.last_items(trial.sample() / 2)
  half.sum() / F64(half.size)
}

pub fn controller_gain(trial: Trial) -> F64 {
  trial.regulator.controller().model.step_response(100_000)
}
