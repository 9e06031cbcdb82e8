// Pausing the learning, and resuming it.
import math { tau }
import regulator { Model, Output, PlausibleStep, Range, Regulator, Settings }
import ../helpers { Process }

// A process and its regulator, which start at rest with a command of 40 and a reading of 100.
type Trial {
  process: Process,
  regulator: Regulator,
  setpoint: F64 = 100.0,
  // The height of a load that cycles every 20 samples.
  swing: F64 = 0.0,
  // These have an entry for each sample so far.
  readings: List<F64> = [],
  outputs: List<Output> = [],
}

fn Trial.new(guess: Model, truth: Model, swing: F64 = 0.0) -> Trial {
  settings = Settings {
    guess,
    time_constant: 10.0,
    commands: Range(0.0, 100.0),
    readings: Range(-50.0, 500.0),
    plausible_step: PlausibleStep { after: 30, moves: Range(0.2, 5.0) },
    min_variation: 2.0,
    redesign_interval: 10,
  }

  Trial { process: Process { truth }, regulator: Regulator(settings, 40.0), swing }
}

// Stops just before the step of sample `end`.
fn Trial.run_to(edit self, end: Size) {
  for sample in @outputs.size..end {
    reading = 100.0 + @process.reading()
    output = @regulator.step(@setpoint, reading)
    load = @swing * (tau * F64(sample) / 20.0).sin()
    @process.apply(output.command - 40.0 + load)
    @readings.push(reading)
    @outputs.push(output)
  }
}

test "a load that cycles doesn't spoil a good controller while learning is paused" {
  truth = Model.lags(2.0, [30.0, 8.0], 2)
  var trial = Trial(truth, truth, swing: 15.0)
  trial.regulator.pause_learning()
  trial.run_to(3000)

  worst_error = trial.readings[1500..].map(reading => (reading - 100.0).abs()).max()
  expect worst_error is some(error) and error < 1.61
  expect trial.outputs.all(output => output.learning == :paused and output.redesign == :not_due)
  expect trial.regulator.model() == truth
}
