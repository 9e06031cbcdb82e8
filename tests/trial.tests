// A regulator in charge of a simulated process. Every test of the closed loop runs one of these.
import math { tau }
import random
import regulator { Model, Output, Regulator, Settings }
import ../helpers { Process }

// The command and the reading that a process starts at rest with.
pub data Rest { command: F64, reading: F64 }

pub data Trial {
  regulator: Regulator,
  // This works in departures from `rest`.
  process: Process,
  rest: Rest,
  // The setpoint is `rise` over `level` in every other run of `hold` samples.
  level: F64 = 100.0,
  rise: F64 = 10.0,
  hold: Int = 400,
  // The standard deviation of the sensor's noise.
  noise: F64 = 0.0,
  rng: random.Rng = random.new(1),
  // The height of a load that cycles every 20 samples, and that's added to the command.
  swing: F64 = 0.0,
  // The true reading at each sample so far.
  readings: List<F64> = [],
  // What each step returned.
  outputs: List<Output> = [],
}

// An oven that's at rest with a command of 40 and a reading of 100. Unless `truth` is given, it's
// just like the guess.
pub fn Trial.new(settings: Settings, truth: Model? = none) -> Trial {
  rest = Rest { command: 40.0, reading: 100.0 }
  Trial {
    regulator: Regulator(settings, rest.command),
    process: Process { truth: truth else settings.guess },
    rest,
  }
}

// The number of the sample that comes next, counting from 0.
pub fn Trial.sample(self) -> Size { @readings.size }

pub fn Trial.reading(self) -> F64 { @rest.reading + @process.reading() }

pub fn Trial.setpoint(self, sample: Int) -> F64 { @level + @rise * F64(sample / @hold % 2) }

// Follows the setpoints, and stops just before the step of sample `end`.
pub fn Trial.run_to(edit self, end: Size) {
  for sample in @sample()..end { _ = @step(@setpoint(sample)) }
}

// Runs one sample. A test that has to act partway through one can call its two halves.
pub fn Trial.step(edit self, setpoint: F64) -> Output {
  output = @ask_regulator(setpoint)
  @actuate()
  output
}

pub fn Trial.ask_regulator(edit self, setpoint: F64) -> Output {
  output = @regulator.step(setpoint, @reading() + @noise * @rng.normal())
  @outputs.push(output)
  output
}

// Passes the regulator's command to the process, which ends the sample.
pub fn Trial.actuate(edit self) {
  load = @swing * (tau * F64(@sample()) / 20.0).sin()
  @readings.push(@reading())
  @process.apply(@regulator.command() - @rest.command + load)
}
