import random
import regulator { Output, Regulator, Settings }
import ../helpers { Process }

// A process and its regulator, which start at rest with a command of 40 and a reading of 100.
pub data Trial {
  process: Process,
  regulator: Regulator,
  // The setpoint is this much over 100 in every other run of 200 samples.
  rise: F64 = 10.0,
  // The standard deviation of the sensor's noise.
  noise: F64 = 0.0,
  rng: random.Rng = random.new(1),
  // These have an entry for each sample so far. The readings are the true ones.
  readings: List<F64> = [],
  outputs: List<Output> = [],
}

pub fn Trial.new(settings: Settings) -> Trial {
  Trial { process: Process { truth: settings.guess }, regulator: Regulator(settings, 40.0) }
}

pub fn Trial.setpoint(self, sample: Int) -> F64 { 100.0 + @rise * F64(sample / 200 % 2) }

// Stops just before the step of sample `end`.
pub fn Trial.run_to(edit self, end: Size) {
  for sample in @outputs.size..end {
    reading = 100.0 + @process.reading()
    output = @regulator.step(@setpoint(sample), reading + @noise * @rng.normal())
    @process.apply(output.command - 40.0)
    @readings.push(reading)
    @outputs.push(output)
  }
}
