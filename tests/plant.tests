import random
import regulator { Model, Output, Regulator, Settings }
import ../helpers { Process, chosen_response }

// Long enough for any response to finish.
pub const settling = 120

pub fn with_gain(model: Model, factor: F64) -> Model {
  Model { ..model, command_weights: model.command_weights.map(weight => weight * factor) }
}

// A simulated process, its sensor and its regulator.
pub data Plant {
  process: Process,
  regulator: Regulator,
  time_constant: F64,
  // The standard deviation of the sensor's noise.
  noise: F64 = 0.0,
  // The chance that a reading is lost.
  loss: F64 = 0.0,
  rng: random.Rng = random.new(1),
  // What the regulator returned in the latest run.
  outputs: List<Output> = [],
}

pub fn Plant.new(truth: Model, settings: Settings) -> Plant {
  Plant {
    process: Process { truth },
    regulator: Regulator(settings, 0.0),
    time_constant: settings.time_constant,
  }
}

pub fn Plant.run(edit self, setpoint: F64, samples: Size = settling) {
  @outputs.clear()
  for _ in 0..samples {
    reading = if @rng.chance(@loss) {
      F64.nan()
    } else {
      @process.reading() + @noise * @rng.normal()
    }

    @outputs.push(@regulator.step(setpoint, reading)) catch _ { expect reading.is_nan() }
    @process.apply(@regulator.command())
  }
}

// Takes the setpoint up to 1 and back to 0.
pub fn Plant.cycle(edit self, times: Size) {
  for _ in 0..times {
    @run(1.0)
    @run(0.0)
  }
}

// Runs one more cycle, and returns how far its rise strayed from the chosen response.
pub fn Plant.departure(edit self) -> F64 {
  @run(1.0)
  chosen = chosen_response(@process.truth, @time_constant, settling)
  var worst = 0.0
  for index, reading in @process.readings.last_items(settling) {
    worst = max(worst, (reading - chosen[index]).abs())
  }

  @run(0.0)
  worst
}
