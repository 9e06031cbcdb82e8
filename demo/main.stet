// Lowers a tank's level in steps, once with a self-tuning regulator and once with a fixed
// controller.
import regulator { Model, PlausibleStep, Range, Regulator, Settings }
import ./tank { Tank, full_speed, pipe_delay }

const settings = Settings {
  guess: Model.integrator(0.01, delay: pipe_delay),
  time_constant: 10.0,
  commands: Range(0.0, 100.0),
  readings: Range(0.0, 200.0),
  plausible_step: PlausibleStep { after: 10, moves: Range(0.03, 3.0) },
  min_variation: 1.0,
  redesign_interval: 10,
  // The tank is different at every step, so earlier steps should soon be forgotten.
  memory: 20.0,
}

const samples_per_step = 100

// A level has settled once it stays within 5% of a 5 cm step.
const settled_error = 0.25

// Returns how many samples the level took to settle at each setpoint.
fn settling_times(chosen: Settings, setpoints: [F64]) -> List<Int> {
  var control = Regulator(chosen, full_speed), water = Tank.full(), times = List<Int>()
  for setpoint in setpoints {
    var settled_at = 0
    for sample in 1..=samples_per_step {
      if (water.level - setpoint).abs() > settled_error { settled_at = sample }

      output = control.step(setpoint, water.level)
      water.pump(output.command)
      if output.redesign is :rejected(why) { Log.line("kept the last controller: {why}") }
    }

    times.push(settled_at)
  }

  times
}

// A level that's only in range for the last few samples is just swinging through it.
fn describe(time: Int) -> Text {
  if time < samples_per_step - 10 { "{time}" } else { "never" }
}

fn print_row(cells: [Str]) {
  Console.print(cells.map(cell => cell.pad_start(13)).join(""))
}

fn main() {
  setpoints = List.filled_by(15, step => 100.0 - 5.0 * F64(step))
  tuning = settling_times(settings, setpoints)
  fixed = settling_times(Settings { ..settings, redesign_interval: 1_000_000 }, setpoints)

  Console.print("Samples to settle after each 5 cm drop. The chosen response takes 33.")
  print_row(["level", "self-tuning", "fixed"])
  for step in 1..setpoints.size {
    print_row(["{setpoints[step]} cm", describe(tuning[step]), describe(fixed[step])])
  }
}
