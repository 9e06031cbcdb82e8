import random
import ../helpers { Kind, Process, are_near, chosen_response, random_model }
import ../numeric/polynomial { pole_of }
import ./design { Requirements }
import ./gaps { Gap }
import ./model { Model }
import ./plausibility { PlausibleStep }

const time_constant = 8.0

// A process under a controller that was designed from its true model.
type Rig { process: Process, controller: Controller, feedback: Feedback, forecast: Forecast }

fn Rig.new(truth: Model, limit: F64 = 1e6, chosen: F64 = time_constant) -> Rig {
  moves = if truth.drive() > 0.0 { Range(1e-30, 1e9) } else { Range(-1e9, -1e-30) }
  needs = Requirements {
    pole: pole_of(chosen),
    plausible_step: PlausibleStep { after: 20, moves },
    max_condition: 1e9,
    max_sensitivity: 1e3,
  }

  controller = design.design(truth, needs)
  feedback = Feedback(controller, truth.delay, needs.pole, Range(-limit, limit), 0.0)
  forecast = Forecast(truth, truth.delay, chosen, 0.0)
  Rig { process: Process { truth }, controller, feedback, forecast }
}

fn Rig.respond(edit self, sample: Sample) -> Bool {
  @forecast.advance(@feedback.actuator.applied)
  @feedback.respond(@controller, sample, @forecast)
}

fn Rig.miss(edit self) {
  @forecast.advance(@feedback.actuator.applied)
  @feedback.miss(@forecast)
}

fn Rig.run(edit self, setpoint: F64, samples: Size) {
  for _ in 0..samples {
    expect @respond(Sample { setpoint, reading: @process.reading() })
    @process.apply(@feedback.actuator.command)
  }
}

test "every kind of process gets the chosen response" {
  truth = each(Kind.all).model()
  var rig = Rig(truth)
  rig.run(1.0, 100)
  expect are_near(rig.process.readings, chosen_response(truth, time_constant, 100), 1e-9)
}

type Picks = List<u8> where 1 <= it.size <= 3

test "any lags with any delay get the chosen response" (lags: Picks, delay: u8) {
  truth = Model.lags(2.0, lags.map(pick => F64(pick) / 4.0 + 1.0), delay)
  var rig = Rig(truth)
  rig.run(1.0, 400)
  expect are_near(rig.process.readings, chosen_response(truth, time_constant, 400), 1e-6)
}

test "any model that's accepted gets the chosen response" {
  var rng = random.new(1), accepted = 0
  for _ in 0..300 {
    truth = random_model(edit rng)
    var rig = Rig(truth) catch _ { continue }
    rig.run(1.0, 200)
    expect are_near(rig.process.readings, chosen_response(truth, time_constant, 200), 1e-6)
    accepted += 1
  }

  expect accepted > 250
}

test "however often a process is sampled, it gets the chosen response or a rejection" {
  var rng = random.new(1)
  for _ in 0..150 {
    chosen = 30.0 * 300.0.pow(rng.float())
    truth =
      Model.lags(1.0, List.filled_by(1 + rng.below(4), _ => chosen * (0.5 + 2.0 * rng.float())))
    var rig = Rig(truth, chosen: chosen) catch _ {
      expect chosen > if truth.order() == 4 { 250.0 } else { 1000.0 }
      expect truth.order() >= 3
      continue
    }

    samples = (8.0 * chosen).to_int_clamped(0, 100_000)
    rig.run(1.0, samples)
    expect are_near(rig.process.readings, chosen_response(truth, chosen, samples), 0.01)
  }
}

test "the error from a load dies away at the chosen rate" {
  var rig = Rig(each(Kind.all).model())
  rig.process.load = 1.0
  rig.run(0.0, 160)

  // Twenty time constants shrink an error by 2e-9. Poles that coincide give a little of that back.
  expect rig.process.readings.any(reading => reading.abs() > 0.1)
  expect rig.process.reading().abs() < 1e-6
}

test "a command that's held at its limit doesn't wind up" {
  var rig = Rig(each(Kind.slow, :quick, :two_lags).model(), limit: 1.0)
  rig.run(5.0, 1000)
  expect rig.feedback.actuator.command == 1.0

  rig.run(0.5, 100)
  expect rig.process.reading().is_near(0.5, 0.01)
  expect rig.process.readings.last_items(100).all(reading => reading > 0.499)
}

test "a tank that fills at the pump's limit doesn't overshoot" {
  var rig = Rig(Kind.integrating.model(), limit: 1.0)
  rig.run(10.0, 400)
  expect rig.process.readings.all(reading => reading <= 10.000001)
  expect rig.process.reading().is_near(10.0, 1e-6)
}

test "a loop at rest keeps its command, from the start and under a new controller" {
  first = Rig(Model.lags(1.0, [20.0, 5.0])).controller
  second = Rig(Model.lags(9.0, [3.0, 40.0])).controller
  var feedback = Feedback(first, 0, 0.9, Range(0.0, 100.0), 37.0)
  forecast = Forecast(first.model, 0, time_constant, 37.0)
  for controller in [first, first, second, second] {
    expect feedback.respond(controller, Sample { setpoint: 1e9, reading: 1e9 }, forecast)
    expect feedback.actuator.command == 37.0
  }
}

type Delay = Int where 0 <= it <= 20

test "a loop at rest keeps its command under a controller with another delay" (a: Delay, b: Delay) {
  first = Rig(Model.lags(1.0, [20.0, 5.0], a)).controller
  second = Rig(Model.lags(9.0, [3.0, 40.0], b)).controller
  var feedback = Feedback(first, 20, 0.9, Range(0.0, 100.0), 37.0)
  forecast = Forecast(first.model, 20, time_constant, 37.0)
  for controller in [first, first, second, second] {
    expect feedback.respond(controller, Sample { setpoint: 1e9, reading: 1e9 }, forecast)
    expect feedback.actuator.command == 37.0
  }
}

type Event = step | miss | override(i8)

test "a controller with another delay allows for the commands that are on their way" (
  old_delay: Delay,
  new_delay: Delay,
  events: List<Event>,
) {
  pole = pole_of(time_constant)
  var rig = Rig(Model.lags(1.0, [20.0], new_delay))
  new_controller = replace(edit rig.controller, Rig(Model.lags(1.0, [20.0], old_delay)).controller)
  rig.feedback = Feedback(rig.controller, 20, pole, rig.feedback.law.limits, 0.0)
  rig.run(1.0, 1)
  for event in events.first_items(30) {
    match event {
      :step => expect rig.respond(Sample { setpoint: 1.0, reading: rig.process.reading() })
      :miss => rig.miss()
      :override(command) => {
        rig.miss()
        rig.feedback.override(F64(command) / 10.0)
      }
    }

    rig.process.apply(rig.feedback.actuator.command)
  }

  // While gaps keep coming, a command isn't the controller's own, but a mean of several.
  rig.run(1.0, 1)
  while rig.feedback.gaps.recurring() is not none { rig.run(1.0, 1) }
  rig.controller = new_controller
  rig.run(1.0, new_delay + 30)

  // From when its first command arrives, the error has only the loop's two chosen poles.
  errors = rig.process.readings.last_items(32).map(reading => reading - 1.0)
  for at in 2..errors.size {
    expect errors[at].is_near(2.0 * pole * errors[at - 1] - pole * pole * errors[at - 2], 1e-9)
  }
}

test "an overflow holds the command, and passes" {
  var rig = Rig(Kind.slow.model())
  expect not rig.respond(Sample { setpoint: 1e308, reading: 0.0 })
  expect rig.feedback.actuator.command == 0.0

  expect rig.respond(Sample { setpoint: 0.0, reading: 0.0 })
  rig.run(1.0, 200)
  expect rig.process.reading().is_near(1.0, 1e-6)
}

// Loses every other reading twice, and returns the gap that's then planned for. The forecast is of
// `while_missed` for each sample that's lost, and of `closing` for each of the others.
fn gap_after_two(while_missed: F64, closing: F64, moved: F64) -> Gap? {
  law = Rig(Kind.slow.model()).feedback.law
  var gaps = Gaps(0.9)
  for _ in 0..2 {
    var gap = OpenGap()
    gap.add(Missed { actuator: Actuator(0.0, :following), expected_change: while_missed }, law)
    gaps.count_gap(gap.summary(moved, closing))
    gaps.count_reading()
  }

  gaps.recurring()
}

test "the drift is what the forecast didn't explain, in each sample" {
  expect gap_after_two(1.0, 2.0, moved: 9.0) == Gap { length: 1.0, drift: 3.0 }
}

test "a gap whose drift overflows isn't planned for" {
  expect gap_after_two(F64.max_value(), F64.max_value(), moved: 0.0) is none
}
