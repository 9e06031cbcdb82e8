import random
import ../helpers { Kind, Process, are_near }

// What's forecast for each reading, which only matters across a gap.
const no_change = 0.0

fn learner_for(truth: Model, memory: F64? = none) -> Learner {
  guess = Model {
    reading_weights: List.filled(truth.order(), 0.1),
    command_weights: List.filled(truth.command_weights.size, 0.2),
    delay: truth.delay,
  }

  Learner(guess, DelayRange.only(truth.delay), 8.0, 0.01, memory)
}

fn shake(edit learner: Learner, edit process: Process, samples: Size) {
  var rng = random.new(1)
  for _ in 0..samples {
    command = rng.normal()
    process.apply(command)
    _ = learner.observe(command, process.reading(), no_change)
  }
}

fn has_found(learner: Learner, truth: Model) -> Bool {
  are_near(learner.model.reading_weights, truth.reading_weights, 1e-4)
    and are_near(learner.model.command_weights, truth.command_weights, 1e-4)
}

test "every kind of process is learned, despite a steady load" {
  truth = each(Kind.all).model()
  var learner = learner_for(truth), process = Process { truth, load: 3.0 }
  shake(edit learner, edit process, 500)
  expect has_found(learner, truth)
}

test "a change is followed, unless the memory is endless" {
  (memory, follows) = each((30.0, true), (F64.infinity(), false))
  var process = Process { truth: Model.lags(1.0, [20.0]) }
  var learner = learner_for(process.truth, memory)
  shake(edit learner, edit process, 500)
  process.truth = Model.lags(4.0, [5.0])
  shake(edit learner, edit process, 500)
  expect has_found(learner, process.truth) == follows
}

test "a tie keeps the delay, though rounding may favor another" {
  // Commands that repeat every 4 samples can't tell a delay of 10 from one of 6 or 14.
  var process = Process { truth: Model.lags(1.0, [each(3.0, 7.0, 20.0)], delay: 10) }
  var learner = Learner(process.truth, DelayRange(2, 20), 2.0, 0.01, 20.0)
  for sample in 0..3000 {
    command = [0.3, 1.7, -0.9, 0.1][sample % 4]
    process.apply(command)
    learning = learner.observe(command, process.reading(), no_change)
    expect learner.model.delay == 10 and (sample < 100 or learning == :learned)
  }
}

test "a misfit that overflows leaves a sample out" {
  delays = DelayRange(0, each(0, 3))
  var process = Process { truth: Kind.slow.model() }
  var learner = Learner(process.truth, delays, 8.0, 0.01, none)
  shake(edit learner, edit process, 100)
  before = copy learner.candidates
  expect learner.observe(1.0, 1e200, no_change) == :overflowed
  expect learner.candidates == before
}

test "under a steady command, no reading changes the fit" (readings: List<F64>) {
  var learner = learner_for(Kind.slow.model())
  before = copy learner
  for reading in readings { expect learner.observe(2.0, reading, no_change) == :frozen }
  expect learner.model == before.model and learner.candidates == before.candidates
}

test "a sample that overflows leaves the model alone" {
  var process = Process { truth: Kind.slow.model() }
  var learner = learner_for(process.truth)
  shake(edit learner, edit process, 500)
  expect learner.observe(1e300, 0.0, no_change) == :overflowed
  expect has_found(learner, process.truth)
}

test "the window is three time constants, the delay and a sample for each weight" {
  var learner = Learner(Model.lags(1.0, [20.0], delay: 5), DelayRange.only(5), 8.0, 1.0, none)
  for _ in 0..100 { _ = learner.observe(0.0, 0.0, no_change) }
  learner.prompt()
  for _ in 0..5 { expect learner.observe(1.0, 0.0, no_change) == :frozen }
  for _ in 1..24 + 2 { expect learner.observe(1.0, 0.0, no_change) == :learned }
  expect learner.observe(1.0, 0.0, no_change) == :frozen
}

test "trust is 0 while the equation reaches back to a disturbance, and then eases up to 1" {
  // The window is 26 samples, and a first-order equation of changes reaches back 2.
  var learner = Learner(Model.lags(1.0, [20.0]), DelayRange.only(0), 8.0, 1.0, none)
  var trusts = List<F64>()
  for _ in 0..30 {
    _ = learner.observe(0.0, 0.0, no_change)
    trusts.push(learner.trust())
  }

  expect trusts[..2] == [0.0, 0.0] and trusts[2] > 0.0 and trusts.is_sorted()
  expect trusts[13] == 0.25 and trusts[25..].all(trust => trust == 1.0)
}

test "a guess of a higher order stands until the fit has had two time constants of samples" {
  (order, wait) = each((1, 0), (2, 16), (3, 16))
  guess = Model.lags(1.0, List.filled(order, 20.0))
  var learner = Learner(guess, DelayRange.only(0), 8.0, 1.0, none)
  for _ in 0..100 { _ = learner.observe(0.0, 0.0, no_change) }
  learner.prompt()
  for _ in 0..wait {
    expect learner.observe(1.0, 1.0, no_change) == :waiting and learner.model == guess
  }

  expect learner.observe(1.0, 1.0, no_change) == :learned and learner.model != guess
}

// The window is 26 samples, so the 8th loss in it is one too many.
test "learning waits for one window after a loss that makes the readings too sparse" {
  (losses, wait) = each((7, 0), (8, 26))
  var process = Process { truth: Kind.slow.model() }
  var learner = Learner(process.truth, DelayRange.only(0), 8.0, 0.01, F64.infinity())
  shake(edit learner, edit process, 100)
  for loss in 0..losses {
    if loss > 0 { expect learner.observe(1.0, 0.0, no_change) == :learned }
    learner.miss(0.0, no_change)
  }

  for sample in 0..30 {
    expect learner.observe(F64(sample % 2), 0.0, no_change)
      == if sample < wait { :waiting } else { :learned }
  }
}
