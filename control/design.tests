import math { pi }
import random
import ../helpers { Kind, are_near, random_model }
import ../numeric/range { Range }
import ./model { Weights }

const usual = Requirements {
  pole: 0.8,
  plausible_step: PlausibleStep { after: 20, moves: Range(0.01, 100.0) },
  max_condition: 1e7,
  max_sensitivity: 10.0,
}

// Has poles at 0.95 and 0.5.
fn with_zero_at(zero: F64) -> Model {
  Model { reading_weights: [1.45, -0.475], command_weights: [1.0, -zero] }
}

test "a first-order model gets the textbook PI controller" {
  // (1 - 0.9q)(1 - q) + 0.1q(3 - 2.6q) = (1 - 0.8q)^2
  controller = design(Model { reading_weights: [0.9], command_weights: [0.1] }, usual)
  expect controller.r == [1.0]
  expect are_near(controller.s, [3.0, -2.6], 1e-12)
  expect are_near(controller.t, [2.0, -1.6], 1e-12)
  expect controller.condition.is_near(2.0, 1e-12)
  expect controller.sensitivity.is_near(1.9 * 2.0 / (1.8 * 1.8), 1e-9)
}

test "a process that's quicker than the chosen response gets a robust loop" {
  expect design(Model.lags(1.0, [0.5]), Requirements { ..usual, pole: 0.99 }).sensitivity < 1.1
}

test "a model whose zero cancels a pole is rejected" {
  expect design(with_zero_at(each(0.95, 0.950001, 0.5)), usual) fails :nearly_singular(_)
  expect design(with_zero_at(each(-0.9, 0.0, 0.7)), usual) succeeds
}

test "the user decides how near to singular is too near" {
  model = with_zero_at(0.7)
  condition = design(model, usual).condition
  expect design(model, Requirements { ..usual, max_condition: condition }) succeeds
  expect design(model, Requirements {
    ..usual,
    max_condition: 0.99 * condition,
  }) fails :nearly_singular(_)
}

test "an implausible model is rejected" {
  expect design(Model.integrator(-1.0), usual) fails :implausible(:step_response(_))
  expect design(Model.integrator(F64.nan()), usual) fails :implausible(:not_finite)
}

test "a loop that would be close to unstable is rejected" {
  expect design(with_zero_at(0.951), usual) fails :fragile(_)

  runaway = Model { reading_weights: [1.1], command_weights: [0.1], delay: 30 }
  expect design(runaway, usual) fails :fragile(_)
  expect design(Model { ..runaway, delay: 0 }, usual) succeeds
}

test "a loop that's fragile only in a narrow band is rejected" {
  // This rings at about 1 radian a sample, and the ringing grows by 2% in each.
  ringing = Model { reading_weights: [1.0, -1.04], command_weights: [1.0] }
  expect design(ringing, Requirements { ..usual, pole: 0.999 }) fails :fragile(_)
}

test "a design that rounding would spoil is rejected" {
  runaway = Model { reading_weights: [1.1], command_weights: [0.1], delay: 500 }
  expect design(runaway, Requirements { ..usual, max_sensitivity: F64.infinity() }) fails :imprecise
}

// Refuses only what's singular or imprecise, for a process that goes this model's way.
fn lenient(model: Model, pole: F64) -> Requirements {
  moves = if model.drive() > 0.0 { Range(1e-30, 1e30) } else { Range(-1e30, -1e-30) }
  Requirements {
    pole,
    plausible_step: PlausibleStep { after: 20, moves },
    max_condition: 1e8,
    max_sensitivity: F64.infinity(),
  }
}

// The polynomial whose poles are the loop's.
fn loop_of(controller: Controller) -> List<F64> {
  polynomial.add(
    multiply(multiply(controller.model.denominator(), [1.0, -1.0]), controller.r),
    multiply(controller.model.numerator(), controller.s),
  )
}

test "a design is rejected if rounding has already spoiled the chosen polynomial" {
  model = Model.lags(1.0, [11750.0, 10009.0, 15712.0, 9413.0])
  expect design(model, lenient(model, (-1.0 / 9033.0).exp())) fails :imprecise
}

test "rounding may move the loop by up to 1% of its steady value" {
  // The longer a runaway process's delay, the larger the numbers that have to cancel. Its pole is
  // pulled in to 0.8, so the loop should be (1 - 0.8q)^2, whose steady value is 0.04.
  var worst = 0.0, rejections = 0
  for delay in 200..400 {
    runaway = Model { reading_weights: [1.1], command_weights: [0.1], delay }
    controller = design(runaway, lenient(runaway, 0.8)) catch :imprecise {
      rejections += 1
      continue
    }

    error = polynomial.subtract(loop_of(controller), [1.0, -1.6, 0.64])
    worst = max(worst, polynomial.norm(error) / 0.04)
  }

  expect rejections > 0 and 0.007 < worst < 0.01
}

test "under an accepted controller, the model's loop is stable" {
  var rng = random.new(1), accepted = 0
  for _ in 0..1000 {
    model = random_model(edit rng)
    time_constant = 100.0.pow(rng.float())
    controller = design(model, lenient(model, (-1.0 / time_constant).exp())) catch _ { continue }
    expect polynomial.is_stable(loop_of(controller))
    accepted += 1
  }

  expect accepted > 900
}

// How much a polynomial amplifies a sine wave, term by term.
fn amplification(terms: [F64], frequency: F64) -> F64 {
  var real = 0.0, imaginary = 0.0
  for power, term in terms {
    real += term * (frequency * F64(power)).cos()
    imaginary += term * (frequency * F64(power)).sin()
  }

  real.hypot(imaginary)
}

test "the sensitivity is within 0.5% of what a much finer search finds" {
  model = Model { ..each(Kind.all).model(), delay: each(0, 4, 25) }
  controller = design(model, lenient(model, each(0.6, 0.95)))
  open = multiply(multiply(model.denominator(), [1.0, -1.0]), controller.r)
  closed = loop_of(controller)

  var peak = 0.0
  for index in 1..=2000 {
    frequency = pi * F64(index) / 2000.0
    peak = max(peak, amplification(open, frequency) / amplification(closed, frequency))
  }

  expect controller.sensitivity.is_near(peak, 0.005 * peak)
}

test "no frequency is amplified by more than the sensitivity, whatever the ringing and the delay" {
  var rng = random.new(1), accepted = 0
  for _ in 0..100 {
    (radius, angle) = (0.99 + 0.03 * rng.float(), pi * rng.float())
    time_constant = 10_000.0.pow(rng.float())
    model = Model {
      reading_weights: [2.0 * radius * angle.cos(), -radius * radius],
      command_weights: [1.0],
      delay: rng.below(1 << rng.below(9)),
    }

    // Ringing that grows can take the step response below 0.
    needs = lenient(model, (-1.0 / time_constant).exp())
    controller = design(model, needs) catch :implausible(_) { continue }
    open = multiply(multiply(model.denominator(), [1.0, -1.0]), controller.r)
    closed = loop_of(controller)

    // A narrow peak can only be near where the model rings, which the design isn't told.
    frequencies = List.filled_by(1000, index => pi * F64(index + 1) / 1000.0)
      + List.filled_by(200, index => angle + F64(index - 100) / (20.0 * time_constant))
    for frequency in frequencies {
      ratio = amplification(open, frequency) / amplification(closed, frequency)
      expect ratio <= 1.005 * controller.sensitivity
    }

    accepted += 1
  }

  expect accepted > 60
}

test "the user decides how fragile is too fragile" {
  model = Kind.integrating.model()
  sensitivity = design(model, usual).sensitivity
  expect design(model, Requirements { ..usual, max_sensitivity: sensitivity }) succeeds
  expect design(model, Requirements {
    ..usual,
    max_sensitivity: 0.99 * sensitivity,
  }) fails :fragile(_)
}

test "any model gets a finite controller or a rejection" (
  reading_weights: Weights,
  command_weights: Weights,
  delay: u8,
) {
  controller = design(Model { reading_weights, command_weights, delay }, usual) catch _ { return }
  expect (controller.r + controller.s + controller.t).all(each => each.is_finite())
}

test "a rejection reads as a sentence" {
  (why, sentence) = each(
    (Rejection.nearly_singular(2e3), "the model is nearly singular (2000 is over max_condition)"),
    (:fragile(12.5), "the loop would be fragile (12.5 is over max_sensitivity)"),
    (:imprecise, "rounding would move the poles, so sample less often or use a lower order"),
    (:implausible(:not_finite), "the model is implausible, since a weight isn't finite"),
    (
      :implausible(:wrong_direction),
      "the model is implausible, since the reading would end up going the wrong way",
    ),
  )

  expect "{why}" == sentence
}
