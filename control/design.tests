import ../helpers { are_near }
import ../numeric/range { Range }
import ./model { Weights }

const usual = Requirements {
  pole: 0.8,
  plausible_step: PlausibleStep { after: 20, moves: Range(0.01, 100.0) },
  max_condition: 1e7,
  max_sensitivity: 10.0,
}

// Has poles at 0.95 and 0.5.
fn with_zero_at(zero: F64) -> Model {
  Model { reading_weights: [1.45, -0.475], command_weights: [1.0, -zero] }
}

test "a first-order model gets the textbook PI controller" {
  // (1 - 0.9q)(1 - q) + 0.1q(3 - 2.6q) = (1 - 0.8q)^2
  controller = design(Model { reading_weights: [0.9], command_weights: [0.1] }, usual)
  expect controller.r == [1.0]
  expect are_near(controller.s, [3.0, -2.6], 1e-12)
  expect are_near(controller.t, [2.0, -1.6], 1e-12)
  expect controller.sensitivity.is_near(1.9 * 2.0 / (1.8 * 1.8), 1e-9)
}

test "a process that's quicker than the chosen response gets a robust loop" {
  expect design(Model.lags(1.0, [0.5]), Requirements { ..usual, pole: 0.99 }).sensitivity < 1.1
}

test "a model whose zero cancels a pole is rejected" {
  expect design(with_zero_at(each(0.95, 0.950001, 0.5)), usual) fails :nearly_singular(_)
  expect design(with_zero_at(each(-0.9, 0.0, 0.7)), usual) succeeds
}

test "the user decides how near to singular is too near" {
  model = with_zero_at(0.7)
  condition = design(model, usual).condition
  expect design(model, Requirements { ..usual, max_condition: condition }) succeeds
  expect design(model, Requirements {
    ..usual,
    max_condition: 0.99 * condition,
  }) fails :nearly_singular(_)
}

test "an implausible model is rejected" {
  expect design(Model.integrator(-1.0), usual) fails :implausible(:step_response(_))
  expect design(Model.integrator(F64.nan()), usual) fails :implausible(:not_finite)
}

test "a loop that would be close to unstable is rejected" {
  expect design(with_zero_at(0.951), usual) fails :fragile(_)

  runaway = Model { reading_weights: [1.1], command_weights: [0.1], delay: 30 }
  expect design(runaway, usual) fails :fragile(_)
  expect design(Model { ..runaway, delay: 0 }, usual) succeeds
}

test "a design that rounding would spoil is rejected" {
  runaway = Model { reading_weights: [1.1], command_weights: [0.1], delay: 500 }
  expect design(runaway, Requirements { ..usual, max_sensitivity: F64.infinity() }) fails :imprecise
}

test "any model gets a finite controller or a rejection" (
  reading_weights: Weights,
  command_weights: Weights,
  delay: u8,
) {
  controller = design(Model { reading_weights, command_weights, delay }, usual) catch _ { return }
  expect (controller.r + controller.s + controller.t).all(each => each.is_finite())
}
