import ../numeric/range { Range }
import ./plausibility { PlausibleStep }

fn tuner_every(interval: Size) -> Tuner {
  needs = Requirements {
    pole: 0.8,
    plausible_step: PlausibleStep { after: 1, moves: Range(0.5, 5.0) },
    max_condition: 1e7,
    max_sensitivity: 10.0,
  }

  Tuner(Model.integrator(1.0), needs, interval)
}

test "a redesign waits for the interval, and for something to be learned" {
  var tuner = tuner_every(3), redesigned_at = List<Int>()
  for sample in 1..=20 {
    has_learned = sample <= 7 or sample == 14
    if tuner.tick(Model.integrator(2.0), has_learned) is :accepted { redesigned_at.push(sample) }
  }

  expect redesigned_at == [3, 6, 9, 14]
}

test "a rejection keeps the last accepted controller, and stands until the next redesign" {
  var tuner = tuner_every(1)
  expect tuner.tick(Model.integrator(2.0), true) == :accepted
  accepted = copy tuner.controller

  why = Rejection.implausible(:step_response(9.0))
  expect tuner.tick(Model.integrator(9.0), true) == :rejected(why)
  expect tuner.tick(Model.integrator(9.0), false) == :not_due
  expect tuner.controller == accepted and tuner.rejection == why

  expect tuner.tick(Model.integrator(3.0), true) == :accepted
  expect tuner.controller.model == Model.integrator(3.0) and tuner.rejection is none
}
