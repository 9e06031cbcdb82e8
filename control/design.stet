// Designs a controller for a model by pole placement, or says why it won't.
import math { pi }
import ../numeric/diophantine
import ../numeric/polynomial { magnitude_at, multiply }
import ./model { Model }
import ./plausibility { Implausibility, PlausibleStep }

// With this as a factor of R, a steady load leaves no lasting error.
const integrator: List<F64> = [1.0, -1.0]

// How many frequencies are tried in the search for the loop's peak sensitivity.
const frequency_count = 200

// The fraction of the chosen polynomial's steady value that rounding may change it by.
const placement_tolerance = 0.01

pub data Requirements {
  // Each of the loop's motions has to shrink to this fraction of its size, or less, in a sample.
  pole: F64,
  plausible_step: PlausibleStep,
  max_condition: F64,
  max_sensitivity: F64,
}

// The control law  (1 - q) R command = T setpoint - S reading,  where q delays by one sample and
// each polynomial has its constant first. Only `design` makes one.
pub type Controller {
  pub readonly r: List<F64>,
  pub readonly s: List<F64>,
  pub readonly t: List<F64>,
  // The model that it was designed for.
  pub readonly model: Model,
  // The condition number of its design equation.
  pub readonly condition: F64,
  // The most that its loop amplifies a disturbance, at any frequency tried.
  pub readonly sensitivity: F64,
}
  claim @r.size == @model.delay + @model.command_weights.size
  claim @s.size == @model.order() + 1 and @t.size == @model.order() + 1

pub type Rejection =
  | implausible(Implausibility)
  // A pole and a zero nearly cancel, so that commands can hardly reach part of the model. Holds
  // the equation's condition number, which is infinite if they cancel exactly.
  | nearly_singular(F64)
  // A small error in the model could make the loop unstable. Holds its peak sensitivity.
  | fragile(F64)
  // Rounding would put the poles somewhere other than where they were chosen.
  | imprecise

Rejection is Shown {
  fn text(self) -> Text {
    match self {
      :implausible(why) => "the model is implausible, since {why}"
      :nearly_singular(condition) =>
        "the model is nearly singular ({condition} is over max_condition)"
      :fragile(sensitivity) => "the loop would be fragile ({sensitivity} is over max_sensitivity)"
      :imprecise => "rounding would move the poles, so sample less often or use a lower order"
    }
  }
}

pub spec fn Requirements.are_met_by(self, controller: Controller) -> Bool {
  @plausible_step.allows(controller.model)
    and controller.condition <= @max_condition
    and controller.sensitivity <= @max_sensitivity
}

// Gives the loop one pole at the chosen place, and the model's own poles, pulled in until none is
// slower than that. Putting them all at the chosen place would spend feedback on slowing a quick
// process down, which makes a loop fragile.
pub fn design(model: Model, needs: Requirements) -> Controller fails Rejection {
  claim if succeeds { identical(result.model, model) and needs.are_met_by(result) }

  if needs.plausible_step.objection(model) is some(why) { fail :implausible(why) }

  observer = polynomial.pull_poles_within(model.denominator(), needs.pole)
  chosen = multiply(observer, [1.0, -needs.pole])
  a = multiply(model.denominator(), integrator)
  solution = diophantine.solve(a, model.command_weights, model.delay + 1, chosen)
    else fail :nearly_singular(F64.infinity())
  diophantine.Solution { x: r, y: s, condition } = take solution

  // Each test is written so that a NaN fails it.
  if not (condition <= needs.max_condition) { fail :nearly_singular(condition) }

  placed = polynomial.add(multiply(a, r), multiply(model.numerator(), s))
  misplacement = polynomial.norm(polynomial.subtract(placed, chosen))
  if not (misplacement < placement_tolerance * chosen.sum()) { fail :imprecise }

  sensitivity = peak_ratio(multiply(a, r), placed, (1.0 - needs.pole) / 10.0)
  if not (sensitivity <= needs.max_sensitivity) { fail :fragile(sensitivity) }

  // T cancels the poles that came from the model, so a setpoint meets only the chosen one.
  t = polynomial.scale(observer, (1.0 - needs.pole) / model.drive())
  Controller { r, s, t, model, condition, sensitivity }
}

// The largest ratio of two polynomials' magnitudes, from `lowest_frequency` up to pi, which is the
// highest that samples can show.
fn peak_ratio(numerator: [F64], denominator: [F64], lowest_frequency: F64) -> F64 {
  var peak = 0.0
  for index in 0..frequency_count {
    frequency = pi * (lowest_frequency / pi).pow(F64(index) / F64(frequency_count - 1))
    peak = max(peak, magnitude_at(numerator, frequency) / magnitude_at(denominator, frequency))
  }

  peak
}
