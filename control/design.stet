// Designs a controller for a model by pole placement, or says why it won't.
import ../numeric/diophantine
import ../numeric/frequency { peak_of_one_minus }
import ../numeric/polynomial { multiply }
import ./model { Model }
import ./plausibility { Implausibility, PlausibleStep }

// With this as a factor of R, a steady load leaves no lasting error.
const integrator: List<F64> = [1.0, -1.0]

// The fraction of the chosen polynomial's steady value that rounding may change it by.
const placement_tolerance = 0.01

pub data Requirements {
  // Each of the loop's motions has to shrink to this fraction of its size, or less, in a sample.
  pole: F64,
  plausible_step: PlausibleStep,
  max_condition: F64,
  max_sensitivity: F64,
}

// The control law  (1 - q) R command = T setpoint - S reading,  where q delays by one sample and
// each polynomial has its constant first. Only `design` makes one.
pub type Controller {
  pub readonly r: List<F64>,
  pub readonly s: List<F64>,
  pub readonly t: List<F64>,
  // The model that it was designed for.
  pub readonly model: Model,
  // The condition number of its design equation.
  pub readonly condition: F64,
  // The most that its loop amplifies a disturbance, at any frequency.
  pub readonly sensitivity: F64,
}
  claim @r.size == @model.delay + @model.command_weights.size
  claim @s.size == @model.order() + 1 and @t.size == @model.order() + 1

pub type Rejection =
  | implausible(Implausibility)
  // A pole and a zero nearly cancel, so that commands can hardly reach part of the model. Holds
  // the equation's condition number, which is infinite if they cancel exactly.
  | nearly_singular(F64)
  // A small error in the model could make the loop unstable. Holds its peak sensitivity.
  | fragile(F64)
  // Rounding would put the poles somewhere other than where they were chosen.
  | imprecise

Rejection is Shown {
  fn text(self) -> Text {
    match self {
      :implausible(why) => "the model is implausible, since {why}"
      :nearly_singular(condition) =>
        "the model is nearly singular ({condition} is over max_condition)"
      :fragile(sensitivity) => "the loop would be fragile ({sensitivity} is over max_sensitivity)"
      :imprecise => "rounding would move the poles, so sample less often or use a lower order"
    }
  }
}

pub spec fn Requirements.are_met_by(self, controller: Controller) -> Bool {
  @plausible_step.allows(controller.model)
    and controller.condition <= @max_condition
    and controller.sensitivity <= @max_sensitivity
    and is_for_pole(controller, @pole)
}

// The controller and its numbers are the ones for its model and this pole, and its loop is within
// 1% of the chosen one.
pub spec fn is_for_pole(controller: Controller, pole: F64) -> Bool {
  draft_for(controller.model, pole) is some(draft)
    and identical(controller.r, draft.r)
    and identical(controller.s, draft.s)
    and identical(controller.condition, draft.condition)
    and identical(controller.sensitivity, draft.sensitivity())
    and is_within_one_percent(draft)
}

// Whether this is really what's wrong with the model.
pub spec fn Requirements.is_true_reason(self, why: Rejection, model: Model) -> Bool {
  match why {
    :implausible(objection) => @plausible_step.is_true_objection(objection, model)
    :nearly_singular(told) => if draft_for(model, @pole) is some(draft) {
      identical(told, draft.condition) and not (told <= @max_condition)
    } else {
      told == F64.infinity()
    }
    :imprecise => draft_for(model, @pole) is some(draft) and not is_within_one_percent(draft)
    :fragile(told) => draft_for(model, @pole) is some(draft)
      and identical(told, draft.sensitivity())
      and not (told <= @max_sensitivity)
  }
}

spec fn is_within_one_percent(draft: Draft) -> Bool {
  draft.misplacement() < 0.01 * draft.chosen.sum()
}

// Returns the controller for this model, if it passes every check.
pub fn design(model: Model, needs: Requirements) -> Controller fails Rejection {
  claim if succeeds { identical(result.model, model) and needs.are_met_by(result) }
  claim if fails why { needs.is_true_reason(why, model) }

  if needs.plausible_step.objection(model) is some(why) { fail :implausible(why) }
  draft = draft_for(model, needs.pole) else fail :nearly_singular(F64.infinity())

  // Each test is written so that a NaN fails it.
  condition = draft.condition
  if not (condition <= needs.max_condition) { fail :nearly_singular(condition) }
  if not (draft.misplacement() < placement_tolerance * draft.chosen.sum()) { fail :imprecise }
  sensitivity = draft.sensitivity()
  if not (sensitivity <= needs.max_sensitivity) { fail :fragile(sensitivity) }

  // T cancels the poles that came from the model, so a setpoint meets only the chosen one.
  t = polynomial.scale(draft.observer, (1.0 - needs.pole) / model.drive())
  Controller { r: take draft.r, s: take draft.s, t, model, condition, sensitivity }
}

// A solution of the design equation that hasn't been checked yet.
type Draft {
  r: List<F64>,
  s: List<F64>,
  condition: F64,
  // Has the model's own poles, pulled in.
  observer: List<F64>,
  // These have the poles that the loop should have, and those that it really has.
  chosen: List<F64>,
  placed: List<F64>,
  // The feedback times the command weights, which reaches the reading after the model's delay.
  answer: List<F64>,
  delay: Size,
}

// Gives the loop one pole at the chosen place, and the model's own poles, pulled in until none is
// slower than that. Putting them all at the chosen place would spend feedback on slowing a quick
// process down, which makes a loop fragile. Returns none if the equation is exactly singular.
fn draft_for(model: Model, pole: F64) -> Draft? {
  claim if result is some(draft) {
    draft.r.size == model.delay + model.command_weights.size
      and draft.s.size == model.order() + 1
      and draft.observer.size == model.order() + 1
  }

  observer = polynomial.pull_poles_within(model.denominator(), pole)
  chosen = multiply(observer, [1.0, -pole])
  a = multiply(model.denominator(), integrator)
  solution = try diophantine.solve(a, model.command_weights, model.delay + 1, chosen)
  diophantine.Solution { x: r, y: s, condition } = take solution

  placed = polynomial.add(multiply(a, r), multiply(model.numerator(), s))
  answer = multiply(model.command_weights, s)
  Draft { r, s, condition, observer, chosen, placed, answer, delay: model.delay }
}

// How far rounding may have moved the loop from the chosen one. The chosen polynomial is rounded
// too, which no comparison with it can show.
fn Draft.misplacement(self) -> F64 {
  unseen = polynomial.norm(@chosen) * F64.epsilon() / 2.0
  polynomial.norm(polynomial.subtract(@placed, @chosen)) + unseen
}

// A disturbance shows in the reading, less the share of it that the loop answers.
fn Draft.sensitivity(self) -> F64 { peak_of_one_minus(@answer, @chosen, @delay + 1) }
