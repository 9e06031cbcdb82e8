import ../numeric/range { Range }
import ./model { Model }

// Each design simulates `after` samples, so a mistyped number could hang the caller.
const longest_after = 1_000_000

// What the user knows of the process, however it changes: a step of 1 in the command moves the
// reading by an amount in `moves`, once the delay and then `after` samples have passed. The range
// is negative for a process such as a cooler, whose reading falls as its command rises. `after` can
// be from 1 to 1,000,000.
pub data PlausibleStep { after: Size, moves: Range }

// A range that reached 0 would leave it open which way to push.
pub fn PlausibleStep.is_valid(self) -> Bool {
  1 <= @after <= longest_after and @moves.low <= @moves.high and not @moves.has(0.0)
}

pub type Implausibility =
  // A weight is infinite or NaN.
  | not_finite
  // Holds how far the model says that the step moves the reading.
  | step_response(F64)
  // The reading starts off the right way, but ends up going the other.
  | wrong_direction

Implausibility is Shown {
  fn text(self) -> Text {
    match self {
      :not_finite => "a weight isn't finite"
      :step_response(moved) => "a unit step would move the reading by {moved}"
      :wrong_direction => "the reading would end up going the wrong way"
    }
  }
}

// Returns what's wrong with the model, or none if it's plausible.
pub fn PlausibleStep.objection(self, model: Model) -> Implausibility? {
  claim (result is none) == @allows(model)
  claim if result is some(why) { @is_true_objection(why, model) }

  if not model.is_finite() { return :not_finite }
  moved = model.step_response(@after)
  if not @moves.has(moved) { return :step_response(moved) }
  keeps_direction = if moved > 0.0 { model.drive() > 0.0 } else { model.drive() < 0.0 }
  if not keeps_direction { return :wrong_direction }
  none
}

pub spec fn PlausibleStep.allows(self, model: Model) -> Bool {
  moved = model.step_response(@after)
  has_finite_weights(model)
    and @moves.low <= moved <= @moves.high
    and if moved > 0.0 {
      model.command_weights.sum() > 0.0
    } else {
      model.command_weights.sum() < 0.0
    }
}

// Whether this is really what's wrong with the model.
pub spec fn PlausibleStep.is_true_objection(self, why: Implausibility, model: Model) -> Bool {
  moved = model.step_response(@after)
  is_in_range = @moves.low <= moved <= @moves.high
  match why {
    :not_finite => not has_finite_weights(model)
    :step_response(told) => has_finite_weights(model) and identical(told, moved) and not is_in_range
    :wrong_direction => has_finite_weights(model) and is_in_range and not @allows(model)
  }
}

spec fn has_finite_weights(model: Model) -> Bool {
  (every weight in model.reading_weights { weight.is_finite() })
    and (every weight in model.command_weights { weight.is_finite() })
}
