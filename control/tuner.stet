// Decides when to redesign, and keeps the last controller that was accepted.
import ./design { Controller, Rejection, Requirements }
import ./model { Model }
import ./plausibility { Implausibility, PlausibleStep }

pub type Redesign = not_due | accepted | rejected(Rejection)

pub type Tuner {
  pub readonly needs: Requirements,
  pub readonly interval: Size,
  pub readonly controller: Controller,
  // Why the latest redesign was rejected, if it was.
  pub readonly rejection: Rejection? = none,
  // The samples since the latest design, whether or not it was accepted, up to `interval`.
  pub readonly elapsed: Size = 0,
  // One is owed once the model has learned since then, or the plausible step has been set since a
  // rejection. Otherwise a redesign would give the same answer.
  pub readonly is_redesign_owed: Bool = false,
}
  claim @needs.are_met_by(@controller)

pub fn Tuner.new(guess: Model, needs: Requirements, interval: Size) -> Tuner fails Rejection {
  claim if succeeds {
    identical(result.needs, needs) and result.interval == interval and result.elapsed == 0
  }

  Tuner { needs, interval, controller: design.design(guess, needs) }
}

// Moves on by one sample, and redesigns if it's time to.
pub fn Tuner.tick(edit self, model: Model, has_learned: Bool) -> Redesign {
  spec is_due = (has_learned or old @is_redesign_owed) and old @elapsed + 1 >= old @interval

  claim (result is not :not_due) == is_due
  claim @is_redesign_owed == (not is_due and (has_learned or old @is_redesign_owed))
  claim @elapsed == if is_due { 0 } else { min(old @elapsed + 1, @interval) }
  claim match result {
    :not_due => identical(@rejection, old @rejection)
    :accepted => @rejection is none
    :rejected(why) =>
      @rejection is some(kept) and identical(kept, why) and @needs.is_true_reason(why, model)
  }

  claim if result is :accepted {
    identical(@controller.model, model)
  } else {
    identical(@controller, old @controller)
  }

  @count_sample()
  if has_learned { @is_redesign_owed = true }
  if not @is_redesign_owed or @elapsed < @interval { return :not_due }

  @elapsed = 0
  @is_redesign_owed = false
  @controller = design.design(model, @needs) catch why {
    @rejection = why
    return :rejected(why)
  }

  @rejection = none
  :accepted
}

// Judges later redesigns by this step. Fails, and changes nothing, if the controller in charge
// would then be for an implausible model.
pub fn Tuner.set_plausible_step(edit self, plausible_step: PlausibleStep) fails Implausibility {
  if plausible_step.objection(@controller.model) is some(why) { fail why }

  @needs.plausible_step = plausible_step
  if @rejection is not none { @is_redesign_owed = true }
}

// Moves on by one sample without redesigning. A redesign that's owed waits for a later tick.
pub fn Tuner.count_sample(edit self) { @elapsed = min(@elapsed + 1, @interval) }
