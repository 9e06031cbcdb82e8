// A fit for each delay in a range. They all learn from the same samples, so their misfits can be
// compared.
import ../control/delay_range { DelayRange }
import ./evidence { Evidence }
import ./least_squares { Fit }

// However many samples there have been, another delay has to leave less than this share of the
// present one's misfit, so that the model doesn't flit between two that are about as good.
const largest_share = 0.9

// Smoothed noise wanders slowly, so some delay will fit a short run of it by luck. Over this long,
// another delay has to cut the misfit by a factor of e, and over half as long by that twice over.
const luck_in_time_constants = 2.0

// A gain of less than this share of all that there is to explain may be mere rounding.
const rounding_share = 1e-12

// An error of ten times the usual size is too large to be noise.
const contradiction_in_usual_misfits = 100.0

// With fewer samples than this, their misfit may be small by luck, so no sample contradicts them.
const least_to_contradict_in_time_constants = 1.0

pub type Candidates {
  pub readonly delays: DelayRange,
  // The shortest delay's is first.
  fits: List<Fit>,
  forgetting: F64,
  time_constant: F64,
  // How many samples have been learned from, and the sum of their effects' squares. Both fade as
  // the misfits do.
  pub readonly sample_count: F64 = 0.0,
  squared_effects: F64 = 0.0,
}
  claim @fits.size == @delays.longest - @delays.shortest + 1

// Whether there's a fit for each of the evidence's delays, with a weight for each of its causes.
pub spec fn Candidates.suit(self, evidence: Evidence) -> Bool {
  @delays == evidence.delays and every fit in @fits { fit.weights.size == evidence.cause_count() }
}

// Each delay starts from `first`. `time_constant` is the chosen response's.
pub fn Candidates.new(first: Fit, delays: DelayRange, time_constant: F64) -> Candidates {
  require delays.shortest <= delays.longest

  Candidates {
    delays,
    fits: List.filled(delays.longest - delays.shortest + 1, first),
    forgetting: first.forgetting,
    time_constant,
  }
}

// Forgets every sample, and starts each delay from `first` again.
pub fn Candidates.restart(edit self, first: Fit) {
  claim every fit in @fits { fit.weights.size == first.weights.size }

  @fits = List.filled(@fits.size, first)
  @sample_count = 0.0
  @squared_effects = 0.0
}

pub fn Candidates.fit(self, delay: Size) -> read Fit {
  require @delays.has(delay)

  @fits[delay - @delays.shortest]
}

// Adds the latest sample to every fit. If it overflows any of them, it changes nothing and returns
// false.
pub fn Candidates.refine(edit self, evidence: Evidence) -> Bool {
  proved require @suit(evidence)
  claim @suit(evidence)
  claim result or identical(self, old self)

  var refined = List<Fit>()
  for index, fit in @fits {
    next =
      fit.refined(evidence.causes(@delays.shortest + index), evidence.effect()) else return false
    refined.push(next)
  }

  // An infinite sum would never fade.
  squared_effects = @forgetting * @squared_effects + evidence.effect().powi(2)
  if not squared_effects.is_finite() { return false }

  @fits = refined
  @sample_count = @forgetting * @sample_count + 1.0
  @squared_effects = squared_effects
  true
}

// Whether the latest sample would add too much to the least misfit to have come from the same
// process as the earlier ones. An endless memory takes all its samples to be from one process.
pub fn Candidates.is_contradicted(self, evidence: Evidence, present: Size) -> Bool {
  proved require @suit(evidence)
  require @delays.has(present)

  has_enough = @sample_count > least_to_contradict_in_time_constants * @time_constant
  if not (@forgetting < 1.0 and has_enough) { return false }

  best = @best_delay(present)
  usual = (@fit(best).misfit + rounding_share * @squared_effects) / @sample_count
  most = @fit(best).misfit + contradiction_in_usual_misfits * usual
  if not @would_exceed(most, evidence, best) { return false }

  // Until a move arrives, the longer delays are tied, so another of them may explain the sample.
  for delay in @delays.shortest..=@delays.longest {
    if not @would_exceed(most, evidence, delay) { return false }
  }

  true
}

// Whether the latest sample would take this delay's misfit over a limit, without overflowing it.
fn Candidates.would_exceed(self, limit: F64, evidence: Evidence, delay: Size) -> Bool {
  proved require @suit(evidence)
  require @delays.has(delay)

  fit = @fit(delay)
  misfit = fit.misfit + fit.added_misfit(evidence.causes(delay), evidence.effect())
  misfit.is_finite() and misfit > limit
}

// The delay that best explains the samples, unless it isn't clearly better than the present one.
pub fn Candidates.best_delay(self, present: Size) -> Size {
  require @delays.has(present)
  claim @delays.has(result)

  // A tie keeps the present delay, and a change is to one that no other beats.
  claim result == present or @fit(result).misfit < @fit(present).misfit
  claim result == present or every fit in @fits { not (fit.misfit < @fit(result).misfit) }

  var best = present
  for index, fit in @fits {
    // No delay so far beats the best one.
    invariant @delays.has(best)
    invariant every earlier in 0..index { not (@fits[earlier].misfit < @fit(best).misfit) }

    if fit.misfit < @fit(best).misfit { best = @delays.shortest + index }
  }

  if best != present and @is_clear_gain(@fit(present).misfit, @fit(best).misfit) {
    best
  } else {
    present
  }
}

fn Candidates.is_clear_gain(self, before: F64, after: F64) -> Bool {
  luck_in_samples = luck_in_time_constants * @time_constant
  share = min(largest_share, (-luck_in_samples / @sample_count).exp())
  after < share * before and before - after > rounding_share * @squared_effects
}
