// A fit for each delay in a range. They all learn from the same samples, so their misfits can be
// compared.
import ../control/delay_range { DelayRange }
import ./evidence { Evidence }
import ./least_squares { Fit }

// Another delay has to leave less than this share of the present one's misfit.
const clear_gain = 0.9

pub type Candidates {
  pub readonly delays: DelayRange,
  // The shortest delay's is first.
  fits: List<Fit>,
}
  claim @fits.size == @delays.longest - @delays.shortest + 1

// Whether there's a fit for each of the evidence's delays, with a weight for each of its causes.
pub spec fn Candidates.suit(self, evidence: Evidence) -> Bool {
  @delays == evidence.delays and every fit in @fits { fit.weights.size == evidence.cause_count() }
}

pub fn Candidates.new(first: Fit, delays: DelayRange) -> Candidates {
  require delays.shortest <= delays.longest

  Candidates { delays, fits: List.filled(delays.longest - delays.shortest + 1, first) }
}

pub fn Candidates.fit(self, delay: Size) -> read Fit {
  require @delays.has(delay)

  @fits[delay - @delays.shortest]
}

// Adds the latest sample to every fit. If it overflows any of them, it changes nothing and returns
// false.
pub fn Candidates.refine(edit self, evidence: Evidence) -> Bool {
  proved require @suit(evidence)
  claim @suit(evidence)
  claim result or identical(self, old self)

  var refined = List<Fit>()
  for index, fit in @fits {
    next =
      fit.refined(evidence.causes(@delays.shortest + index), evidence.effect()) else return false

    // An infinite misfit would never fade, which matters only if there's a delay to choose.
    if @fits.size > 1 and not next.misfit.is_finite() { return false }
    refined.push(next)
  }

  @fits = refined
  true
}

// The delay that best explains the samples, unless it's hardly better than the present one.
pub fn Candidates.best_delay(self, present: Size) -> Size {
  require @delays.has(present)
  claim @delays.has(result)

  var best = present
  for delay in @delays.shortest..=@delays.longest {
    if @fit(delay).misfit < @fit(best).misfit { best = delay }
  }

  if @fit(best).misfit < clear_gain * @fit(present).misfit { best } else { present }
}
