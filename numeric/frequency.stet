// What polynomials do to sine waves. A frequency is in radians per sample, from 0 up to pi, which
// is the highest that samples can show.
import math { pi }
import ./polynomial { Power }

// The search counts its way from 0 to pi in this many ticks, which is as fine as an F64 is at pi.
const tick_count = 1 << 53

// A step of the search goes at most this fraction of the way to the nearest pole, and turns the
// delay's phase by at most this many radians. It then misses a peak by less than 0.5%.
const step_toward_pole = 0.05
const step_in_phase = 0.2

// The largest magnitude of  1 - q^delay numerator / denominator  at any frequency. A peak can be as
// narrow as a pole is near the unit circle, so the search slows down as it passes one.
pub fn peak_of_one_minus(numerator: [F64], denominator: [F64], delay: Power) -> F64 {
  longest_step = step_in_phase / (F64(delay) + F64(numerator.size))
  var peak = 0.0, tick = 0
  loop {
    decreases tick_count - tick

    frequency = pi * F64(tick) / F64(tick_count)
    (above, below) = (response(numerator, frequency), response(denominator, frequency))
    gain = above.gain / below.gain
    lag = above.lag - below.lag + frequency * F64(delay)
    peak = max(peak, (1.0 - gain * lag.cos()).hypot(gain * lag.sin()))
    if tick == tick_count or not peak.is_finite() { return peak }

    step = min(longest_step, step_toward_pole * distance_to_pole(denominator, frequency))
    tick = min(tick_count, tick + (step / pi * F64(tick_count)).to_int_clamped(1, tick_count))
  }
}

// How much a sine wave is amplified, and how many radians it's held back.
type Response { gain: F64, lag: F64 }

fn response(terms: [F64], frequency: F64) -> Response {
  (cosine, sine) = (frequency.cos(), frequency.sin())
  var real = 0.0, imaginary = 0.0
  for term in reverse terms {
    (real, imaginary) = (real * cosine - imaginary * sine + term, real * sine + imaginary * cosine)
  }

  Response { gain: real.hypot(imaginary), lag: imaginary.atan2(real) }
}

// About how far the nearest pole is from this frequency: the distance at which some term of the
// Taylor series there is as large as the constant. That's never over twice the true distance.
fn distance_to_pole(terms: [F64], frequency: F64) -> F64 {
  constant = response(terms, frequency).gain
  var distance = F64.infinity(), derived = copy terms
  for order in 1..terms.size {
    derived =
      List.filled_by(derived.size - 1, power => derived[power + 1] * F64(power + 1) / F64(order))
    distance = min(distance, (constant / response(derived, frequency).gain).pow(1.0 / F64(order)))
  }

  distance
}
