// Polynomials in q, the delay of one sample, with the constant first. So [1, -0.9] is 1 - 0.9q,
// which has a pole at 0.9: a motion that shrinks to 0.9 of its size in each sample.

// An F64 has 53 bits, so more halvings than this wouldn't narrow a search of 0 to 1.
const halvings = 53

// A power of q. A model's can be one more than the largest Size, since its delay is a Size.
pub type Power = Int where 0 <= it <= (1 << 56) + 1

// Returns 0 for a power that the polynomial doesn't have.
pub fn coefficient(polynomial: [F64], power: Int) -> F64 { polynomial.get(power) else 0.0 }

pub fn add(a: [F64], b: [F64]) -> List<F64> {
  List.filled_by(max(a.size, b.size), power => coefficient(a, power) + coefficient(b, power))
}

pub fn subtract(a: [F64], b: [F64]) -> List<F64> { add(a, scale(b, -1.0)) }

pub fn scale(polynomial: [F64], factor: F64) -> List<F64> { polynomial.map(each => each * factor) }

pub fn multiply(a: [F64], b: [F64]) -> List<F64> {
  claim if a.size >= 1 and b.size >= 1 { result.size == a.size + b.size - 1 }
  claim if a.first() == 1.0 and b.first() == 1.0 { result[0] == 1.0 }

  if a.is_empty() or b.is_empty() { return [] }
  var product = List.filled(a.size + b.size - 1, 0.0)
  spec begin_with_one = a[0] == 1.0 and b[0] == 1.0
  for i, x in a {
    // Only the first of all the terms adds to the constant.
    invariant if begin_with_one {
      product[0] == if i == 0 { 0.0 } else { 1.0 }
    }

    for j, y in b {
      // The same holds partway through a row.
      invariant if begin_with_one {
        product[0] == if i + j == 0 { 0.0 } else { 1.0 }
      }

      product[i + j] += x * y
    }
  }

  product
}

// Multiplies by q to the power of `samples`.
pub fn delay(polynomial: [F64], samples: Power) -> List<F64> {
  List.filled(samples, 0.0) + polynomial
}

// The sum of the coefficients' magnitudes.
pub fn norm(polynomial: [F64]) -> F64 { polynomial.sum(each => each.abs()) }

// Before a time constant gets this long, its pole rounds to 1, so that its motion never shrinks.
pub const longest_time_constant = 2e16

// The pole of a motion that shrinks by a factor of e in `time_constant` samples.
pub fn pole_of(time_constant: F64) -> F64 { (-1.0 / time_constant).exp() }

// These two convert between samples and a pole's time constants. They take `1 - pole`, the share of
// a motion that dies away in one sample, for one over the time constant. That makes a time constant
// half a sample to a sample longer than the one that `pole_of` was given.
pub fn samples_in(time_constants: F64, pole: F64) -> F64 { time_constants / (1.0 - pole) }

pub fn time_constants_in(samples: F64, pole: F64) -> F64 { samples * (1.0 - pole) }

pub fn with_poles(poles: [F64]) -> List<F64> {
  claim result.size == poles.size + 1

  var product: List<F64> = [1.0]
  for pole in poles { product = multiply(product, [1.0, -pole]) }
  product
}

// Multiplies every pole by `factor`.
pub fn scale_poles(polynomial: [F64], factor: F64) -> List<F64> {
  List.filled_by(polynomial.size, power => polynomial[power] * factor.powi(power))
}

// Whether every pole is strictly inside the unit circle, by the Schur-Cohn test.
pub fn is_stable(polynomial: [F64]) -> Bool {
  var rest = copy polynomial
  while rest.size > 1 {
    decreases rest.size

    degree = rest.size - 1
    reflection = rest[degree] / rest[0]
    if not (reflection.abs() < 1.0) { return false }
    rest = List.filled_by(degree, power => rest[power] - reflection * rest[degree - power])
  }

  true
}

// Shrinks all the poles by one factor, just enough that none is farther out than `radius`.
pub fn pull_poles_within(polynomial: [F64], radius: F64) -> List<F64> {
  claim result.size == polynomial.size

  if is_stable(scale_poles(polynomial, 1.0 / radius)) { return copy polynomial }
  var enough = 0.0, too_large = 1.0
  for _ in 0..halvings {
    factor = (enough + too_large) / 2.0
    if is_stable(scale_poles(polynomial, factor / radius)) {
      enough = factor
    } else {
      too_large = factor
    }
  }

  scale_poles(polynomial, enough)
}
