// Solves the polynomial equation  a x + q^delay b y = target  for x and y.
import ./matrix { Matrix }
import ./polynomial { Power, coefficient }

pub data Solution {
  x: List<F64>,
  y: List<F64>,
  // The equation's condition number, which grows without limit as a and b come to share a root.
  // It depends on neither the delay nor the scale of b, so it's the same in any units.
  condition: F64,
}

// Returns the solution whose y is shorter than a, or none if the equation is exactly singular.
pub fn solve(a: [F64], b: [F64], delay: Power, target: [F64]) -> Solution? {
  require a.size >= 2 and a[0] == 1.0 and b.size >= 1
  require target.size <= delay + a.size + b.size - 2
  claim if result is some(solution) {
    solution.x.size == delay + b.size - 1 and solution.y.size == a.size - 1
  }

  b_norm = polynomial.norm(b)
  if b_norm == 0.0 { return none }
  matrix = sylvester_matrix(a, polynomial.scale(b, 1.0 / b_norm))
  inverse = try matrix.inverse()

  // Division finds the start of x, so the matrix stays small however long the delay is.
  (quotient, remainder) = divide(target, a, delay)
  unknowns =
    inverse.times(List.filled_by(a.size + b.size - 2, power => coefficient(remainder, power)))
  Solution {
    x: quotient + unknowns[..b.size - 1],
    y: polynomial.scale(unknowns[b.size - 1..], 1.0 / b_norm),
    condition: matrix.norm() * inverse.norm(),
  }
}

// The matrix that takes the coefficients of x and then y to those of  a x + b y.
fn sylvester_matrix(a: [F64], b: [F64]) -> Matrix {
  require a.size >= 1 and b.size >= 1

  x_size = b.size - 1
  Matrix.new(x_size + a.size - 1, (power, unknown) => {
    if unknown < x_size {
      coefficient(a, power - unknown)
    } else {
      coefficient(b, power - (unknown - x_size))
    }
  })
}

// Returns a quotient and a remainder such that  dividend = divisor quotient + q^terms remainder.
// The divisor has to begin with 1.
fn divide(dividend: [F64], divisor: [F64], terms: Power) -> (List<F64>, List<F64>) {
  require divisor.size >= 1

  var quotient = copy dividend
  quotient.grow_to(max(dividend.size, terms + divisor.size - 1), 0.0)
  for term in 0..terms {
    for power in 1..divisor.size { quotient[term + power] -= quotient[term] * divisor[power] }
  }

  remainder = quotient.split_off(terms)
  (quotient, remainder)
}
