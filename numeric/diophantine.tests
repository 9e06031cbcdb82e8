import ../helpers { are_near }

type Picks = List<u8> where it.size <= 2

test "a solution meets its equation" (poles: Picks, zeros: Picks, delay: u8) {
  a = polynomial.with_poles(poles.map(pick => 0.3 + F64(pick) / 400.0) + [1.0])
  b = polynomial.scale(polynomial.with_poles(zeros.map(pick => F64(pick) / -100.0)), -0.02)
  target = polynomial.with_poles(List.filled(a.size - 1, 0.5))

  solution = solve(a, b, Int(delay) + 1, target) else panic("a and b share no root")
  delayed = polynomial.delay(polynomial.multiply(b, solution.y), Int(delay) + 1)
  sum = polynomial.add(polynomial.multiply(a, solution.x), delayed)
  expect polynomial.norm(polynomial.subtract(sum, target)) < 1e-9
  expect solution.y.size == a.size - 1
}

test "an equation that was worked by hand" {
  // (1 - q)(1 + 0.5q) + 0.25 * 2q^2 = 1 - 0.5q
  solution = solve([1.0, -1.0], [2.0], 2, [1.0, -0.5]) else panic("it has a solution")
  expect are_near(solution.x, [1.0, 0.5], 1e-15) and are_near(solution.y, [0.25], 1e-15)
}

test "a condition number that was worked by hand" {
  // The matrix is [[1, 0.5], [-1, 0.5]], and its inverse is [[0.5, -0.5], [1, 1]]. The squares of
  // each one's entries add up to 2.5.
  solution = solve([1.0, -1.0], [3.0, 3.0], each(1, 40), [1.0]) else panic("it has a solution")
  expect solution.condition.is_near(2.5, 1e-12)
}

fn condition_for(b: [F64]) -> F64 {
  solve(polynomial.with_poles([1.0, 0.5]), b, 1, [1.0])?.condition else F64.infinity()
}

test "the condition number shows a shared root, and ignores scale" {
  expect condition_for([1.0, 0.5]) < 100.0
  expect condition_for([1e-9, 0.5e-9]).is_near(condition_for([1.0, 0.5]), 1e-9)
  expect condition_for([1.0, -0.500001]) > 1e6
  expect condition_for([1.0, -0.5]) > 1e15
  expect condition_for([1.0, -1.0]) > 1e15
  expect condition_for([0.0]) == F64.infinity()
}
