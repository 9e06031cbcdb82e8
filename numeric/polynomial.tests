import ../helpers { are_near }

expect add([1.0, 2.0], [3.0]) == [4.0, 2.0]
expect subtract([1.0], [3.0, 2.0]) == [-2.0, -2.0]
expect multiply([1.0, 2.0], [1.0, -2.0]) == [1.0, 0.0, -4.0]
expect multiply([], [1.0]).is_empty()
expect delay([5.0], 2) == [0.0, 0.0, 5.0]
expect norm([1.0, -2.0]) == 3.0
expect with_poles([0.5, 0.25]) == [1.0, -0.75, 0.125]
expect pole_of(10.0).powi(10).is_near(0.36788, 1e-5)
expect pole_of(longest_time_constant) == 1.0

test is_stable {
  [1.0]                 => true
  [1.0, -1.0]           => false
  [1.0, -1.8, 0.99]     => true
  [1.0, -1.8, 1.01]     => false
  [1.0, F64.nan(), 0.5] => false
}

test "a polynomial is stable exactly when all its poles are" (picks: [i8; 4]) {
  poles = picks.map(pick => (F64(pick) + 0.5) / 100.0)
  expect is_stable(with_poles(poles)) == poles.all(pole => pole.abs() < 1.0)
}

test "poles are pulled in together, and no farther than they have to be" {
  expect are_near(pull_poles_within(with_poles([1.2, -0.4]), 0.6), with_poles([0.6, -0.2]), 1e-12)
  expect are_near(pull_poles_within([1.0, 0.0, 1.0], 0.5), [1.0, 0.0, 0.25], 1e-12)
  expect pull_poles_within(with_poles([0.5, 0.1]), 0.6) == with_poles([0.5, 0.1])
  expect pull_poles_within(with_poles([0.5]), 0.0) == [1.0, 0.0]
}

test "a repeated pole is pulled in too" {
  pulled = pull_poles_within(with_poles([0.99, 0.99, 0.99]), 0.9)
  expect are_near(pulled, with_poles([0.9, 0.9, 0.9]), 1e-3)
}
