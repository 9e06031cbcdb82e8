expect response([3.0, 4.0], pi / 2.0).gain.is_near(5.0, 1e-12)
expect response([1.0, 2.0, 4.0], pi).gain.is_near(3.0, 1e-12)
expect response([0.0, 0.0, 1.0], 0.5).lag.is_near(1.0, 1e-12)

// These peak at 0 and at pi.
expect peak_of_one_minus([-1.0], [1.0, -0.5], 0).is_near(3.0, 1e-12)
expect peak_of_one_minus([1.0], [1.0, 0.5], 1).is_near(3.0, 1e-12)

// A NaN has to reach the check on the sensitivity, which it fails.
expect peak_of_one_minus([F64.nan()], [1.0], 1).is_nan()
expect peak_of_one_minus([1.0], [1.0, F64.nan()], 1).is_nan()

test "the search gets past poles that are on the unit circle" {
  pair: List<F64> = [1.0, -1.0, 1.0]
  expect peak_of_one_minus([1.0], each(pair, polynomial.multiply(pair, pair)), 1) > 1e14
}
