test "a history drops its oldest value" {
  var history = History(3)
  history.rest_at(7.0)
  history.push(1.0)
  history.push(2.0)
  expect history.newest_first == [2.0, 1.0, 7.0]
}

test "a smoother passes a step through each of its lags" {
  (lag_count, expected) = each((0, [9.0, 9.0]), (1, [5.0, 7.0]), (2, [3.0, 5.0]))
  var smoother = Smoother(0.5, lag_count)
  smoother.rest_at(1.0)
  for value in expected { expect smoother.smooth(9.0) == value }
}

expect bridge(1.0, 7.0, [0.0, 0.0, 0.0]) == [3.0, 5.0, 7.0]
expect bridge(1.0, 7.0, [3.0, 0.0, 0.0]) == [5.0, 6.0, 7.0]
expect leading_to(7.0, [3.0, 1.0]) == [3.0, 6.0, 7.0]
