test "a short gap is bridged, and a long one isn't" {
  var changes = Changes(4, 2.0, 0)
  expect not changes.push(10.0)
  expect changes.push(11.0)

  for _ in 0..2 { changes.miss() }
  expect changes.push(17.0)
  expect changes.newest_first() == [2.0, 2.0, 2.0, 1.0]

  for _ in 0..3 { changes.miss() }
  expect not changes.push(90.0)
  expect changes.push(95.0)
  expect changes.newest_first()[0] == 5.0
}
