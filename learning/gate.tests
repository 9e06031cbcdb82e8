// Has a letter for each verdict: o is open, d is disturbed, and a dot is too little variation.
fn verdicts(edit gate: Gate, commands: [F64], delay: Size = 0) -> Text {
  var letters = ""
  for command in commands {
    letters.push(match gate.judge(command, delay) {
      :open => 'o'
      :disturbed => 'd'
      :too_little_variation => '.'
    })
  }

  letters
}

fn resting_gate() -> Gate {
  var gate = Gate(1.0, 3)
  expect verdicts(edit gate, [5.0, 5.0, 5.0]) == "..."
  gate
}

test "a move that was asked for opens the gate at the threshold, and not below it" {
  (peak, expected) = each((6.0, "ooo."), (4.0, "ooo."), (5.99, "...."))
  var gate = resting_gate()
  gate.prompt()
  expect verdicts(edit gate, [peak, 5.0, 5.0, 5.0]) == expected
}

test "a move that nobody asked for is waited out, but learned from if it goes on" {
  var gate = resting_gate()
  expect verdicts(edit gate, [9.0, 1.0, 9.0, 1.0, 9.0]) == "dddoo"
}

test "a prompt wears off" {
  var gate = resting_gate()
  gate.prompt()
  expect verdicts(edit gate, [5.0, 5.0, 5.0, 9.0]) == "...d"
}

test "a prompt doesn't cut a disturbance short" {
  var gate = resting_gate()
  gate.disturb()
  gate.prompt()
  expect verdicts(edit gate, [9.0, 1.0, 9.0, 1.0]) == "dddo"
}

test "a steady ramp is too little variation, unless it was asked for" {
  var gate = Gate(1.0, 3)
  expect verdicts(edit gate, [0.0, 10.0, 20.0, 30.0, 40.0]) == "....."
  gate.prompt()
  expect verdicts(edit gate, [50.0, 60.0, 70.0, 80.0]) == "ooo."
}

test "a move opens the gate only once the delay has passed" {
  var gate = Gate(1.0, 5)
  expect verdicts(edit gate, [5.0, 5.0, 5.0, 5.0, 5.0], 2) == "....."
  gate.prompt()
  expect verdicts(edit gate, [9.0, 9.0, 9.0, 9.0, 9.0], 2) == "..oo."
}
