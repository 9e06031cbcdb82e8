const shape = Model { reading_weights: [1.0], command_weights: [1.0] }
const no_delay = DelayRange.only(0)

// What's forecast for each reading, which only matters across a gap.
const no_change = 0.0

test "a short gap is bridged by a straight line, if no change is forecast" {
  var whole = Evidence(shape, no_delay, 8.0), gappy = Evidence(shape, no_delay, 8.0)
  for sample in 0..6 {
    (command, reading) = (F64(sample * sample), 2.0 * F64(sample))
    whole.add(command, reading, 1.0, no_change)
    if sample is 2..=3 {
      gappy.miss(command, no_change)
    } else {
      gappy.add(command, reading, 1.0, no_change)
    }
  }

  expect gappy == whole
}

test "a short gap is bridged by the forecast, tilted to meet the next reading" {
  var whole = Evidence(shape, no_delay, 8.0), gappy = Evidence(shape, no_delay, 8.0)
  for sample in 0..6 {
    // The forecast is always 3 short of the real change.
    (reading, expected_change) = (F64(sample * sample), F64(2 * sample - 1) - 3.0)
    whole.add(0.0, reading, 1.0, expected_change)
    if sample is 2..=3 {
      gappy.miss(0.0, expected_change)
    } else {
      gappy.add(0.0, reading, 1.0, expected_change)
    }
  }

  expect gappy == whole
}

test "a long gap breaks the record" {
  var evidence = Evidence(shape, no_delay, 8.0)
  expect not evidence.is_continuous
  evidence.add(0.0, 0.0, 1.0, no_change)
  for missed in 1..100 {
    evidence.miss(0.0, no_change)
    expect evidence.is_continuous == (missed <= 2) and evidence.unanswered.size <= 2
  }

  evidence.add(0.0, 50.0, 1.0, no_change)
  expect evidence.effect() == 0.0
}

test "a record starts from rest, at the first reading and after a long gap" {
  delay = each(0, 5)
  var evidence = Evidence(shape, DelayRange.only(delay), 8.0)
  for (command, reading) in [(40.0, 100.0), (70.0, 20.0)] {
    for _ in 0..10 {
      evidence.add(command, reading, 1.0, no_change)
      expect evidence.effect() == 0.0 and evidence.causes(delay) == [0.0, 0.0]
    }

    for _ in 0..3 { evidence.miss(command, no_change) }
  }
}

test "a sample that isn't trusted drops what came before it" {
  var evidence = Evidence(shape, no_delay, 8.0)
  for value in [0.0, 5.0] { evidence.add(value, value, 1.0, no_change) }
  expect evidence.effect() > 0.0

  evidence.add(9.0, 9.0, 0.0, no_change)
  expect evidence.effect() == 0.0 and evidence.causes(0) == [0.0, 0.0]
}

test "each delay of a range gets the equations that it would get alone" (
  samples: List<(i8, i8, u8)>,
) {
  model = Model { reading_weights: [1.0, 1.0], command_weights: [1.0, 1.0, 1.0] }
  delay = each(2..=5)
  var wide = Evidence(model, DelayRange(2, 5), 8.0)
  var alone = Evidence(model, DelayRange.only(delay), 8.0)
  for (command, reading, trust) in samples {
    wide.add(F64(command), F64(reading), F64(trust) / 255.0, no_change)
    alone.add(F64(command), F64(reading), F64(trust) / 255.0, no_change)
    expect wide.effect() == alone.effect() and wide.causes(delay) == alone.causes(delay)
  }
}
