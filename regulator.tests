import ./tests/setups { oven_settings }

fn oven() -> Settings { oven_settings(Model.lags(2.0, [30.0])) }

test "the first command comes from the guess" {
  var regulator = Regulator(oven(), 40.0)
  output = regulator.step(101.0, 100.0)

  // Of an error of 1, 9.516% should go in one sample, where a command of 1 gives 0.06557.
  expect output.command.is_near(40.0 + 0.09516 / 0.06557, 1e-3)
  expect output.model == oven().guess and output.learning == :frozen and output.redesign == :not_due
  expect regulator.command() == output.command and regulator.rejection() is none
}

test "a setting that makes no sense is named" {
  bad = each(0.0, -1.0, F64.nan())
  (settings, setting) = each(
    (Settings { ..oven(), time_constant: bad }, Setting.time_constant),
    (Settings { ..oven(), time_constant: 1e17 }, Setting.time_constant),
    (Settings { ..oven(), commands: Range(0.0, bad) }, Setting.commands),
    (Settings { ..oven(), commands: Range(0.0, F64.infinity()) }, Setting.commands),
    (Settings { ..oven(), readings: Range(0.0, bad) }, Setting.readings),
    (
      Settings { ..oven(), plausible_step: PlausibleStep { after: 1, moves: Range(bad, 1.0) } },
      Setting.plausible_step,
    ),
    (Settings { ..oven(), min_variation: bad }, Setting.min_variation),
    (Settings { ..oven(), redesign_interval: 0 }, Setting.redesign_interval),
    (Settings { ..oven(), memory: bad }, Setting.memory),
    (Settings { ..oven(), max_condition: bad }, Setting.max_condition),
    (Settings { ..oven(), max_sensitivity: bad }, Setting.max_sensitivity),
  )

  expect Regulator(settings, 0.0) fails SetupError.invalid(setting)
}

test "a setting at the edge of its rule is valid" {
  settings = each(
    Settings { ..oven(), time_constant: 1e-300 },
    Settings { ..oven(), time_constant: 1e15 },
    Settings { ..oven(), commands: Range(0.0, 1e-300) },
    Settings { ..oven(), readings: Range(0.0, 1e-300) },
    Settings { ..oven(), plausible_step: PlausibleStep { after: 1, moves: Range(2.0, 2.0) } },
    Settings { ..oven(), min_variation: 1e-300 },
    Settings { ..oven(), redesign_interval: 1 },
    Settings { ..oven(), memory: 1.0 },
    Settings { ..oven(), max_condition: 1.001 },
    Settings { ..oven(), max_sensitivity: 1.001 },
  )

  expect settings.first_invalid() is none
}

test "a setting just past the edge of its rule is named" {
  (settings, setting) = each(
    (Settings { ..oven(), time_constant: 1.9e16 }, Setting.time_constant),
    (Settings { ..oven(), memory: 0.999 }, Setting.memory),
    (Settings { ..oven(), max_condition: each(1.0, F64.infinity()) }, Setting.max_condition),
    (Settings { ..oven(), max_sensitivity: each(1.0, F64.infinity()) }, Setting.max_sensitivity),
  )

  expect Regulator(settings, 0.0) fails SetupError.invalid(setting)
}

fn oven_with(delay: Size = 3, after: Size = 30) -> Settings {
  Settings {
    ..oven(),
    guess: Model.lags(2.0, [30.0], delay),
    plausible_step: PlausibleStep { ..oven().plausible_step, after },
  }
}

test "a delay can be 10,000, and no more" {
  expect Regulator(oven_with(delay: 10_000), 40.0) succeeds
  delay = each(10_001, 1_000_000_000_000)
  expect Regulator(oven_with(delay), 40.0) fails :invalid(:delay)
}

test "a plausible step can be after 1,000,000 samples, and no more" {
  expect Regulator(oven_with(after: 1_000_000), 40.0) succeeds
  after = each(1_000_001, 1_000_000_000_000)
  expect Regulator(oven_with(after: after), 40.0) fails :invalid(:plausible_step)
}

test "a range of delays has the guess's, ends by 10,000 and is at most 100 wide" {
  (delay, shortest, longest) =
    each((10, 0, 100), (10, 10, 10), (10, 10, 110), (10, 0, 10), (10_000, 9_900, 10_000))
  settings = Settings { ..oven_with(delay), delays: DelayRange(shortest, longest) }
  expect Regulator(settings, 40.0) succeeds
}

test "a range of delays that lacks the guess's, ends past 10,000 or is too wide is invalid" {
  (delay, shortest, longest) = each(
    (10, 11, 20),
    (10, 2, 9),
    (10, 20, 2),
    (10, 0, 101),
    (10, 2, 1_000_000_000_000),
    (10_000, 9_950, 10_001),
  )

  settings = Settings { ..oven_with(delay), delays: DelayRange(shortest, longest) }
  expect Regulator(settings, 40.0) fails :invalid(:delays)
}

test "any other reason for a refusal comes before a bad range of delays" {
  bad = Settings { ..oven(), delays: DelayRange(20, 2) }
  expect Regulator(Settings { ..bad, max_sensitivity: 0.0 }, 0.0) fails :invalid(:max_sensitivity)
  expect Regulator(Settings { ..bad, guess: oven_with(10_001).guess }, 0.0) fails :invalid(:delay)
  expect Regulator(bad, -1.0) fails :invalid(:command)
  expect Regulator(Settings { ..bad, guess: Model.lags(-2.0, [30.0]) }, 0.0) fails :guess_rejected(
    _
  )
}

// Most users rely on these, so a looser one would let worse designs run their processes.
expect oven().max_condition == 1e8 and oven().max_sensitivity == 10.0

test "the actuator's present command has to be in its range" {
  expect Regulator(oven(), each(-1.0, 101.0, F64.nan())) fails :invalid(:command)
}

test "a guess is judged like any other model" {
  expect Regulator(
    Settings { ..oven(), guess: Model.lags(-2.0, [30.0]) },
    0.0,
  ) fails :guess_rejected(:implausible(_))
}

test "a bad reading or setpoint is refused, and the command is held" {
  var regulator = Regulator(oven(), 40.0)
  if each(true, false) { _ = regulator.step(101.0, 100.0) }
  held = regulator.command()

  bad = each(F64.nan(), F64.infinity(), 500.1, -9999.0)
  expect regulator.step(100.0, bad) fails :bad_reading(_)
  expect regulator.step(bad, 100.0) fails :bad_setpoint(_)
  expect regulator.command() == held
  expect regulator.step(500.0, -50.0).command == 100.0
}

test "an overflow is reported, and the command is held" {
  var regulator = Regulator(Settings { ..oven(), readings: Range(0.0, F64.max_value()) }, 40.0)
  expect regulator.step(F64.max_value(), 0.0) fails :overflow
  expect regulator.command() == 40.0
}

test "the step after an overflow goes ahead as usual" {
  var regulator = Regulator(Settings { ..oven(), readings: Range(0.0, F64.max_value()) }, 40.0)
  _ = regulator.step(100.0, 100.0)
  expect regulator.step(100.0, each(7.7e307, F64.max_value())) fails :overflow
  for _ in 0..1000 { expect regulator.step(100.0, 100.0).command == 40.0 }
}

test "an override has to be in the actuator's range" {
  var regulator = Regulator(oven(), 40.0)
  regulator.override(100.0)
  expect regulator.override(each(-1.0, 100.1, F64.nan())) fails BadCommand { .. }
  expect regulator.command() == 100.0
}

test "failures read as sentences" {
  expect "{BadCommand { command: -1.0 }}" == "the command -1 isn't in the range of commands"
  expect "{SetupError.invalid(:memory)}" == "memory has to be at least 1"
  expect "{SetupError.invalid(:delay)}" == "delay has to be at most 10,000 samples"
  expect "{SetupError.invalid(:delays)}"
    == "delays has to be a range that has the guess's delay, with its longest at most 10,000 and at most 100 more than its shortest"
  expect "{SetupError.invalid(:plausible_step)}"
    == "plausible_step has to be a range that leaves out 0, after 1 to 1,000,000 samples"
  expect "{StepError.bad_reading(9999.0)}" == "the reading 9999 isn't in the range of readings"
  expect "{StepError.bad_setpoint(9999.0)}" == "the setpoint 9999 isn't in the range of readings"
  expect "{StepError.overflow}" == "the command was too large to work out"
  expect "{SetupError.guess_rejected(:implausible(:step_response(-2.0)))}"
    == "the guess was rejected: the model is implausible, since a unit step would move the reading by -2"
  expect "{PlausibleStepError.rules_out_controller(:step_response(1.5))}"
    == "the model of the controller in charge would be implausible, since a unit step would move the reading by 1.5"
}
