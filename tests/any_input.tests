// The rules, as a caller can see them, under inputs that no real process would give.
import regulator { DelayRange, PlausibleStep, Range, Regulator, Settings }
import ../helpers { Kind }
import ./setups { unit_settings }

type Call =
  | ordinary(i8, i8)
  | wild(F64, F64)
  | override(F64)
  | report_applied(F64)
  | set_plausible_step(u8, F64, F64)
  | pause
  | resume

type Interval = Int where 1 <= it <= 6

test "the rules hold through any calls" (kind: Kind, interval: Interval, calls: List<Call>) {
  delay = kind.model().delay
  delays = each(none, DelayRange(delay / 2, delay + 3))
  allowed = delays else DelayRange(delay, delay)
  settings = Settings {
    ..unit_settings(kind.model()),
    delays,
    readings: Range(-8e307, 8e307),
    redesign_interval: interval,
  }

  var running = Regulator(settings, 0.0), elapsed = 0, is_paused = false

  // Pauses can leave little time to learn, so the calls are also tried without them.
  can_pause = each(false, true)

  // The calls are repeated, so that a short list outlasts the wait at the start.
  for call in List.filled(12, calls).join([]) {
    (setpoint, reading) = match call {
      :ordinary(a, b) => (F64(a) / 10.0, F64(b) / 10.0)
      :wild(a, b) => (a, b)
      :override(command) => {
        running.override(command) catch _ { expect not settings.commands.has(command) }
        continue
      }
      :report_applied(applied) => {
        running.report_applied(applied) catch _ { expect not settings.commands.has(applied) }
        continue
      }
      :set_plausible_step(after, low, high) => {
        running.set_plausible_step(PlausibleStep { after, moves: Range(low, high) }) catch _ {}
        continue
      }
      :pause | :resume => {
        is_paused = can_pause and call is :pause
        if is_paused { running.pause_learning() } else { running.resume_learning() }
        continue
      }
    }

    before = copy running
    elapsed += 1
    output = running.step(setpoint, reading) catch _ {
      expect running.command() == before.command() and running.model() == before.model()
      continue
    }

    expect settings.commands.has(output.command) and output.model.is_finite()
    expect allowed.has(output.model.delay) and allowed.has(running.controller().model.delay)
    expect (output.learning == :paused) == is_paused
    if is_paused { expect output.redesign == :not_due }
    if output.learning != :learned { expect output.model == before.model() }
    if output.redesign != :accepted { expect running.controller() == before.controller() }
    if output.redesign != :not_due {
      expect elapsed >= interval
      elapsed = 0
    }
  }
}

test "settings that are accepted can be run" (
  kind: Kind,
  time_constant: F64,
  min_variation: F64,
  memory: F64?,
) {
  delays = each(none, DelayRange(0, 8))
  settings = Settings {
    ..unit_settings(kind.model()),
    time_constant,
    min_variation,
    memory,
    delays,
  }

  var running = Regulator(settings, 0.0) catch _ { return }
  for sample in 0..60 {
    output = running.step(F64(sample % 7), F64(sample % 5))
    expect settings.commands.has(output.command) and output.model.is_finite()
  }
}
