// Rules about a regulator's whole life, in terms of the settings that it was given. Each function
// makes any calls at all, and its claim says what holds. They're only here for their proofs.
import ./control/law { Sample }
import ./regulator { Model, Output, PlausibleStep, Regulator, Settings }

pub type Call =
  | step(F64, F64)
  | override(F64)
  | report_applied(F64)
  | set_plausible_step(PlausibleStep)
  | pause
  | resume

// A step that fails is still a sample. Any other call is taken or refused.
type Reply = stepped(Output) | missed | taken | refused

// Every law makes its calls here, so a new kind only has to be added to `Call` and to this.
fn make_call(edit regulator: Regulator, call: Call) -> Reply {
  match call {
    :step(setpoint, reading) => {
      output = regulator.step(setpoint, reading) catch _ { return :missed }
      return :stepped(output)
    }
    :override(command) => regulator.override(command) catch _ { return :refused }
    :report_applied(applied) => regulator.report_applied(applied) catch _ { return :refused }
    :set_plausible_step(given) => regulator.set_plausible_step(given) catch _ { return :refused }
    :pause => regulator.pause_learning()
    :resume => regulator.resume_learning()
  }

  :taken
}

// A regulator, and its caller's own record of what it has been told.
pub data Session {
  regulator: Regulator,
  // The last one that it was given and didn't refuse.
  plausible_step: PlausibleStep,
  is_paused: Bool = false,
}

fn Session.new(settings: Settings, command: F64) -> Session {
  Session { regulator: Regulator(settings, command), plausible_step: settings.plausible_step }
}

fn Session.make(edit self, call: Call) -> Reply {
  reply = make_call(edit @regulator, call)
  if call is :set_plausible_step(given) and reply is :taken { @plausible_step = given }
  if call is :pause | :resume { @is_paused = call is :pause }
  reply
}

// Whether the regulator agrees with that record, and otherwise has the rules that it started with.
spec fn Session.follows(self, settings: Settings) -> Bool {
  @regulator.follows(Settings { ..settings, plausible_step: @plausible_step })
    and @regulator.is_paused() == @is_paused
}

pub fn after_any_calls(settings: Settings, command: F64, calls: [Call]) -> Session {
  claim if succeeds {
    result.regulator.follows(Settings { ..settings, plausible_step: result.plausible_step })
  }

  claim if succeeds {
    settings.commands.low <= result.regulator.command() <= settings.commands.high
  }

  claim if succeeds {
    result.plausible_step.allows(result.regulator.controller().model)
  }

  claim if succeeds {
    result.regulator.controller().condition <= settings.max_condition
  }

  claim if succeeds {
    result.regulator.controller().sensitivity <= settings.max_sensitivity
  }

  claim if succeeds {
    has_allowed_delay(result.regulator.model(), settings)
      and has_allowed_delay(result.regulator.controller().model, settings)
  }

  claim if succeeds {
    result.regulator.model().reading_weights.size == settings.guess.reading_weights.size
      and result.regulator.model().command_weights.size == settings.guess.command_weights.size
  }

  var session = Session(settings, command)
  for call in calls {
    invariant session.follows(settings)

    _ = session.make(call)
  }

  session
}

spec fn has_allowed_delay(model: Model, settings: Settings) -> Bool {
  if settings.delays is some(delays) {
    delays.shortest <= model.delay <= delays.longest
  } else {
    model.delay == settings.guess.delay
  }
}

// Returns the number of each sample that reported a redesign, whether accepted or rejected. The
// first design counts as sample 0.
pub fn design_times(settings: Settings, command: F64, calls: [Call]) -> List<Int> {
  claim if succeeds { are_spaced(result, settings.redesign_interval) }

  var session = Session(settings, command), sample = 0
  var times: List<Int> = [0]
  for call in calls {
    // No call changes the interval, and the regulator's count agrees with the caller's own.
    invariant session.follows(settings) and are_spaced(times, settings.redesign_interval)
    invariant times.last() is some(latest)
      and session.regulator.samples_since_design()
        == min(sample - latest, settings.redesign_interval)

    if call is :step(_, _) { sample += 1 }
    if session.make(call) is :stepped(output) and output.redesign is not :not_due {
      // The new gap is the only one that isn't known to be wide enough already.
      prove sample - times[times.size - 1] >= settings.redesign_interval
      times.push(sample)
    }
  }

  times
}

spec fn are_spaced(times: [Int], interval: Int) -> Bool {
  every index in 1..times.size { times[index] - times[index - 1] >= interval }
}

// A step redesigns exactly when the interval has passed, a redesign is owed and learning isn't
// paused. One is owed once the model has learned since the last design, or the plausible step has
// been set since a rejection. So the controller is never left behind for longer than the user
// chose.
pub fn redesigns_come_when_due(settings: Settings, command: F64, calls: [Call]) -> Bool {
  claim if succeeds { result }

  var session = Session(settings, command)
  var wait: Int = settings.redesign_interval
  var is_owed = false, is_rejected = false
  for call in calls {
    // The regulator's count and its note of what it owes agree with the caller's own.
    invariant session.follows(settings) and session.regulator.is_redesign_owed() == is_owed
    invariant wait >= 0
      and session.regulator.samples_since_design() + wait == settings.redesign_interval
    invariant (session.regulator.rejection() is not none) == is_rejected

    reply = session.make(call)
    if call is :set_plausible_step(_) and reply is :taken and is_rejected { is_owed = true }
    if call is :step(_, _) { wait = max(0, wait - 1) }
    :stepped(output) = reply else continue

    if output.learning == :learned { is_owed = true }
    is_due = is_owed and wait == 0 and not session.is_paused
    if (output.redesign is not :not_due) != is_due { return false }
    if is_due {
      (wait, is_owed) = (settings.redesign_interval, false)
      is_rejected = output.redesign is :rejected(_)
    }
  }

  true
}

// After any calls, a step's redesign goes by the last plausible step that wasn't refused. It's
// accepted only if that step allows the model, and called implausible only if it doesn't.
pub fn redesigns_go_by_the_step_in_force(
  settings: Settings,
  command: F64,
  calls: [Call],
  next: Sample,
) -> ProofOnly<Bool> {
  claim if succeeds { result }

  Session { regulator, plausible_step, .. } = after_any_calls(settings, command, calls)
  var running = copy regulator
  output = running.step(next.setpoint, next.reading)
  proof_only(
    match output.redesign {
      :accepted => plausible_step.allows(output.model)
      :rejected(:implausible(why)) => plausible_step.is_true_objection(why, output.model)
      :not_due | :rejected(_) => true
    }
  )
}

// After any calls, a step leaves the model alone if no two of the last window's commands were
// `min_variation` apart, whatever is still on its way through the delay that the model has before
// that step. This keeps its own record of what the actuator had in each sample.
pub fn quiet_commands_freeze_the_model(
  settings: Settings,
  command: F64,
  calls: [Call],
  next: Sample,
) -> ProofOnly<Bool> {
  claim if succeeds { result }

  var session = Session(settings, command), applied = List<F64>()
  for call in calls {
    // The commands that the regulator judges are the last ones in the caller's own record.
    invariant session.follows(settings)
    invariant identical(session.regulator.recent_commands(), last_of(applied, settings.window()))

    if call is :step(_, _) { applied.push(session.regulator.applied_command()) }
    _ = session.make(call)
  }

  var running = take session.regulator
  before = copy running.model()
  applied.push(running.applied_command())
  _ = running.step(next.setpoint, next.reading) catch _ {}

  spec recent = last_of(applied, settings.window())
  spec arrived = recent[..max(0, recent.size - before.delay)]
  proof_only(if are_within(arrived, settings.min_variation) { identical(running.model(), before) })
}

spec fn last_of(commands: [F64], count: Int) -> [F64] {
  commands[max(0, commands.size - max(0, count))..]
}

spec fn are_within(commands: [F64], distance: F64) -> Bool {
  every a in commands {
    every b in commands { a - b < distance }
  }
}

// From a pause until the next resume, the model and the controller stay as they were just before
// it, whatever else is called.
pub fn a_pause_holds_the_model_and_the_controller(
  running: Regulator,
  calls: [Call],
) -> ProofOnly<Bool> {
  claim result

  var paused = copy running
  paused.pause_learning()
  for call in calls {
    // Only a resume ends the pause, and until then each call leaves both as they were.
    invariant paused.is_paused()
      and identical(paused.model(), running.model())
      and identical(paused.controller(), running.controller())

    _ = make_call(edit paused, call)
    if call is :resume { break }
  }

  proof_only(
    identical(paused.model(), running.model())
      and identical(paused.controller(), running.controller())
  )
}

// Nothing is learned in the window of samples that follows a paused one, whatever is called. Steps
// that fail count as samples, both in the pause and after it.
pub fn learning_waits_after_a_pause(
  settings: Settings,
  command: F64,
  calls: [Call],
) -> ProofOnly<Bool> {
  claim if succeeds { result }

  var session = Session(settings, command)
  spec var wait = 0
  spec var has_waited = true
  for call in calls {
    // While the caller's own count says to wait, the regulator's has at least as far to go.
    invariant session.follows(settings) and has_waited
    invariant wait <= 0 or session.regulator.calm_samples() + wait <= settings.window()

    reply = session.make(call)
    if call is :step(_, _) {
      spec has_learned = reply is :stepped(output) and output.learning == :learned
      spec has_waited = has_waited and not (wait > 0 and has_learned)
      spec wait = if session.is_paused { settings.window() } else { wait - 1 }
    }
  }

  proof_only(has_waited)
}

// Two steps that fail leave the regulator in just the same state, whatever their numbers were. So a
// reading or setpoint that's bad, or that overflows, can't affect any later command or model
// either.
pub fn failed_steps_leave_no_trace(
  running: Regulator,
  one: Sample,
  other: Sample,
) -> ProofOnly<Bool> {
  claim result

  var first = copy running, second = copy running, failures = 0
  _ = first.step(one.setpoint, one.reading) catch _ { failures += 1 }
  _ = second.step(other.setpoint, other.reading) catch _ { failures += 1 }
  proof_only(if failures == 2 { identical(first, second) })
}
