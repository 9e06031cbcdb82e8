# Notes

## Rules that must always hold
1. A nearly singular or implausible model never gets to run my process, and each redesign is judged by the
   plausible step that's in force at its sample. I'm told why one is rejected, and the last accepted controller
   stays in charge, however long the rejections last. It never goes back to an earlier one. So a new plausible step
   is refused if it would make that controller's model implausible, and a refused one makes no difference later.
2. While the commands hardly vary, the model doesn't change at all, and that includes its delay.
3. While learning is paused, neither the model nor the controller changes, whatever else I call.
4. Redesigns are always at least my chosen number of samples apart, however I pause, resume or change the
   plausible step.
5. Every command is a real number that my actuator can take.
6. A reading or setpoint that my sensor couldn't have given never changes the model, the controller or the command.
7. A step never panics or hangs, and so never leaves my process with no controller. With a good reading and
   setpoint, it fails only if the command overflows.
8. No model or controller ever has a delay over 10,000 or outside `delays`, or with no range, other than the
   guess's. No regulator ever has a `plausible_step.after` over 1,000,000.
9. An accepted controller gives its model, with that model's own delay, the response that I chose, so I get that
   response back after the process changes. After a change of gain that a fixed controller would ride out, the loop
   settles too. Rules 1 and 2 outrank this, so the new process has to be plausible and its moves large enough to
   learn from.
10. Reporting what a relay or a staged actuator really got leaves no lasting error, if it can hold the setpoint on
    average.
11. For a process that settles, lost readings alone never turn a right guess into a loop that keeps swinging.

## Other rules
### When it learns
- A move is "asked for" for one window after the setpoint changes at all, or after an override that changes the
  command by at least half of `min_variation`. An override doesn't ask if it's strictly between the last sample's
  command and the one that it replaces, as under a rate limit. `report_applied` never asks.
- Commands that start to vary unasked are taken to answer a change of load, and learning waits for one window.
  Swings that outlast that wait are learned from, so that an unstable loop can recover.
- A steady ramp in the commands counts as too little variation, unless it was asked for.
- Learning waits for one window after the first reading, so little is learned from a move at the start.
- The wait after a pause starts with the first step after it, even one that fails, and a pause whose steps all
  failed still counts. In any wait, a step says `frozen` and not `waiting` if the commands vary too little.
- A guess of two or more lags stands, with its delay, until the fit has had two time constants of samples to learn
  from. Those steps say `waiting`.

### What it learns
- A `learned` step takes the delay in the range that best explains the samples learned from, as they fade by
  `memory`. A tie or a slight gain keeps the delay that the model has. A gain is slight unless it cuts the squared
  error by over 10%, and by more than luck or rounding could. That's a factor of e when two time constants of
  samples have been learned from, and more with fewer.
- When the fit's errors linger, unlike noise, the model's drive (the sum of its command weights) falls below its
  recent mean only as far as they call for. Least squares alone would make the process look slower and weaker.
- Once the fit has a time constant of samples, one that no delay explains to within ten times the usual error shows
  a change in the process. The fit then starts afresh, with the model in place of the guess.
  - If that sample comes over a fifth of a time constant into a move's learning, it may be a change of load, so
    learning also waits for one window.
  - The change may go on after that sample, so the fit starts afresh once more, the next time that learning starts
    after a stop. That's usually at the next move.
- A gap in the readings of up to a quarter of a time constant is learned from. It's bridged by the curve that the
  controller's model forecasts, tilted to meet the readings.
- A sample that overflows the fit for any delay is left out of them all, and its step says `overflowed`.
- A model that's rejected is still returned, keeps its delay, and goes on learning. The controller in charge keeps
  the delay that it was designed for.

### Redesigns
- The spacing is measured from the latest design, even a rejected one or the first. Missed and paused samples
  count toward it.
- Setting the plausible step after a rejection earns one more try, whatever the rejection was for, and even if the
  step is the same. That try also serves for anything learned meanwhile.
- An accepted controller takes over at the next sample. At rest, that doesn't move the command. In a move, it allows
  for the commands that the actuator really had over its own delay, even if that's a new one.

### Control
- Any step that fails counts as a missed sample, even if its command overflowed.
- What `report_applied` reports stands until the next override or step that succeeds. Control goes by halfway
  between the command and the report.
- With such reports, the command may ripple past a limit for up to three time constants before it's kept from
  winding up. For three time constants after the setpoint changes, it's kept from that at once.
- The readings and setpoints in a gap are bridged by a straight line. After a gap of more than about a window,
  they're taken to have been level at their new values.
- Gaps "keep coming" if the readings since the gap before were at most twice as many as this one lost, and lasted
  at most about three time constants. The readings in the gap then follow the model's forecast instead, and for that
  many readings more, each command is planned for another gap as long.

### Refusals
- `Regulator.new` checks `delays` last, so any other reason for a refusal comes first, even a rejected guess.
- A new plausible step that's invalid is refused as that, in the words of `Regulator.new`, even if it also rules
  out the controller in charge.
