# Notes

## Open questions about the spec
- Is rule 15 meant for a process that's unstable? The command has to be held through a gap, and such a process
  can get away in a long one whatever it is. So the rule is taken to be for a process that settles.

## Rules that must always hold
1. A nearly singular or implausible model never gets to run my process. I'm told why, and the last
   accepted controller stays in charge, however long the rejections last. It never goes back to an
   earlier one. So a new plausible step is refused if it would make that controller's model implausible.
2. While the commands hardly vary, the model doesn't change at all, and that includes its delay.
3. Redesigns are always at least my chosen number of samples apart, however I pause, resume or change
   the plausible step.
4. Every command is a real number that my actuator can take.
5. An accepted controller gives its model, with that model's own delay, the response that I chose, so I
   get that response back after the process changes.
6. A reading that my sensor couldn't have given never changes the model, the controller or the command.
   Nor does a setpoint that it could never report.
7. A step never panics or hangs, and so never leaves my process with no controller. With a good reading
   and setpoint, it fails only if the command overflows.
8. While learning is paused, neither the model nor the controller changes, whatever else I call. Nor do
   their delays.
9. No regulator is ever made with a delay over 10,000 or a `plausible_step.after` over 1,000,000, or
   given such an `after` later.
10. No model or controller ever has a delay outside `delays`, or with no range, other than the guess's.
11. Each redesign is judged by the plausible step that's in force at its sample.
12. A refused `set_plausible_step` makes no difference to anything later.
13. After a change of gain that a fixed controller would ride out, the loop settles, and I get my chosen
    response back. Rules 1 and 2 outrank this, so the new process has to be plausible and its moves large
    enough to learn from.
14. Reporting what a relay or a staged actuator really got leaves no lasting error, if it can hold the
    setpoint on average.
15. Lost readings alone never turn a right guess into a loop that keeps swinging.

## Other rules
- `delays` has to include the guess's delay, and its longest can be at most 10,000 and at most 100 more
  than its shortest. It's checked last, so any other reason for a refusal comes first, even a rejected guess.
- With no `delays`, the range is just the guess's delay, and giving that range changes no answer.
- A `learned` step takes the delay in the range that best explains the samples learned from, as they fade
  by `memory`, with that delay's own weights. A tie or a slight gain keeps the delay that the model has.
- A gain is slight unless it cuts the squared error by over 10%, and by more than luck or rounding could.
  That's a factor of e when two time constants of samples have been learned from, and more with fewer.
- When the fit's errors linger, unlike noise, the model's drive (the sum of its command weights) falls below its
  recent mean only as far as they call for. Least squares alone would make the process look slower and weaker.
- A guess counts for as much with a range as without one.
- A model is implausible if it predicts a step response outside `plausible_step`, pushes the wrong way in
  the long run, or has a weight that isn't finite.
- The inputs that have to vary are the commands. Readings that move under a steady command say nothing
  about what a command does.
- Variation is judged over a window of three time constants, rounded up, plus the longest delay of the
  range, plus the number of weights. The default `memory` is two windows.
- A move doesn't count until it has come through the delay that the model has when the step starts.
- A move is "asked for" for one window after the setpoint changes at all, or after an override that
  changes the command by at least half of `min_variation`. An override doesn't ask if it's strictly
  between the last sample's command and the one that it replaces, as under a rate limit.
- `report_applied` never asks for a move, and doesn't change `command()`. What it reports stands until the next
  override or step that succeeds. The commands that have to vary are the reported ones.
- With such reports, the command may ripple past a limit for up to three time constants before it's kept from
  winding up. For three time constants after the setpoint changes, it's kept from that at once.
- A steady ramp in the commands counts as too little variation, unless it was asked for.
- Commands that start to vary unasked are taken to answer a change of load, and learning waits for one
  window. It also waits that long after the first reading, so little is learned from a move at the start.
- Unless it's paused, it learns from swings that nobody asked for once they outlast that wait, so that
  an unstable loop can recover. It doesn't try to tell them from a load that cycles.
- A guess of the second order or higher stands, with its delay, until the fit has had two time constants of
  samples to learn from. Those are reported as `waiting`.
- A sample that no delay explains to within ten times the usual error shows a change in the process, once the fit
  has a time constant of samples. All earlier samples are then forgotten, unless `memory` is infinite. The
  model stands in for the guess, and a model of one lag stands for one time constant of samples.
- If that sample comes over a fifth of a time constant into a move's learning, it may be a change of load, so
  learning also waits for one window.
- The change may go on after that sample, so the fit starts afresh once more, the next time that learning
  starts after a stop. That's usually at the next move.
- For learning, a gap in the readings of up to a quarter of a time constant is bridged by the curve
  that the controller's model forecasts, tilted to meet the readings. After a longer one, learning waits for
  one window.
- For control, the readings and setpoints in a gap are bridged by a straight line. After a gap of more
  than about a window, they're taken to have been level at their new values.
- Gaps "keep coming" if the readings since the gap before were at most twice as many as this one lost, and
  lasted at most about three time constants. The readings in the gap then follow the model's forecast instead,
  and for that many readings more, each command is planned for another gap as long.
- There's no redesign unless the model has learned since the last one, or that one was rejected and the
  plausible step has been set since. Missed and paused samples count toward the spacing, and it's measured
  from the latest design, even a rejected one or the first.
- Setting the plausible step after a rejection earns one more try, whatever the rejection was for, and even
  if the step is the same. That try waits for the spacing and for the end of a pause, by rules 3 and 8. It's
  a redesign like any other, so it starts the spacing again, and also serves for anything learned meanwhile.
- A new plausible step that's invalid is refused as that, even if it also rules out the controller in charge.
- A paused sample's command is in the window like any other. Overrides, bad inputs and missed samples
  work as usual in a pause.
- The window that learning waits after a pause starts with the first step after it, even one that fails.
  A pause whose steps all failed still counts. As after a long gap, a step in that window is `frozen`,
  and not `waiting`, if the commands carry too little variation.
- An accepted controller takes over at the next sample. At rest, that doesn't move the command. In a move,
  it allows for the commands that the actuator really had over its own delay, even if that's a new one. For an
  actuator that's reported by `report_applied`, control goes by halfway between the command and the report.
- A rejected model is still returned, keeps its delay, and goes on learning. The controller in charge keeps
  the delay that it was designed for.
- If working out a command overflows, the step fails and counts as missed. A sample that overflows the
  fit for any delay is left out of them all, and reported as `overflowed`.
