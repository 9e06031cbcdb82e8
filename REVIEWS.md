# Reviews

Bugs 1, 2, 3, 5 and 6 below have since been fixed, and a narrower plausible step stays refused by the owner's choice.

## 2027-01-08, at e490a10

Four bugs were found. The code wasn't changed.

**Tried,** through callers that aren't committed: about 7,500 random closed loops of one to three lags, with
changes of gain, delay and load, outages, sparse readings, manual control and setpoints out of reach; a grid of
3,400 changes of gain, against a paused regulator where they went badly; ramps, noise, a stuck sensor and spikes;
`set_plausible_step` with wider, narrower, infinite and invalid steps; the largest delay and `after`, tiny and huge
time constants, and 40 lags; README.md's example and the demo. Nothing panicked or hung, and
`set_plausible_step` did what README.md says.

**The setup** for every case, unless it says otherwise:
- Commands run from 0 to 100 and readings from -50 to 500. `min_variation` is 2, `redesign_interval` is 10, and the
  plausible step is 0.2 to 5 after 30.
- The process is exactly the guess at first, at rest with a command of 40 and a reading of 100, as in
  tests/trial.tests. A change of gain swaps it for `Model.lags` with the new gain and the same lags and delay.
  There's no noise and no load.
- Samples count from 0. The setpoint is 110 when `sample / 400` is odd, and otherwise 100.

### Bug 1: after a drop in gain, it loses control for good
- **Input:** the guess is `Model.lags(2.0, [5.0, 5.0])`, with a `time_constant` of 10, `delays` of 0 to 8 and a
  plausible step of 1 to 2.5 after 30. At sample 2000 the gain becomes 1.2. Both processes are plausible, with moves
  of 1.97 and 1.18, and the real delay is in the range.
- **Right answer:** the chosen response comes back (SPEC.md, and rule 5 of NOTES.md). With no `delays`, it does.
  Paused from the start, the regulator keeps the reading between 100 and 110, and settles at each setpoint.
- **What it did:** the last redesign that's accepted is at 4047, for a delay of 3. From 4049 until the run ended at
  200,000, the commands go 100, 100, 0, 0 over and over, and every redesign is rejected. The reading stays between
  110.8 and 113.2, whatever the setpoint is. README.md only warns of a wrong delay "for part of a move".

### Bug 2: a modest change of gain makes the reading burst by many times the move
- **Input:** the gain changes at sample 2000, from the guess's 2. Each old and new process is plausible.

  | Lags | Delay | `time_constant` | `delays` | Plausible moves | New gain | The readings span |
  |-|-|-|-|-|-|-|
  | 5, 5 | 5 | 20 | none | 1 to 2.5 | 1.5 | 95 to **176** |
  | 30, 5 | 0 | 25 | 0 to 8 | 0.75 to 1.25 | 1.5 | 100 to **158** |
  | 2 | 0 | 25 | none | 0.2 to 5 | 4 | 60 to **334** |
  | 3 | 5 | 25 | none | 0.2 to 5 | 4.5 | **-80** to **246** |

- **Right answer:** readings that stay near 100 to 110. Following such a change is what the package is for, and a
  fixed controller stays within 100 to 110 in all four. README.md warns of such a burst after a change of gain only
  with `delays`, and as rare.
- **What it did:** see the last column. In the first row, no redesign is ever rejected, so there's no warning, and
  spreading the change over 400 samples still gives 142. In the last, the reading leaves `readings` with the command
  at 0, so every later step fails and the loop never comes back.
- **How often:** of 924 runs with two lags (gains of 1.2, 1.5 and 3, delays of 0 to 10, time constants of 10 to 25,
  with and without `delays`), 155 strayed over 20 degrees outside 100 to 110. With a plausible step only 10% wider
  than the two true moves, 60 still did. It's commonest where the lags are shorter than `time_constant`. None of the
  660 such runs with one lag did, and no run with an unchanged process.

### Bug 3: losing every other reading spoils a perfect guess
- **Input:** the guess is `Model.lags(2.0, [30.0, 10.0, 5.0], 2)`, with a `time_constant` of 10. The process never
  changes. The reading of every odd sample is NaN, as from a sensor that runs at half the rate.
- **Right answer:** the reading settles at each setpoint. README.md says that it copes with lost readings, and NOTES.md
  that a gap this short is bridged. Paused, with the same losses, it settles to within 0.001.
- **What it did:** at sample 8000 the commands are still swinging from 0 to 100, and `rejection()` is none. From 4000
  on, the reading is up to 5.8 off in the last 100 samples before a move. Some processes with two lags overshoot too.

### Bug 4 (minor): "the wrong way in the long run" is misjudged for an unstable model
- **Input:** two guesses, each with a `time_constant` of 10 and a plausible step of 0.1 to 2 after 1 for the first,
  and 0.5 to 2 after 1 for the second.
  1. `Model { reading_weights: [1.5], command_weights: [0.2, -1.2, 1.02] }`, whose step response is 0.2 after one
     sample and -1.2e17 after 100.
  2. `Model { reading_weights: [1.2], command_weights: [1.0, -1.05] }`, whose step response only ever rises, from 1
     to 5e7 after 100.
- **Right answer:** by NOTES.md, the first is implausible, since it "pushes the wrong way in the long run", and the
  second isn't.
- **What it did:** the first is accepted. The second is rejected with "the reading would end up going the wrong way".

### For the owner to decide
Each of these follows from a rule or a gap in README.md or NOTES.md, and could hurt a user. Unless it says otherwise,
the guess is `Model.lags(2.0, [30.0], 2)`, with a `time_constant` of 10.
- **A narrower plausible step can be refused,** which the ticket didn't ask for (the open question in NOTES.md). In the
  ticket's oven at 390, 3 to 5 after 30 is the honest step for the new product, and it's refused. Widening first worked.
- **A reading that really is outside `readings` holds the command for good,** as in the last row of bug 2. That could
  as well be full power. The steps fail, but only the caller can get the process back.
- **A setpoint that jitters turns off the guard against changes of load.** With one that alternated by 1e-9, a load of
  20% of the command was learned, and a model with an unstable pole of 1.006 was accepted. A setpoint from a knob or an
  outer loop would do that.
- **One false reading that's inside `readings` is learned, if it comes in a move.** After a single 0, 15 samples into
  a move, the next move down from 110 to 100 went to 91.
- **A sensor that sticks in a move** for 30 samples led to a reading of 150, for a setpoint of 110.
- **A wrong delay can keep the loop swinging.** With a real delay of 25, a guess of 10 and `delays` of 2 to 20, the
  reading swung from 61 to 170, while 395 of 400 redesigns were accepted. With no `delays`, a real delay of 4 and a gain
  of 7.9, it swung from 69 to 163, and every redesign was rejected. A fixed controller did about as badly in both.

## 2027-01-08, at ecd9e46

Three more bugs were found, all with a process that never changes. The code wasn't changed, so bugs 1 to 4 stand.

**Tried,** where the review above didn't look, through callers that aren't committed and mostly against a paused
regulator: 2,000 random loops and a grid of 1,080 whose guess has too few lags, too many or the wrong gain; noise,
in thousands of runs; actuators that round, lag, hold, switch or pulse; rounded readings; integrators, coolers, and
processes that ring, run away or start off the wrong way; changes of lag; single loads that pulse, ramp or fade; sine
setpoints; outages with the actuator off; a `memory` of 1 to infinity; a `redesign_interval` of 1 to 1,000; delays up
to 1,000; and the time that a step takes, which was 0.3 ms at a `time_constant` of 100,000. Nothing panicked or hung.

**The setup** is that of the review above, unless a case says otherwise. Its numbering goes on from there too.

### Bug 5: counting a small lag as delay can leave the commands swinging for good
- **Input:** the process is `Model.lags(2.0, [30.0, 8.0], 2)`. The guess is `Model.lags(2.0, [30.0], 10)`, with a
  `time_constant` of 10 and `delays` of 8 to 12.
- **Right answer:** the reading settles at each setpoint. README.md says that smaller lags "can be counted as delay",
  and that the range should cover the delays "plus any lags that the model leaves out, with a sample or two to spare".
  It warns of a left-out lag only "without `delays`". Paused, the regulator settles, and stays within 99.8 to 110.2.
- **What it did:** it accepted five redesigns in the first move, the last at 451, and rejected all 19,954 after that.
  At sample 200,000 the commands still swing from 0 to 100, and the reading from 107.8 to 113.8 for a setpoint of 110.
  It's the same with no `delays`. With `delays` of 0 to 12, which also covers the bare delay, it settles.
- **How often:** the grid had a lag of 30 to 100, one of 2 to 20 counted as delay, and a range of two samples each way.
  Of the 346 runs that settled when paused, 27 accepted a redesign and ended with the commands swinging by over 20. In
  all 27, the left-out lag was at least 0.8 of `time_constant`.

### Bug 6: reporting what an on/off actuator did leaves a lasting error
- **Input:** the setpoint stays at 100. After each step, the caller passes `override` what the actuator really got.
  1. The guess is `Model.lags(2.0, [300.0], 2)`, with a `time_constant` of 100 and a plausible step of 0.2 to 5 after
     300. A relay gives 100 if the command is at least 50, and otherwise 0.
  2. The same, but a heater with four stages rounds the command to a multiple of 25.
  3. The guess is `Model.lags(2.0, [30.0, 5.0])`, with a `time_constant` of 10. At every tenth sample, a relay takes
     the command as its duty `d = command / 10`, and `k` samples later it gives `100 * clamp(d - k, 0, 1)`.
- **Right answer:** a reading that ripples around 100, since errors are meant to die away (SPEC.md), and README.md
  says to use `override` when "the actuator got another command". With no `override`, the mean is 100.0 in all three.
- **What it did:** from sample 90,000 to 100,000, the readings were **89.7 to 90.4**, 102.4 to 102.6, and **105.5 to
  109.3**. It's the same when paused. No step failed and no redesign was rejected, so there's no warning.

### Bug 7: slight noise makes a perfect guess of one slow lag overshoot
- **Input:** the guess is `Model.lags(2.0, [300.0], 3)`, with a `time_constant` of 300, a `redesign_interval` of 100
  and a plausible step of 0.1 to 0.4 after 30, where the true move is 0.19. The setpoint goes from 100 to 110 at sample
  1500, and the run ends at 4500. Each reading has `rng.float() - 0.5` added, from `random.new(53)`.
- **Right answer:** a rise to 110 with no overshoot. The noise puts a jitter of 0.5 in the commands, so `min_variation`
  is four times that, where README.md asks for three. It also says that "noise doesn't overturn a good guess". Paused,
  the reading never passes 110.05, for any seed from 1 to 200.
- **What it did:** the true reading went to **118.5**, and no redesign was rejected. Of the 200 seeds, 14 went over
  112. With a `redesign_interval` of 10, 17 did, and the worst was 113.6, for seed 72. With a plausible step of 1 to 4
  after 900, none did, but nothing tells the user how to choose `after`.

### For the owner to decide
Each of these follows from a rule or a default, and could hurt a user.
- **With a long delay, the default `memory` takes dozens of moves to forget.** For `Model.lags(2.0, [30.0], delay)` and
  a `time_constant` of 10, the setpoint moved every 4,000 samples, and the gain became 3 at 79,000. The response was
  within 0.05 degrees of the chosen one by the 10th move for a delay of 2, but not by the 40th for 300. For 1,000, it
  was still 0.3 off at the 60th. With a `memory` of 68, all three took at most 10. NOTES.md's default is two windows,
  but settings.stet calls it "about six time constants", and for a delay of 1,000 it's over 200.
- **One opening of a door can be learned as a change in the process,** if it closes just after the wait. For
  `Model.lags(2.0, [30.0, 10.0, 5.0], 2)` and a `time_constant` of 10, a load of -10 on the command for samples 1000 to
  1039 swung the commands from 0 to 100, and the reading down to 92.9. Paused, it was 98.1. README.md only says to pause
  for a load that cycles.
- **Sampling faster makes a good model `nearly_singular`.** Take lags of 90, 30 and 15, two command weights that give
  a gain of 2 and a zero at `exp(-1/60)`, a `time_constant` of 30 and an `after` of 90. That guess is refused, with a
  condition of 2e9, though it controls well with a `max_condition` of 1e12. With every time a third as long, it's
  accepted. README.md's advice on sampling names only `imprecise`, and only from 1,500 samples for three lags.
- **A spare lag in the guess can make it learn from noise.** The guess was `Model.lags(2.0, [60.0, 1.0])` for a process
  with just the lag of 60, with a `time_constant` of 30, a move every 600 samples and uniform noise of up to 0.06. The
  guess's jitter is 0.4. For four of six seeds, the learned controller's was 2.5 to 4.4, which is over `min_variation`,
  so it went on learning after the move was over.

Bug 2's burst can follow a change of lag too. With lags of 30, 10 and 5, a delay of 4, a `time_constant` of 25 and a
plausible step of an eighth to eight times the guess's, the first lag became 7.5 at sample 1900, and a load of -1 came
at 2201. The reading went to 178, where a paused regulator kept it within 100 to 110.
