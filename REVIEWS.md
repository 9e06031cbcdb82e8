# Reviews

## 2027-01-08, at e490a10

Four bugs were found. The code wasn't changed.

**Tried,** through callers that aren't committed: about 7,500 random closed loops of one to three lags, with
changes of gain, delay and load, outages, sparse readings, manual control and setpoints out of reach; a grid of
3,400 changes of gain, against a paused regulator where they went badly; ramps, noise, a stuck sensor and spikes;
`set_plausible_step` with wider, narrower, infinite and invalid steps; the largest delay and `after`, tiny and huge
time constants, and 40 lags; README.md's example and the demo. Nothing panicked or hung, and
`set_plausible_step` did what README.md says.

**The setup** for every case, unless it says otherwise:
- Commands run from 0 to 100 and readings from -50 to 500. `min_variation` is 2, `redesign_interval` is 10, and the
  plausible step is 0.2 to 5 after 30.
- The process is exactly the guess at first, at rest with a command of 40 and a reading of 100, as in
  tests/trial.tests. A change of gain swaps it for `Model.lags` with the new gain and the same lags and delay.
  There's no noise and no load.
- Samples count from 0. The setpoint is 110 when `sample / 400` is odd, and otherwise 100.

### Bug 1: after a drop in gain, it loses control for good
- **Input:** the guess is `Model.lags(2.0, [5.0, 5.0])`, with a `time_constant` of 10, `delays` of 0 to 8 and a
  plausible step of 1 to 2.5 after 30. At sample 2000 the gain becomes 1.2. Both processes are plausible, with moves
  of 1.97 and 1.18, and the real delay is in the range.
- **Right answer:** the chosen response comes back (SPEC.md, and rule 5 of NOTES.md). With no `delays`, it does.
  Paused from the start, the regulator keeps the reading between 100 and 110, and settles at each setpoint.
- **What it did:** the last redesign that's accepted is at 4047, for a delay of 3. From 4049 until the run ended at
  200,000, the commands go 100, 100, 0, 0 over and over, and every redesign is rejected. The reading stays between
  110.8 and 113.2, whatever the setpoint is. README.md only warns of a wrong delay "for part of a move".

### Bug 2: a modest change of gain makes the reading burst by many times the move
- **Input:** the gain changes at sample 2000, from the guess's 2. Each old and new process is plausible.

  | Lags | Delay | `time_constant` | `delays` | Plausible moves | New gain | The readings span |
  |-|-|-|-|-|-|-|
  | 5, 5 | 5 | 20 | none | 1 to 2.5 | 1.5 | 95 to **176** |
  | 30, 5 | 0 | 25 | 0 to 8 | 0.75 to 1.25 | 1.5 | 100 to **158** |
  | 2 | 0 | 25 | none | 0.2 to 5 | 4 | 60 to **334** |
  | 3 | 5 | 25 | none | 0.2 to 5 | 4.5 | **-80** to **246** |

- **Right answer:** readings that stay near 100 to 110. Following such a change is what the package is for, and a
  fixed controller stays within 100 to 110 in all four. README.md warns of such a burst after a change of gain only
  with `delays`, and as rare.
- **What it did:** see the last column. In the first row, no redesign is ever rejected, so there's no warning, and
  spreading the change over 400 samples still gives 142. In the last, the reading leaves `readings` with the command
  at 0, so every later step fails and the loop never comes back.
- **How often:** of 924 runs with two lags (gains of 1.2, 1.5 and 3, delays of 0 to 10, time constants of 10 to 25,
  with and without `delays`), 155 strayed over 20 degrees outside 100 to 110. With a plausible step only 10% wider
  than the two true moves, 60 still did. It's commonest where the lags are shorter than `time_constant`. None of the
  660 such runs with one lag did, and no run with an unchanged process.

### Bug 3: losing every other reading spoils a perfect guess
- **Input:** the guess is `Model.lags(2.0, [30.0, 10.0, 5.0], 2)`, with a `time_constant` of 10. The process never
  changes. The reading of every odd sample is NaN, as from a sensor that runs at half the rate.
- **Right answer:** the reading settles at each setpoint. README.md says that it copes with lost readings, and NOTES.md
  that a gap this short is bridged. Paused, with the same losses, it settles to within 0.001.
- **What it did:** at sample 8000 the commands are still swinging from 0 to 100, and `rejection()` is none. From 4000
  on, the reading is up to 5.8 off in the last 100 samples before a move. Some processes with two lags overshoot too.

### Bug 4 (minor): "the wrong way in the long run" is misjudged for an unstable model
- **Input:** two guesses, each with a `time_constant` of 10 and a plausible step of 0.1 to 2 after 1 for the first,
  and 0.5 to 2 after 1 for the second.
  1. `Model { reading_weights: [1.5], command_weights: [0.2, -1.2, 1.02] }`, whose step response is 0.2 after one
     sample and -1.2e17 after 100.
  2. `Model { reading_weights: [1.2], command_weights: [1.0, -1.05] }`, whose step response only ever rises, from 1
     to 5e7 after 100.
- **Right answer:** by NOTES.md, the first is implausible, since it "pushes the wrong way in the long run", and the
  second isn't.
- **What it did:** the first is accepted. The second is rejected with "the reading would end up going the wrong way".

### For the owner to decide
Each of these follows from a rule or a gap in README.md or NOTES.md, and could hurt a user. Unless it says otherwise,
the guess is `Model.lags(2.0, [30.0], 2)`, with a `time_constant` of 10.
- **A narrower plausible step can be refused,** which the ticket didn't ask for (the open question in NOTES.md). In the
  ticket's oven at 390, 3 to 5 after 30 is the honest step for the new product, and it's refused. Widening first worked.
- **A reading that really is outside `readings` holds the command for good,** as in the last row of bug 2. That could
  as well be full power. The steps fail, but only the caller can get the process back.
- **A setpoint that jitters turns off the guard against changes of load.** With one that alternated by 1e-9, a load of
  20% of the command was learned, and a model with an unstable pole of 1.006 was accepted. A setpoint from a knob or an
  outer loop would do that.
- **One false reading that's inside `readings` is learned, if it comes in a move.** After a single 0, 15 samples into
  a move, the next move down from 110 to 100 went to 91.
- **A sensor that sticks in a move** for 30 samples led to a reading of 150, for a setpoint of 110.
- **A wrong delay can keep the loop swinging.** With a real delay of 25, a guess of 10 and `delays` of 2 to 20, the
  reading swung from 61 to 170, while 395 of 400 redesigns were accepted. With no `delays`, a real delay of 4 and a gain
  of 7.9, it swung from 69 to 163, and every redesign was rejected. A fixed controller did about as badly in both.
