# Limits

These are the known ways in which the regulator does badly, and what it costs. [README.md](README.md) has the limits on
each setting and special case, and defines a window. The numbers come from simulated trials, and a fixed controller is
one that's never redesigned.

## Faults that it doesn't notice
- **A sensor that sticks in a move is believed.** One that stuck for 30 samples took an oven to 156, for a setpoint
  of 110.
- **An actuator that dies may bring no rejection.** That was so in 7 of 40 trials.
- **A model that passes the check on its direction can still end up going the wrong way,** if it's unstable. The check
  only asks that its move after `after` samples and the sum of its command weights have the same sign.

## When the process changes
A change is only learned from moves, so at a steady setpoint it's missed until the loop starts to move. Once a sample
clearly contradicts the fit, the earlier ones are forgotten, and the model stays as it is for one time constant of new
samples, or two if it has several lags. So the response is usually back by the second move. In trials with no noise,
the gain went from 2 to anything from 0.8 to 5, at once or bit by bit. Of 2,333 loops that a fixed controller rode
out, all settled, and none strayed a tenth of a move further than under that controller.

- **Until it has learned, the old controller runs the new process.** That's for the start of the first move, or all
  of a move that the change falls in. So expect what a fixed controller would do, including swings.
- **A higher gain makes each move shift the command less.** If the shifts are barely over `min_variation`, the
  response takes many moves to come back, and if they're under it, it never does.
- **Noise can mislead the fit.** In 4 of 589 such trials with noise, the reading strayed over half a move further
  than under a fixed controller, and in the worst by seven moves.
- **With an infinite `memory`,** the old process is never forgotten, so the response doesn't fully come back.

## Loads
- **A change of load during a move can't be told from a change in the process.** Rarely, such loads leave a controller
  so sluggish that its commands vary too little to learn again.
- **A setpoint that ramps or jitters is always moving,** so loads are learned as changes. With ramps and steps of
  load, the error was half as large again as under a fixed controller.

## Actuators
- **Asking for too much can keep the loop swinging.** Three lags that were asked to respond over 15 times as fast did
  so after a large move. A tight rate limit can lose an unstable process.
- **A pulsed relay's period has to be at most `time_constant`,** or the reading can swing widely. The mean reading can
  be off if a relay keeps the command at a limit for over three time constants at a time.
- **A relay that keeps switching keeps the model learning,** even at a steady setpoint, so a load that cycles needs a
  pause there too.

## Lost readings
- **The sparser the readings are, the less wrong the model can be,** and an unstable process can get away in a gap.
- **Learning stops while more than three in ten of the last window's readings are lost,** and starts again one window
  later. It also waits for one window after a gap of over a quarter of `time_constant`. Those steps say `waiting` or
  `frozen`. So a sensor that runs at half the rate gets a fixed controller. To learn from it, call `step` at the
  sensor's own rate, and give all times in those samples.
- **What's learned across gaps can make a loop swing,** if you've asked three lags to respond several times as fast as
  they would, and there's also noise or a change in the process. If such a loop often loses readings, step at the
  sensor's own rate or pause the learning.

## Delays
- **Without `delays`, an error in the delay can make the loop oscillate,** even where a fixed controller wouldn't, and
  stay that way while redesigns are rejected. An error of 3 samples, with a `time_constant` of 8, was enough in one
  trial.
- **If a lag is counted as delay,** the response is only near the chosen one and can overshoot, and the model's gain
  and lag aren't the process's.

The trials below were of an oven with a lag of 30 and a delay of 10, a `time_constant` of 10, a range of 2 to 20, and
moves of 10 degrees.
- **The first move after the delay changes can overshoot.** That was by 5 degrees when the delay became 20, and by up
  to 7 for a jump of tens of samples in a range of 0 to 100.
- **If the real delay is outside the range, nothing tells you so.** Just outside, the model takes the nearest end, and
  the rest is an error in the delay. At 22, the reading swung by up to 40 degrees for several moves before it did.
  Further out, the model can take any delay in the range, and the loop can keep oscillating, as it did from 23 up. So
  raise an alarm if `model().delay` stays at an end of the range.
- **If noise hides the delay,** the model keeps the one that it has, or takes one near the truth. Noise with a standard
  deviation of 0.2 hid nothing. At 1.0, a change of one sample was missed, and a change of four was found to within
  two. With several lags, a delay that's one sample out can fit about as well as the true one, even with no noise. A
  `memory` much shorter than `time_constant` has too few samples to tell delays apart in noise.

## Time and memory
Both grow with the delay, `time_constant` and the number of weights. They also grow in proportion to the width of
`delays`, since each delay in the range has a fit of its own. These were measured on one core of an x86-64 machine,
with a `time_constant` of 10, for a model of one lag, and in brackets three:

| `delays` | A frozen step | A step that learns | Memory |
|-|-|-|-|
| none | 0.4 µs (0.4) | 0.7 µs (1) | about 3 KB (4) |
| 2 to 20 | 0.5 µs (0.7) | 4 µs (8) | 9 KB (16) |
| 0 to 100 | 1.1 µs (1.1) | 17 µs (39) | 35 KB (70) |
| 9,900 to 10,000 | 29 µs (27) | 39 µs (57) | 670 KB (690) |

- **A redesign adds one design to its step,** whatever the range. That takes about 0.2 ms for a delay of 10, 1.5 ms
  for one of 100, and 0.1 s for one of 10,000.
- **Each design, and each call of `set_plausible_step`, simulates `after` samples.** That takes about 0.01 s for
  1,000,000.
- **A step that plans for a gap** takes about as long as a step for each sample of the gap.
