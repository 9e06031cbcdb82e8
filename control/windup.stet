// Decides how long the controller goes on asking for what the actuator wasn't given.
import ../numeric/polynomial { samples_in }
import ./actuator { Mode }

// A command isn't just rippling past a limit if it stays there for longer than this, or if the
// setpoint changed less than this long ago.
const longest_ripple_in_time_constants = 3.0

// How many samples in a row the controller has asked for a command past a limit, and the setpoint
// has stayed the same.
pub type Windup { past_limit_for: F64, setpoint_held_for: F64 }

pub fn Windup.new() -> Windup { Windup { past_limit_for: 0.0, setpoint_held_for: 0.0 } }

pub fn Windup.count_sample(edit self, is_past_limit: Bool) {
  @past_limit_for = if is_past_limit { @past_limit_for + 1.0 } else { 0.0 }
  @setpoint_held_for += 1.0
}

pub fn Windup.note_new_setpoint(edit self) { @setpoint_held_for = 0.0 }

// The share of a shortfall that's asked for again. It fades by the chosen response's pole, so that
// it can't wind up. But a relay's ripple comes back in every cycle, so to let that fade would leave
// a lasting error.
pub fn Windup.kept_share(self, mode: Mode, pole: F64) -> F64 {
  if mode == :following_on_average and not @is_winding_up(pole) { 1.0 } else { pole }
}

fn Windup.is_winding_up(self, pole: F64) -> Bool {
  longest_ripple = samples_in(longest_ripple_in_time_constants, pole)
  @past_limit_for > if @setpoint_held_for > longest_ripple { longest_ripple } else { 0.0 }
}
