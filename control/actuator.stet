// How the actuator is treating the controller's command.
pub type Mode = following | following_on_average | overridden

// The command that the actuator has been given, and what it's really applying.
pub data Actuator { command: F64, applied: F64, mode: Mode }

pub fn Actuator.new(command: F64, mode: Mode) -> Actuator {
  Actuator { command, applied: command, mode }
}

// It goes on being overridden if it was, as a relay under manual control is.
pub fn Actuator.report_applied(edit self, applied: F64) {
  @applied = applied
  if @mode == :following { @mode = :following_on_average }
}

// What the controller takes to be on its way to the reading. If that were just the command, a relay
// would cycle slowly and widely. If it were just what was applied, each pulse of a pulsed relay
// would look like a change of its duty, and the loop could swing.
pub fn Actuator.on_its_way(self) -> F64 { @command + (@applied - @command) / 2.0 }
