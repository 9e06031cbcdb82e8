// A simulated tank, which stands in for a real sensor and pump. It's a cone with a drain at its
// tip, so the lower the water is, the faster its level moves.

pub const pipe_delay = 3

// The pump's speed, in percent, that keeps the tank full.
pub const full_speed = 60.0

pub type Tank {
  // In centimeters.
  pub readonly level: F64,
  // The water that's on its way from the pump, oldest first.
  pipe: List<F64>,
}

pub fn Tank.full() -> Tank {
  Tank { level: 100.0, pipe: List.filled(pipe_delay, full_speed) }
}

// Runs the pump at this speed for one sample.
pub fn Tank.pump(edit self, speed: F64) {
  @pipe.push(speed)
  inflow = @pipe.remove(0)
  outflow = full_speed * (@level / 100.0).sqrt()
  surface = 1.0 + @level * @level / 100.0
  @level = max(0.0, @level + (inflow - outflow) / surface)
}
