import ../numeric/polynomial { pole_of }
import ../numeric/signals { History, Smoother }

// A signal's last few changes, smoothed. If readings and commands are both treated this way they
// still obey the same model, but without the steady load and with less noise.
pub type Changes {
  time_constant: F64,
  smoother: Smoother,
  history: History,
  last_value: F64? = none,
  missed: Int = 0,
}

pub fn Changes.new(size: Size, time_constant: F64, lag_count: Size) -> Changes {
  Changes {
    time_constant,
    smoother: Smoother(pole_of(time_constant), lag_count),
    history: History(size),
  }
}

pub fn Changes.newest_first(self) -> [F64] { @history.newest_first }

// Notes a sample that had no value.
pub fn Changes.miss(edit self) { @missed += 1 }

// Joins a value to the last one by a straight line. Returns false if it's the first, or if the gap
// between them is too long for the smoothing to hide.
pub fn Changes.push(edit self, value: F64) -> Bool {
  missed = replace(edit @missed, 0)
  last_value = replace(edit @last_value, value) else return false
  if F64(missed) > @time_constant { return false }

  change = (value - last_value) / (F64(missed) + 1.0)
  for _ in 0..=missed { @history.push(@smoother.smooth(change)) }
  true
}
