// A signal's last few values.
pub type History { pub readonly newest_first: List<F64> }

pub fn History.new(size: Int) -> History {
  require size >= 0

  History { newest_first: List.filled(size, 0.0) }
}

pub fn History.size(self) -> Size { @newest_first.size }

pub fn History.push(edit self, value: F64) {
  claim @size() == (old self).size()

  @newest_first.insert(0, value)
  _ = @newest_first.pop()
}

// Makes it as if the signal had always had this value.
pub fn History.rest_at(edit self, value: F64) {
  for edit each in @newest_first { each = value }
}

// A low-pass filter, made of equal lags in a row. With none, it leaves a signal as it is.
pub type Smoother { pole: F64, lags: List<F64> }

pub fn Smoother.new(pole: F64, lag_count: Size) -> Smoother {
  Smoother { pole, lags: List.filled(lag_count, 0.0) }
}

pub fn Smoother.smooth(edit self, value: F64) -> F64 {
  var passed = value
  for edit lag in @lags {
    lag += (1.0 - @pole) * (passed - lag)
    passed = lag
  }

  passed
}

// Makes it as if the signal had always had this value.
pub fn Smoother.rest_at(edit self, value: F64) {
  for edit lag in @lags { lag = value }
}

// Fills in a gap with the values that a signal would take if it made these changes, plus the steady
// drift that gets it from `start` to `end`. There's a value after each change, and the last is
// `end`.
pub fn bridge(start: F64, end: F64, changes: [F64]) -> List<F64> {
  require changes.size >= 1
  claim result.size == changes.size

  leading_to(end, changes[1..], drift: (end - start - changes.sum()) / F64(changes.size))
}

// The values that a signal had before each of these changes, and then `end`, which they lead to.
// `drift` comes on top of every change.
pub fn leading_to(end: F64, changes: [F64], drift: F64 = 0.0) -> List<F64> {
  claim result.size == changes.size + 1

  var values = List.filled(changes.size + 1, end)
  for index, change in reverse changes { values[index] = values[index + 1] - change - drift }
  values
}
