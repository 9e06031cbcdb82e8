// Notices when the gaps in the readings keep coming, so that the next one can be planned for.
import ../numeric/polynomial { samples_in }

// Gaps keep coming if there are at most this many readings between two for each one that's lost.
const most_readings_per_loss = 2.0

// But after this long with no gap, the loop has about settled, so its command is safe to hold.
const longest_run_in_time_constants = 3.0

pub data Gap {
  // How many readings it lost.
  length: F64,
  // How much the reading changed in each of its samples, beyond what was forecast.
  drift: F64,
}

// How much the reading should change in a sample of such a gap, given the forecast for that sample.
pub fn Gap.foreseen_change(self, expected_change: F64) -> F64 { expected_change + @drift }

pub type Gaps {
  longest_run: F64,
  latest: Gap = Gap { length: 0.0, drift: 0.0 },
  // How many readings came in a row before that gap, and how many have come since.
  run_before: F64 = F64.infinity(),
  run: F64 = F64.infinity(),
}

// `pole` is the chosen response's.
pub fn Gaps.new(pole: F64) -> Gaps {
  Gaps { longest_run: samples_in(longest_run_in_time_constants, pole) }
}

// Call this when a reading closes a gap, before that reading is counted.
pub fn Gaps.count_gap(edit self, gap: Gap) {
  @latest = gap
  @run_before = @run
  @run = 0.0
}

pub fn Gaps.count_reading(edit self) { @run += 1.0 }

// The latest gap, if it came soon after another and the readings haven't done better since. One
// whose drift overflowed is left out, or every later step would overflow too.
pub fn Gaps.recurring(self) -> Gap? {
  longest_run = min(@longest_run, most_readings_per_loss * @latest.length)
  if @run <= @run_before <= longest_run and @latest.drift.is_finite() { @latest } else { none }
}
