// The samples that have been missed since the last reading, kept until the next one closes the gap.
import ../numeric/polynomial { time_constants_in }
import ../numeric/signals { leading_to }
import ./actuator { Actuator }
import ./gaps { Gap }
import ./law { Law, Sample }

// With the longest delay, a process under a held command has about settled after this long.
const settled_after_time_constants = 3.0

// The actuator up to a missed sample, and the change in the reading that was forecast for it.
pub data Missed { actuator: Actuator, expected_change: F64 }

pub type OpenGap {
  // These cover the whole gap.
  length: F64,
  expected_so_far: F64,
  // Oldest first. Once the gap is long, each new sample pushes the oldest out.
  pub readonly latest: Deque<Missed>,
}

pub fn OpenGap.new() -> OpenGap {
  OpenGap { length: 0.0, expected_so_far: 0.0, latest: Deque() }
}

pub fn OpenGap.is_empty(self) -> Bool { @latest.is_empty() }

// Whether the sample before the gap has come to say little about the present.
pub fn OpenGap.is_long(self, law: Law) -> Bool {
  past_delay = @latest.size - law.reach()
  past_delay > 0 and time_constants_in(F64(past_delay), law.pole) > settled_after_time_constants
}

pub fn OpenGap.add(edit self, missed: Missed, law: Law) {
  if @is_long(law) { @latest.pop_front() }
  @latest.push_back(missed)
  @length += 1.0
  @expected_so_far += missed.expected_change
}

// Sums the gap up, given how far the reading moved across it and the change that was forecast for
// the sample that closes it.
pub fn OpenGap.summary(self, moved: F64, closing_change: F64) -> Gap {
  unexplained = moved - @expected_so_far - closing_change
  Gap { length: @length, drift: unexplained / (@length + 1.0) }
}

// Returns `start`, and then a sample for each of `latest`, on a straight line that leads to `end`.
pub fn OpenGap.straight_samples(self, start: Sample, end: Sample) -> List<Sample> {
  claim result.size == @latest.size + 1

  count = @latest.size + 1
  List.filled_by(count, index => start.toward(end, F64(index) / F64(count)))
}

// The readings of those samples, if they led to `end` by the changes that are foreseen in such a
// gap. `end` comes last.
pub fn OpenGap.foreseen_readings(self, gap: Gap, closing_change: F64, end: F64) -> List<F64> {
  claim result.size == @latest.size + 2

  changes = List.filled_by(
    @latest.size + 1,
    index => gap.foreseen_change(@latest.get(index)?.expected_change else closing_change),
  )

  leading_to(end, changes)
}
