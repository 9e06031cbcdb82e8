// Decides when the fit has to start afresh, because the process has changed.

// A change that came before a move shows within about this long of the first sample that's learned
// from.
const onset_in_time_constants = 0.2

pub type Action =
  | carry_on
  | start_afresh
  // In the middle of a move, a change jolts the readings like a load, or may just be one.
  | start_afresh_and_wait

// A change may still be going on in the samples that follow it. They'd leave so large a misfit that
// no later one could contradict them, so the fit starts afresh once more when learning has stopped
// and starts again.
type SecondStart = not_owed | after_a_stop | due

pub type ChangeWatch {
  // The onset, in samples.
  onset: F64,
  // How many samples it has judged since learning last stopped.
  samples_in_move: F64 = 0.0,
  second_start: SecondStart = :not_owed,
}

// `time_constant` is the chosen response's.
pub fn ChangeWatch.new(time_constant: F64) -> ChangeWatch {
  ChangeWatch { onset: onset_in_time_constants * time_constant }
}

pub spec fn ChangeWatch.is_second_start_due(self) -> Bool { @second_start == :due }

// Notes a reading that isn't offered to the fit. A missed sample isn't a stop.
pub fn ChangeWatch.note_stop(edit self) {
  @samples_in_move = 0.0
  if @second_start == :after_a_stop { @second_start = :due }
}

// Says what to do before a sample is added to the fit, given whether the sample contradicts the fit
// and whether the fit has any samples to forget.
pub fn ChangeWatch.judge(edit self, is_contradicted: Bool, has_samples: Bool) -> Action {
  is_mid_move = @samples_in_move > @onset
  @samples_in_move += 1.0

  if is_contradicted {
    @second_start = :after_a_stop
    return if is_mid_move { :start_afresh_and_wait } else { :start_afresh }
  }

  if @second_start != :due { return :carry_on }

  // If the fit is still empty, the samples that follow the change are those of this move.
  @second_start = if has_samples { :not_owed } else { :after_a_stop }
  if has_samples { :start_afresh } else { :carry_on }
}
