// A dot is a stop, an s is a sample that suits the fit, and an x is one that contradicts it.
// Returns the pattern with an A for each fresh start, and a W for each that waits too.
fn actions(pattern: Str) -> Text {
  var watch = ChangeWatch(10.0), has_samples = true, letters = ""
  for sample in pattern.chars {
    if sample == '.' {
      watch.note_stop()
      letters.push('.')
      continue
    }

    action = watch.judge(sample == 'x', has_samples)
    has_samples = action != :start_afresh_and_wait
    letters.push(match action {
      :carry_on => 's'
      :start_afresh => 'A'
      :start_afresh_and_wait => 'W'
    })
  }

  letters
}

// A change at the onset of a move is followed by one more fresh start, at the next move.
expect actions("ss.ssxs..ss.ss") == "ss.ssAs..As.ss"

// After one in the middle of a move, the fit is empty, so that start comes a move later.
expect actions("sssx.ss.ss.ss") == "sssW.ss.As.ss"
