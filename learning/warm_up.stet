// Keeps a new fit from replacing the model until it has had enough samples.
import ../control/model { Model }

// A move has to go on for about this long before it tells one lag from another. Until then, noise
// decides the weights of a model that has several.
const several_lags_in_time_constants = 2.0

// After a change, even one lag has to wait, or a longer delay would be taken for a loss of gain.
const least_after_change_in_time_constants = 1.0

pub type WarmUp { samples_left: F64 }

// `time_constant` is the chosen response's, here and below.
pub fn WarmUp.at_start(model: Model, time_constant: F64) -> WarmUp {
  WarmUp { samples_left: time_constants_for(model) * time_constant }
}

pub fn WarmUp.after_change(model: Model, time_constant: F64) -> WarmUp {
  time_constants = max(time_constants_for(model), least_after_change_in_time_constants)
  WarmUp { samples_left: time_constants * time_constant }
}

fn time_constants_for(model: Model) -> F64 {
  if model.order() > 1 { several_lags_in_time_constants } else { 0.0 }
}

pub fn WarmUp.is_running(self) -> Bool { @samples_left > 0.0 }

pub fn WarmUp.count_sample(edit self) { @samples_left -= 1.0 }
