// The numbers from `low` to `high`, including both.
pub data Range { low: F64, high: F64 }

pub fn Range.new(low: F64, high: F64) -> Range { Range { low, high } }

// No range has NaN.
pub fn Range.has(self, value: F64) -> Bool { @low <= value <= @high }

pub fn Range.nearest(self, value: F64) -> F64 { value.clamp(@low, @high) }
