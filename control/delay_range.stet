// The delays from `shortest` to `longest`, in whole samples, including both.
pub data DelayRange { shortest: Size, longest: Size }

pub fn DelayRange.new(shortest: Size, longest: Size) -> DelayRange {
  DelayRange { shortest, longest }
}

pub fn DelayRange.only(delay: Size) -> DelayRange { DelayRange(delay, delay) }

pub fn DelayRange.has(self, delay: Size) -> Bool { @shortest <= delay <= @longest }
