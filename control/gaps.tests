// A dot is a missed sample. Returns the pattern with the length of the gap that's planned for in
// place of each reading, or 0 if none is.
fn planned(pattern: Str, pole: F64 = 0.9) -> Text {
  var gaps = Gaps(pole), lengths = ""
  for sample in pattern.chars {
    if sample == '.' {
      gaps.count_miss(0.0)
      lengths.add(".")
    } else {
      gaps.count_reading(0.0, 0.0)
      lengths.add("{gaps.recurring()?.length else 0.0}")
    }
  }

  lengths
}

// The first gap isn't planned for, and the next is only until the readings do better.
expect planned("r...rr...rrrr") == "0...00...3300"
expect planned("r.r.r..rr") == "0.0.1..20"

// Nor is one after over twice as many readings as it lost, or over three time constants of them.
expect planned("r.rr.rrr.r") == "0.00.110.0"
expect planned("r.rrrrrr....rrrrrrr....r", 0.5) == "0.000000....4444440....0"

test "the drift is what the forecast didn't explain, in each sample" {
  var gaps = Gaps(0.9)
  for _ in 0..2 {
    gaps.count_miss(1.0)
    gaps.count_reading(9.0, 2.0)
  }

  expect gaps.recurring() == Gap { length: 1.0, drift: 3.0 }
}

test "a gap whose drift overflows isn't planned for" {
  var gaps = Gaps(0.9)
  for _ in 0..2 {
    gaps.count_miss(F64.max_value())
    gaps.count_reading(0.0, F64.max_value())
  }

  expect gaps.recurring() is none
}
