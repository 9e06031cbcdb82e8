// A dot is a missed sample. Returns the pattern with the length of the gap that's planned for in
// place of each reading, or 0 if none is.
fn planned(pattern: Str, pole: F64 = 0.9) -> Text {
  var gaps = Gaps(pole), missed = 0.0, lengths = ""
  for sample in pattern.chars {
    if sample == '.' {
      missed += 1.0
      lengths.add(".")
    } else {
      if missed > 0.0 {
        gaps.count_gap(Gap { length: replace(edit missed, 0.0), drift: 0.0 })
      }

      gaps.count_reading()
      lengths.add("{gaps.recurring()?.length else 0.0}")
    }
  }

  lengths
}

// The first gap isn't planned for, and the next is only until the readings do better.
expect planned("r...rr...rrrr") == "0...00...3300"
expect planned("r.r.r..rr") == "0.0.1..20"

// Nor is one after over twice as many readings as it lost, or over three time constants of them.
expect planned("r.rr.rrr.r") == "0.00.110.0"
expect planned("r.rrrrrr....rrrrrrr....r", 0.5) == "0.000000....4444440....0"
