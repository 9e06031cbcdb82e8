pub fn are_near(a: [F64], b: [F64], tolerance: F64) -> Bool {
  if a.size != b.size { return false }
  for i, x in a {
    if not x.is_near(b[i], tolerance) { return false }
  }

  true
}
