test "the scans agree with plain loops" (some_values: List<Int>, a: Int, b: Int) {
  values = some_values + [a, b] + some_values + some_values
  expect extremes(values) == Extremes { low: try values.min(), high: try values.max() }
  (low, high) = (min(a, b), max(a, b))
  expect count_between(values, low, high) == values.count(value => low <= value <= high)
  expect has(values, a) and has(some_values, a) == some_values.has(a)
}

test "a search goes past the first block" {
  expect has(List.filled_by(1000, at => at), each(0, 255, 256, 999))
  expect not has(List.filled_by(1000, at => at), 1000)
}

test "a step is checked exactly" (step: u64, multiples: List<u8>, low: Int, other: u64) {
  if step == 0 { return }
  gaps = multiples.map(count => step *% u64(count)) + List.filled(each(0, 9), other)
  expect are_in_step(gaps.map(gap => low +% Int.wrap(gap)), low, step)
    == gaps.all(gap => gap % step == 0)
}
