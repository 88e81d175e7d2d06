test "the scans agree with plain loops" (some_values: List<Int>, a: Int, b: Int) {
  values = some_values + [a, b] + some_values + some_values
  expect extremes(values) == (try values.min(), try values.max())
  (low, high) = (min(a, b), max(a, b))
  expect count_between(values, low, high) == values.count(value => low <= value <= high)
  expect has(values, a) and has(some_values, a) == some_values.has(a)
}

test "a search goes past the first block" {
  expect has(List.filled_by(1000, at => at), each(0, 255, 256, 999))
  expect not has(List.filled_by(1000, at => at), 1000)
}
