test "the scans agree with plain loops" (some_values: List<Int>, a: Int, b: Int) {
  values = some_values + [a, b] + some_values + some_values
  expect extremes(values) == (try values.min(), try values.max())
  (low, high) = (min(a, b), max(a, b))
  expect count_between(values, low, high) == values.count(value => low <= value <= high)
}
