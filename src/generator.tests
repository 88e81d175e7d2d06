import random

test "it gives the library's numbers" (seed: u64, ranges: List<(Int, Int)>) {
  var generator = Generator(seed), library = random.new(seed)
  for (a, b) in ranges + [(0, 3 << 61), (1, 6)] {
    (low, high) = (min(a, b), max(a, b))
    if i128(high) - low < Int.max_value() {
      expect generator.between(low, high) == library.between(low, high)
    }

    expect scramble(generator.advance()) == library.next()
  }
}
