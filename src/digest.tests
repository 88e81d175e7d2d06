pub fn plain_digest(items: [Int]) -> Digest {
  (some(low), some(high)) = (items.min(), items.max()) else return Digest {}
  var step: u64 = 0, neighbors = Outcomes {}
  for item in items { step = step.gcd(u64(i128(item) - low)) }
  for at in 1..items.size {
    (left, right) = (items[at - 1], items[at])
    neighbors.add(Outcomes { less: left < right, equal: left == right, greater: left > right })
  }

  Digest {
    size: items.size,
    low,
    high,
    step,
    has_zero: items.has(0),
    has_unit: items.has(1) or items.has(-1),
    is_all_powers: items.all(item => item.is_power_of_two()),
    neighbors,
    do_ends_differ: items.first() != items.last(),
  }
}

const palette: List<Int> = [0, 8, 16, 64, 1, -1, 24, 3, Int.min_value(), Int.max_value()]

test "a digest is exact after any writes" (start: List<u8>, writes: List<(u8, u8, Bool)>) {
  colors = each(2, 4, palette.size)
  var items = start.map(color => palette[color % colors]), census = Census.of(items)
  expect census.digest(items) == plain_digest(items)
  if items.is_empty() { return }

  for (place, color, is_looked_at) in writes {
    (at, value) = (Int(place) % items.size, palette[color % colors])
    census.replace(items, at, value)
    items[at] = value
    if is_looked_at { expect census.digest(items) == plain_digest(items) }
  }
}

test "the step grows when the item that made it small is replaced" {
  var items: List<Int> = [8, 3, 24, 16], census = Census.of(items)
  expect census.digest(items).step == 1
  census.replace(items, 1, 32)
  items[1] = 32
  expect census.digest(items).step == 8
}

test "the step grows back after a write has made it small" {
  var items: List<Int> = [0, 16, 0, 0], census = Census.of(items)
  expect census.digest(items).step == 16
  for (value, step) in [(8, 8), (0, 16)] {
    census.replace(items, 3, value)
    items[3] = value
    expect census.digest(items).step == step
  }
}

test "a long array's digest is exact as its few odd items come and go" (
  extra: u8,
  writes: List<(u8, u8, Bool)>,
) {
  var items = List.filled(100 + 3 * Int(extra), 16), census = Census.of(items)
  for (place, color, is_looked_at) in writes {
    (at, value) = (Int(place % 9) * (items.size - 1) / 8, palette[color % palette.size])
    census.replace(items, at, value)
    items[at] = value
    if is_looked_at { expect census.digest(items) == plain_digest(items) }
  }
}
