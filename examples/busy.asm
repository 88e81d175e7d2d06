# The load that the command is tuned on: three million calls on words, about 80,000 on arrays, and
# one short test that fails.

func block_size(bytes) -> total
  total = bytes + 15
  total = total & -16
  total = total + 8
  return total
end

func clamp(value, low, high) -> clamped
  if value < low goto raise
  if value > high goto lower
  return value
raise:
  return low
lower:
  return high
end

func score(a, b, c, d, e, f, g, h, i, j, k, l) -> total
  total = a * 3
  total = total + b
  total = total - c
  part = d * 640
  total = total + part
  total = total + e
  total = total + f
  part = g << 2
  total = total + part
  total = total + h
  total = total - i
  total = total + j
  total = total + k
  total = total + l
  return total
end

func parent_of(child) -> parent
  parent = child - 1
  parent = parent >> 1
  return parent
end

func swap(items[], i, j)
  first = items[i]
  second = items[j]
  items[i] = second
  items[j] = first
end

func push(heap[], count, value) -> new_count
  heap[count] = value
  at = count
rise:
  if at == 0 goto done
  parent = parent_of(at)
  above = heap[parent]
  if above <= value goto done
  swap(heap, parent, at)
  at = parent
  goto rise
done:
  new_count = count + 1
  return new_count
end

func hash(key, mask) -> slot
  slot = key * 0x9e3779b97f4a7c15
  slot = slot >> 40
  slot = slot & mask
  return slot
end

func insert(table[], key) -> slot
  mask = size(table)
  mask = mask - 1
  slot = hash(key, mask)
probe:
  found = table[slot]
  if found == key goto done
  if found == 0 goto place
  slot = slot + 1
  slot = slot & mask
  goto probe
place:
  table[slot] = key
done:
  return slot
end

func fill_rising(items[])
  count = size(items)
  at = 0
  item = 1
next:
  gap = random(1, 9)
  gap = gap * 2
  item = item + gap
  items[at] = item
  at = at + 1
  if at < count goto next
end

func find(items[], key) -> index
  low = 0
  high = size(items)
halve:
  if low >= high goto missing
  middle = low + high
  middle = middle >> 1
  item = items[middle]
  if item == key goto found
  if item < key goto right
  high = middle
  goto halve
right:
  low = middle + 1
  goto halve
found:
  return middle
missing:
  return -1
end

test sizes_blocks
  round = 0
again:
  bytes = random(1, 4000)
  total = block_size(bytes)
  assert total > bytes
  round = round + 1
  if round < 1000000 goto again
end

test clamps
  round = 0
again:
  value = random(-1000, 1000)
  low = random(-500, 0)
  width = random(1, 500)
  high = low + width
  clamped = clamp(value, low, high)
  assert clamped <= high
  round = round + 1
  if round < 1000000 goto again
end

test scores
  round = 0
again:
  a = random(0, 1000)
  b = random(-1000, 1000)
  c = random(0, 255)
  d = random(0, 479)
  e = random(0, 639)
  f = random(1, 100000)
  g = random(0, 1)
  h = random(0, 4095)
  h = h * 8
  i = random(0, 6)
  i = 1 << i
  j = random(0, a)
  k = random(-9, -1)
  score(a, b, c, d, e, f, g, h, i, j, k, round)
  round = round + 1
  if round < 1000000 goto again
end

test fills_heaps
  round = 0
again:
  heap = array(250)
  count = 0
more:
  value = random(1, 100000)
  count = push(heap, count, value)
  if count < 250 goto more
  round = round + 1
  if round < 70 goto again
end

test fills_tables
  round = 0
again:
  table = array(4096)
  count = 0
more:
  key = random(1, 1000000)
  insert(table, key)
  count = count + 1
  if count < 2500 goto more
  round = round + 1
  if round < 8 goto again
end

test finds_what_is_there
  items = array(10000)
  fill_rising(items)
  round = 0
again:
  at = random(0, 9999)
  key = items[at]
  index = find(items, key)
  assert index == at
  round = round + 1
  if round < 20000 goto again
end

test finds_a_new_price
  prices = [35, 21, 31, 41]
  index = find(prices, 35)
  assert index == 0
end
