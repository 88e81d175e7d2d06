block_size(bytes) -> total: 1,000,000 calls
  on entry
    1000000  bytes >= 1
        245  bytes <= 4000
  on exit
       3956  total >= 24
       3915  total <= 4008
    1000000  total mod 16 == 8
    1000000  total > bytes

clamp(value, low, high) -> clamped: 1,000,000 calls
  on entry
        507  value >= -1000
        491  value <= 1000
       1980  low >= -500
    1000000  low <= 0
          6  high <= 500
    1000000  high > low
  on exit
        509  clamped >= -500
    1000000  clamped >= low
    1000000  clamped <= high
  on exit at line 14: 125,681 calls
     125681  low <= value
     125681  high >= value
     125681  clamped == value
  on exit at line 16: 374,897 calls
     374897  value <= -1
     374897  low > value
     374897  high > value
     374897  clamped == low
  on exit at line 18: 499,422 calls
     499422  low < value
     499422  high < value
     499422  clamped == high

score(a, b, c, d, e, f, g, h, i, j, k, l) -> total: 1,000,000 calls
  on entry
    1000000  a >= 0
       1002  a <= 1000
        480  b >= -1000
        502  b <= 1000
    1000000  c >= 0
     500710  c <= 255
    1000000  d >= 0
       2046  d <= 479
    1000000  e >= 0
       1562  e <= 639
    1000000  f >= 1
         14  f <= 100000
    1000000  g >= 0
     499651  g <= 1
    1000000  g <= f
    1000000  h >= 0
        245  h <= 32760
    1000000  h mod 8 == 0
    1000000  i >= 1
     142776  i <= 64
    1000000  i is a power of two
    1000000  i >= g
    1000000  j >= 0
    1000000  j <= a
     110933  k >= -9
    1000000  k <= -1
    1000000  k < a
    1000000  k < c
    1000000  k < d
    1000000  k < e
    1000000  k < f
    1000000  k < g
    1000000  k < h
    1000000  k < i
    1000000  k < j
    1000000  l >= 0
    1000000  l > k
  on exit
    1000000  total >= 1
    1000000  total == 3*a + b - c + 640*d + e + f + 4*g + h - i + j + k + l
    1000000  total > a
    1000000  total > b
    1000000  total > c
    1000000  total > d
    1000000  total > e
    1000000  total > f
    1000000  total > g
    1000000  total > h
    1000000  total > i
    1000000  total > j
    1000000  total > k
    1000000  total > l

parent_of(child) -> parent: 37,745 calls
  on entry
    37745  child >= 1
       70  child <= 249
  on exit
    37745  parent >= 0
       70  parent <= 124
    37745  parent < child

swap(items[], i, j): 20,690 calls
  on entry
    20690  size(items) == 250
    20690  i >= 0
       45  i <= 124
    20690  j >= 1
       45  j <= 249
    20690  j > i
    20690  items[*] >= 0
       20  items[*] <= 99985
  on exit
    20690  items[*] >= 0
       20  items[*] <= 99985
    20690  items is a permutation of old(items)

push(heap[], count, value) -> new_count: 17,500 calls
  on entry
    17500  size(heap) == 250
    17500  count >= 0
       70  count <= 249
    17500  value >= 1
    17500  heap[*] >= 0
       16  heap[*] <= 99985
  on exit
    17500  new_count >= 1
       70  new_count <= 250
    17500  new_count == count + 1
    17500  new_count > count
    17500  heap[*] >= 0
       17  heap[*] <= 99985
    17500  value is in heap

hash(key, mask) -> slot: 20,000 calls
  on entry
    20000  key >= 1
    20000  mask == 4095
  on exit
    20000  slot >= 0

insert(table[], key) -> slot: 20,000 calls
  on entry
    20000  size(table) == 4096
    20000  key >= 1
    20000  table[*] >= 0
     1948  table[*] <= 999978
  on exit
    20000  slot >= 0
    20000  table[*] >= 0
     1949  table[*] <= 999978
    20000  key is in table

fill_rising(items[]): 1 call

find(items[], key) -> index: 20,000 calls
  on entry
    20000  size(items) == 10000
    20000  key >= 1
    20000  key mod 2 == 1
    20000  items[*] >= 17
    20000  items[*] <= 101005
    20000  items[*] mod 2 == 1
    20000  key is in items
    20000  items is sorted, with no repeats
  on exit
    20000  index >= 0
    20000  index < key
    20000  items == old(items)
  on exit at line 121: 20,000 calls
  on exit at line 123: 0 calls
    20000  never taken

Left out of training:
  finds_a_new_price fails at line 213: assertion failed: -1 == 0
finds_a_new_price fails at line 213: assertion failed: -1 == 0
  find, on entry: size(items) == 10000
    support 20000, broken by 1 call, first at line 212: key = 35, items = [35, 21, 31, 41]
  find, on entry: items is sorted, with no repeats
    support 20000, broken by 1 call, first at line 212: key = 35, items = [35, 21, 31, 41]
  find, on exit: index >= 0
    support 20000, broken by 1 call, first at line 212: key = 35, index = -1, old(items) = [35, 21, 31, 41], items = [35, 21, 31, 41]
  find, on exit at line 123: never taken
    support 20000, broken by 1 call, first at line 212: key = 35, index = -1, old(items) = [35, 21, 31, 41], items = [35, 21, 31, 41]
