# Sorting and searching. The last test fails, and `likely explain` shows why.

func sort(items[])
  count = size(items)
  done = 1
next:
  if done >= count goto finished
  item = items[done]
  hole = done
shift:
  if hole == 0 goto place
  left = hole - 1
  neighbor = items[left]
  if neighbor <= item goto place
  items[hole] = neighbor
  hole = left
  goto shift
place:
  items[hole] = item
  done = done + 1
  goto next
finished:
end

func find(items[], key) -> index
  low = 0
  high = size(items)
halve:
  if low >= high goto missing
  middle = low + high
  middle = middle >> 1
  item = items[middle]
  if item == key goto found
  if item < key goto right
  high = middle
  goto halve
right:
  low = middle + 1
  goto halve
found:
  return middle
missing:
  return -1
end

test finds_what_is_there
  round = 0
again:
  count = random(1, 12)
  items = array(count)
fill:
  count = count - 1
  key = random(-500, 500)
  items[count] = key
  if count > 0 goto fill
  sort(items)
  index = find(items, key)
  item = items[index]
  assert item == key
  round = round + 1
  if round < 200 goto again
end

test finds_a_new_price
  prices = [10, 20, 30, 40]
  prices[0] = 35
  index = find(prices, 35)
  assert index == 0
end
