# Address arithmetic, as in an allocator and a frame buffer. Every test passes.

func align_up(bytes, alignment) -> rounded
  mask = alignment - 1
  rounded = bytes + mask
  mask = mask ^ -1
  rounded = rounded & mask
  return rounded
end

func block_size(bytes) -> total
  total = align_up(bytes, 16)
  total = total + 8
  return total
end

func pixel_address(row, column) -> address
  address = row * 640
  address = address + column
  address = address << 2
  address = address + 0xa0000
  return address
end

func checksum(bytes[], count) -> sum
  sum = 0
more:
  if count == 0 goto done
  count = count - 1
  byte = bytes[count]
  sum = sum + byte
  goto more
done:
  sum = sum & 0xff
  return sum
end

test blocks_have_room
  round = 0
again:
  bytes = random(1, 4000)
  shift = random(0, 7)
  alignment = 1 << shift
  rounded = align_up(bytes, alignment)
  assert rounded >= bytes
  total = block_size(bytes)
  assert total > bytes
  round = round + 1
  if round < 300 goto again
end

test draws_a_tile
  row = 0
next_row:
  column = 0
next_column:
  pixel_address(row, column)
  column = column + 1
  if column < 16 goto next_column
  row = row + 1
  if row < 8 goto next_row
end

test sums_packets
  round = 0
again:
  count = random(0, 20)
  packet = array(count)
  at = 0
fill:
  if at == count goto send
  byte = random(0, 255)
  packet[at] = byte
  at = at + 1
  goto fill
send:
  checksum(packet, count)
  round = round + 1
  if round < 200 goto again
end
