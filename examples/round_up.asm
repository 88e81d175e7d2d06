# Rounds a size up to a whole number of 16-byte blocks.
func round_up(bytes) -> total
  total = bytes + 15
  total = total & -16
  return total
end

test usual_sizes
  bytes = 1
again:
  round_up(bytes)
  bytes = bytes + 1
  if bytes <= 100 goto again
end

test largest_size
  total = round_up(0x7fffffffffffffff)
  assert total > 0
end
