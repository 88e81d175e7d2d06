// The machine's random numbers. They're those of the library's `random`, which is xoshiro256**
// seeded by SplitMix64. This copy lets a loop in lanes take the two halves of a draw apart: only
// `advance` has to be done in order, and vectors can do the rest.

pub type Generator { a: u64, b: u64, c: u64, d: u64 }

pub fn Generator.new(seed: u64) -> Generator {
  Generator {
    a: seed_word(seed, 1),
    b: seed_word(seed, 2),
    c: seed_word(seed, 3),
    d: seed_word(seed, 4),
  }
}

fn seed_word(seed: u64, ordinal: u64) -> u64 {
  var word = seed +% ordinal *% 0x9e37_79b9_7f4a_7c15
  word = (word ^ (word >> 30)) *% 0xbf58_476d_1ce4_e5b9
  word = (word ^ (word >> 27)) *% 0x94d0_49bb_1331_11eb
  word ^ (word >> 31)
}

// Returns a word that `scramble` turns into the next 64 random bits.
pub inline fn Generator.advance(edit self) -> u64 {
  word = @b
  @c ^= @a
  @d ^= word
  @b ^= @c
  @a ^= @d
  @c ^= word <<% 17
  @d = @d.rotate_left(45)
  word
}

pub inline fn scramble(word: u64) -> u64 {
  turned = (word +% (word <<% 2)).rotate_left(7)
  turned +% (turned <<% 3)
}

// The number below `size` that some random bits stand for. That's the top of their product, unless
// they have to be rejected so that every number is equally likely.
pub inline fn scale(bits: u64, size: u64) -> u64? {
  require size > 0

  bottom = bits *% size
  if bottom >= size or bottom >= (0 -% size) % size { bits.mul_high(size) } else { none }
}

// The size of a range that `scale` is used for. A larger one has about half of all words or more.
pub inline fn scaled_size(low: Int, high: Int) -> u64? {
  span = u64.wrap(high -% low)
  if low <= high and span < u64(Int.max_value()) { span + 1 } else { none }
}

pub inline fn Generator.between(edit self, low: Int, high: Int) -> Int {
  require low <= high

  loop {
    bits = scramble(@advance())
    if scaled_size(low, high) is some(size) {
      if scale(bits, size) is some(offset) { return low + Int(offset) }
    } else if low <= Int.wrap(bits) <= high {
      return Int.wrap(bits)
    }
  }
}
