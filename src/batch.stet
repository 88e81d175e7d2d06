// The words from a number of calls that took one way out, with a column for each word, so that
// vector instructions can check a fact against many calls at once.
import ./observation { Call, column }

// A batch is worth checking once it has this many calls.
const enough_calls = 256

pub type Batch {
  pub readonly width: Size,
  pub readonly calls: Size = 0,
  room: Size = 0,  // for calls, in each column
  words: List<Int> = [],
}

pub fn Batch.new(width: Size) -> Batch { Batch { width } }

pub inline fn Batch.is_ready(self) -> Bool { @calls >= enough_calls }

pub inline fn Batch.column(self, word: Size) -> edit [Int] {
  @words[word * @room..word * @room + @calls]
}

// The calls that it holds.
pub spec fn Batch.history(self) -> [Call] {
  opaque

  claim result.size == @calls, every call in result { call.words.size == @width }

  range_list(0, @calls).map(call => Call {
    words: range_list(0, @width).map(word => @words.get(word * @room + call) else 0),
  })
}

// A column, for reading.
pub inline fn Batch.values(self, word: Size) -> [Int] {
  require word < @width
  claim result == column(@history(), word)

  @column(word)
}

pub fn Batch.row(self, call: Size) -> List<Int> {
  List.filled_by(@width, word => @column(word)[call])
}

pub inline fn Batch.push(edit self, words: [Int]) {
  require words.size == @width

  var at = @calls
  @resize(@calls + 1)
  for word in words {
    @words[at] = word
    at += @room
  }
}

// The caller has to fill in the words of any calls that this adds.
pub inline fn Batch.resize(edit self, calls: Size) {
  if calls > @room { @make_room(calls) }
  @calls = calls
}

// Frees the room that a burst of calls has left, which no test is charged for.
pub fn Batch.trim(edit self) {
  if @room > 4 * max(@calls, enough_calls) { @make_room(@calls) }
}

fn Batch.make_room(edit self, calls: Size) {
  // Columns that are a power of two apart would compete for the same lines of the cache.
  room = (calls + calls / 4).round_up(16) + 8
  var words = List.filled(@width * room, 0)
  for word in 0..@width {
    words[word * room..word * room + @calls].copy_from(@column(word))
  }

  (@room, @words) = (room, words)
}

// A batch for each way out that a test's calls have taken, which may be few of the program's.
pub type Batches {
  pub readonly all: List<Called> = [],
  positions: Map<Size, Size> = Map(),
  guesses: [Size; 64] = [0; 64],  // by a way's low bits, since hashing in each call is slow
}

pub data Called { way: Size, batch: Batch }

pub fn Batches.new() -> Batches { Batches {} }

// Adds an empty one if the way out has none yet.
pub inline fn Batches.of(edit self, way: Size, width: Size) -> edit Batch {
  if @all.get(@guesses[way % 64])?.way != way { @look_up(way, width) }
  @all[@guesses[way % 64]].batch
}

fn Batches.look_up(edit self, way: Size, width: Size) {
  position = @positions.get_or_insert(way, @all.size)
  if position == @all.size { @all.push(Called { way, batch: Batch(width) }) }

  @guesses[way % 64] = position
}
