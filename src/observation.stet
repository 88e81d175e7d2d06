// The values that are seen at a function's entry or exit, and their names.
import ./program { Signature }

pub type Point = entry | exit

// At an entry, `words` has each argument, or its size if it's an array, and `arrays` has the
// arrays. An exit repeats those as they were on entry, and then adds the result and the arrays as
// they are now. So a position means the same at both points.
pub data Observation { words: [Int], arrays: [List<Int>] }

// An observation as the claims see it. A list of these is a history, which no code keeps.
pub spec data Call { words: [Int], arrays: [[Int]] = [] }

pub spec fn Observation.call(self) -> Call { Call { words: @words, arrays: @arrays } }

// These two give a value even for a position that the call doesn't have, where code would panic.
pub spec fn Call.word(self, word: Int) -> Int { @words.get(word) else 0 }

pub spec fn Call.array(self, array: Int) -> [Int] {
  if 0 <= array < @arrays.size { @arrays[array] } else { [] }
}

// One word's value in each call.
pub spec fn column(history: [Call], word: Int) -> [Int] { history.map(call => call.word(word)) }

// What each position in one function's observations holds.
pub type Layout { pub readonly signature: Signature, array_names: List<Text> }

pub fn Layout.new(signature: Signature) -> Layout {
  arrays = signature.parameters.filter(parameter => parameter.kind is :array)
  Layout { signature, array_names: arrays.map(parameter => parameter.name) }
}

pub fn Layout.word_count(self, point: Point) -> Size {
  if point is :exit { @signature.word_count() } else { @signature.parameters.size }
}

pub fn Layout.array_count(self, point: Point) -> Size {
  if point is :exit { 2 * @array_names.size } else { @array_names.size }
}

pub fn Layout.is_size(self, word: Size) -> Bool {
  @signature.parameters.get(word) is some(parameter) and parameter.kind is :array
}

pub fn Layout.word_name(self, word: Size) -> Text {
  if @signature.parameters.get(word) is some(parameter) {
    return if @is_size(word) { "size({parameter.name})" } else { parameter.name }
  }

  @signature.result_name else panic("only the result comes after the parameters")
}

pub fn Layout.array_name(self, array: Size, point: Point) -> Text {
  if array >= @array_names.size { return @array_names[array - @array_names.size] }
  if point is :exit { "old({@array_names[array]})" } else { @array_names[array] }
}

// Lists the values, as in "key = 3, items = [1, 3]". The text can take several times the memory of
// the arrays, so it's passed to `add` in short pieces.
pub fn Layout.describe<E>(
  self,
  observation: Observation,
  point: Point,
  max_items: Size?,
  add: fn(Str) fails E,
) {
  var comma: Str = ""
  for word, value in observation.words {
    if @is_size(word) { continue }
    add("{comma}{@word_name(word)} = {value}")
    comma = ", "
  }

  for array, items in observation.arrays {
    add("{comma}{@array_name(array, point)} = ")
    list_items(items, max_items, add)
    comma = ", "
  }
}

const items_per_piece = 256

fn list_items<E>(items: [Int], max_items: Size?, add: fn(Str) fails E) {
  shown = items.first_items(max_items else items.size)
  var piece = "["
  for at, item in shown {
    if at > 0 { piece.add(", ") }
    piece.add_int(item)
    if (at + 1) % items_per_piece == 0 {
      add(piece)
      piece.clear()
    }
  }

  add(piece)
  if shown.size == items.size { add("]") } else { add("] and {items.size - shown.size} more") }
}
