// Reads the names, numbers and symbols on one line of a program.
import scan

pub data SourceError { line: Int, message: Text }

const word_bytes = ascii_set_where(c => c is 'a'..='z' | 'A'..='Z' | '0'..='9' | '_')

const reserved: List<Text> = [
  "func", "test", "end", "if", "goto", "assert", "return", "array", "size", "random", "old",
]

pub type SourceLine { pub readonly number: Int, scanner: scan.Scanner }

// Returns the lines that have something other than a comment. A line ends at LF, CR or CR LF.
pub fn lines_of(source: Str) -> List<SourceLine> {
  var lines = List<SourceLine>()
  for index, text in source.lines().flat_map(line => line.split('\r').list()) {
    (code, _) = text.cut('#')
    if not code.is_blank() {
      lines.push(SourceLine { number: index + 1, scanner: scan.new(code) })
    }
  }

  lines
}

pub fn SourceLine.error(self, message: Str) -> SourceError {
  SourceError { line: @number, message }
}

pub fn SourceLine.is_finished(edit self) -> Bool { @scanner.skip_to_token() is none }

pub fn SourceLine.finish(edit self) {
  if not @is_finished() { fail @error("expected the end of the line") }
}

pub fn SourceLine.eat(edit self, symbol: Str) -> Bool { @scanner.eat_token(symbol) }

pub fn SourceLine.eat_keyword(edit self, keyword: Str) -> Bool {
  @scanner.eat_keyword(keyword, word_bytes)
}

pub fn SourceLine.demand(edit self, symbol: Str) {
  if not @eat(symbol) { fail @error("expected '{symbol}'") }
}

pub fn SourceLine.is_at_name(edit self) -> Bool {
  @scanner.skip_to_token() is some(first) and (first.is_letter() or first == '_')
}

pub fn SourceLine.read_name(edit self) -> Text {
  if not @is_at_name() { fail @error("expected a name") }
  name: Text = @scanner.eat_word(word_bytes)
  if reserved.has(name) { fail @error("'{name}' is a reserved word") }
  name
}

// Reads a decimal number, or a hexadecimal one that gives the word's 64 bits.
pub fn SourceLine.read_number(edit self) -> Int {
  sign = if @eat("-") { "-" } else { "" }
  text: Text = "{sign}{@scanner.eat_word(word_bytes)}"
  if text.is_empty() { fail @error("expected a name or a number") }
  number = if text.strip_prefix("0x") is some(digits) { from_hex(digits) } else { text.to_int() }
  number else fail @error("'{text}' isn't a 64-bit number")
}

fn from_hex(digits: Str) -> Int? {
  if not 1 <= digits.size <= 16 { return none }
  var bits: u64 = 0
  for digit in digits.bytes { bits = (bits << 4) | u64(try digit.to_digit(16)) }
  Int.wrap(bits)
}

// Reads items between commas, as far as `closer`.
pub fn SourceLine.read_list<T>(
  edit self,
  closer: Str,
  read_item: fn(edit SourceLine) -> T fails SourceError,
) -> List<T> {
  var items = List<T>()
  while not @eat(closer) {
    if not items.is_empty() and not @eat(",") { fail @error("expected ',' or '{closer}'") }
    items.push(read_item(edit self))
  }

  items
}
