fn number_in(text: Str) -> Int {
  var line = lines_of(text)[0]
  line.read_number()
}

fn names_in(text: Str) -> List<Text> {
  var line = lines_of(text)[0]
  line.read_list(")", (edit rest) => rest.read_name())
}

expect lines_of("a\n\n  # only a comment\r\nb # more\n").map(line => line.number) == [1, 4]

test "every word reads back from decimal and from hex" (word: Int) {
  expect number_in("{word}") == word
  expect number_in("0x{u64.wrap(word).hex(1)}") == word
}

test "a number that doesn't fit in a word is refused" {
  expect number_in("-9223372036854775808") == Int.min_value()
  text = each("9223372036854775808", "0x10000000000000000", "0x", "-0x1", "12a", "-")
  expect number_in(text) fails SourceError { line: 1, .. }
}

test "a list needs its commas and its end" {
  expect names_in(")").is_empty()
  expect names_in("a, b_2 )") == ["a", "b_2"]
  expect names_in(each("a b)", "a,)", "a", "size)", "2a)")) fails SourceError { .. }
}
