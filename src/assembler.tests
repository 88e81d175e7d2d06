import ./helpers { assembled }

const sample = """
  test first
    items = [4, -4]
    last = pick(items, 1)  # defined further down
    assert last == -4
  end

  func pick(items[], at) -> item
    if at >= 0 goto found
    at = at - -1
  found:
    item = items[at]
    return item
  end
  """

fn error_in(source: Str) -> Text {
  _ = assemble(source) catch e { return "{e.line}: {e.message}" }
  "none"
}

// The body's first line is line 4.
fn error_in_body(body: Str) -> Text { error_in("func g(a)\nend\nfunc f(n, xs[])\n{body}\nend") }

test "a function becomes instructions on its frame" {
  pick = assemble(sample).functions[0]
  expect pick.frame == [0, 0, 0, -1, 0]
  expect pick.labels == [2] and pick.lines == [8, 9, 11, 12, 13]
  expect pick.code == [
    :jump_if(Condition { left: 1, comparison: :at_least, right: 2 }, 0),
    :compute(1, 1, :subtract, 3),
    :load(4, 0, 1),
    :leave(4),
    :leave(none),
  ]
}

test "each return is a way out, and so is an end that a call can return by" {
  (function, lines): (Str, List<Int>) = each(
    ("f()", [2]),
    ("f() -> r", []),
    ("f(n) -> r;return 1;return 2;n = 3", [2, 3]),
    ("f();return;;# nothing reaches the end", [2]),
    ("f();again:;goto again", []),
    ("f(n);again:;if n > 0 goto again", [4]),
    ("f(n);return;n = 1", [2, 4]),
    ("f();return;unused:", [2, 4]),
    ("f();goto done;done:", [4]),
  )
  expect assembled("func {function};end").ways_out.map(way => way.line) == lines
}

test "ways out are numbered through all the functions, and a test's don't count" {
  source = "func f();end;test t;return;end;func g() -> r;end;func h();return;return;end"
  whole = assembled(source)
  expect whole.ways_out.map(way => (way.function, way.line)) == [(0, 2), (2, 9), (2, 10)]
  expect [0, 1].map(position => whole.functions[2].way_at(position)) == [1, 2]
}

test "a mistake in the outline names its line" {
  expect error_in("") == "none"
  expect error_in("x = 1") == "1: expected 'func' or 'test'"
  expect error_in("\ntest t\nx = 1") == "2: 't' has no 'end'"
  expect error_in("func f()\ntest t\nend") == "1: 'f' has no 'end'"
  expect error_in("test t\nend\ntest t\nend") == "3: 't' is defined twice"
  expect error_in("func f()\nend\nfunc f()\nend") == "3: 'f' is defined twice"
  expect error_in("func f()\nend\ntest f\nend") == "none"
  expect error_in(each("func f(a, a[])\nend", "func f(a) -> a\nend"))
    == "1: two values of 'f' have one name"
  expect error_in("func f() -> r\nreturn\nend") == "2: expected a name or a number"
}

test "a mistake in an instruction names its line" {
  expect error_in_body("x = x + 1") == "4: 'x' isn't set above this line"
  expect error_in_body("x = n + 1 + 2") == "4: expected the end of the line"
  expect error_in_body(each("x = xs", "xs = 1", "g(xs)")) == "4: 'xs' is an array"
  expect error_in_body(each("n[0] = 1", "n = [1]", "f(1, n)")) == "4: 'n' isn't an array"
  expect error_in_body("xs = [1]") == "4: 'xs' is the caller's array, so it can't be replaced"
  expect error_in_body(each("g()", "g(1, 2)")) == "4: 'g' takes 1 argument"
  expect error_in_body("h()") == "4: there's no function 'h'"
  expect error_in_body("x = g(1)") == "4: 'g' has no result"
  expect error_in_body("return 1") == "4: 'f' has no result"
  expect error_in_body("goto out") == "4: there's no label 'out'"
  expect error_in_body("out:\nout:") == "5: the label 'out' is defined twice"
  expect error_in_body("if n goto out") == "4: expected a comparison"
}

test "damaged source is assembled or refused, and never panics" (position: u16, byte: Ascii?) {
  var source = copy sample.bytes
  index = Int(position) % source.size
  if byte is some(new_byte) { source[index] = new_byte } else { source.truncate(index) }
  _ = error_in(source.utf8_lossy())
}
