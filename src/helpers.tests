// What the test files share. In any source that's given to these, a semicolon ends a line.
import runtime
import ./assembler
import ./program { Program }
import ./settings { MinSupport, Settings }

pub fn unindexed(min_support: MinSupport) -> Settings {
  Settings { min_support, is_indexed: false }
}

pub fn with_line_feeds(source: Str) -> Text { source.replace(";", "\n") }

pub fn assembled(source: Str) -> Program { assembler.assemble(with_line_feeds(source)) }

// Runs `body` for each `i` below `count`, and at least once.
pub fn counted_loop(count: Int, body: Str, label: Str = "again") -> Text {
  "i = 0;{label}:;{body};i = i + 1;if i < {count} goto {label};"
}

// A test that's one counted loop, and then `rest`.
pub fn looping_test(name: Str, count: Int, body: Str, rest: Str = "") -> Text {
  "test {name};{counted_loop(count, body)}{rest};end;"
}

// The work that a job takes, in the steps that Stet's test runner counts.
pub fn work_of<E>(job: fn() fails E) -> Int {
  before = steps_so_far()
  job()
  steps_so_far() - before
}

fn steps_so_far() -> Int {
  runtime.read(:test_steps) else panic("a test counts its steps")
}
