// Tallies the calls of the tests that pass, and forgets those of a test that fails.
import ./array_tally { ArrayTally }
import ./machine { Fault, Limits }
import ./program { Program, Routine }
import ./sieve { MinSupport }
import ./word_tally { WordTally }

pub data Tally { words: WordTally, arrays: ArrayTally }

// What's known about one function. Its tally is none until it has been called.
data Record {
  tally: Box<Tally>? = none,
  backup: Box<Tally>? = none,  // the tally before the running test, if `is_changed`
  is_changed: Bool = false,
}

pub type Learner {
  min_support: MinSupport,
  records: List<Record>,
  changed: List<Size> = [],  // the functions whose tallies have calls that may have to be forgotten
}

pub fn Learner.new(program: Program, min_support: MinSupport) -> Learner {
  Learner { min_support, records: List.filled(program.functions.size, Record {}) }
}

pub fn Learner.tally(self, function: Size) -> read Box<Tally>? { @records[function].tally }

// Returns none if the test passes.
pub fn Learner.learn(edit self, program: Program, test: Routine, limits: Limits) -> Fault? {
  var has_passed = false
  fault = machine.run_in_batches(program, test, limits, news => match news {
    :calls(function, batch) => @open(program, function, has_passed).words.observe(batch)
    :arrays(function, words, arrays) =>
      @open(program, function, has_passed).arrays.observe(words, arrays)
    :passed => has_passed = true
  })

  for function in replace(edit @changed, []) {
    edit record = @records[function]
    backup = record.backup.take()
    if not has_passed { record.tally = backup }
    record.is_changed = false
  }

  fault
}

// Takes in the tests that another has learned from.
pub fn Learner.merge(edit self, take other: Learner) {
  for function, edit record in @records {
    more = other.records[function].tally.take() else continue
    if edit record.tally is some(tally) { tally.merge(more.value) } else { record.tally = more }
  }
}

fn Tally.merge(edit self, take other: Tally) {
  @words.merge(other.words)
  @arrays.merge(other.arrays)
}

// A function's tally, ready for more calls. It needs no backup once the test is known to pass.
fn Learner.open(edit self, program: Program, function: Size, has_passed: Bool) -> edit Tally {
  from self

  edit record = @records[function]
  if not record.is_changed and not has_passed {
    (record.backup, record.is_changed) = (copy record.tally, true)
    @changed.push(function)
  }

  if record.tally is none {
    record.tally = Box.of(new_tally(program.functions[function], @min_support))
  }

  some(tally) = edit record.tally else panic("it has just been made")
  tally
}

fn new_tally(function: Routine, min_support: MinSupport) -> Tally {
  word_count = function.signature.word_count()
  Tally {
    words: WordTally(word_count, min_support),
    arrays: ArrayTally(2 * function.array_parameters.size, word_count, min_support),
  }
}
