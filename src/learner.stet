// Tallies the calls of the tests that pass, and forgets those of a test that fails.
import ./array_tally { ArrayTally, call_of }
import ./arrays { Views }
import ./batch { Batch }
import ./machine { Fault, Limits, News }
import ./program { Program, Routine }
import ./rules { Calls }
import ./sieve { MinSupport }
import ./word_tally { WordTally }

pub type Tally { pub readonly words: WordTally, pub readonly arrays: ArrayTally }
  claim @is_exact()

pub spec fn Tally.is_exact(self) -> Bool {
  opaque
  @words.is_exact() and @arrays.is_exact()
}

pub spec fn Tally.calls(self) -> Calls { Calls { words: @words.history, arrays: @arrays.history } }

pub spec fn calls_in(tally: Box<Tally>?) -> Calls {
  if tally is some(found) { found.value.calls() } else { Calls {} }
}

// What's known about one function. Its tally is none until it has been called.
data Record {
  tally: Box<Tally>? = none,
  backup: Box<Tally>? = none,  // the tally before the running test, if `is_changed`
  is_changed: Bool = false,
}

pub type Learner {
  min_support: MinSupport,
  records: List<Record>,
  may_forget: Bool = false,  // whether a test is running, and isn't yet known to pass
  changed: List<Size> = [],  // the functions whose tallies have calls that may have to be forgotten
  kept: ProofOnly<List<Calls>> = proof_only([]),  // each function's calls before that test
}
  claim every function, record in @records {
    if record.is_changed { @changed.has(function) }
  }
  claim if @may_forget { can_restore(@records, @kept) }

spec fn can_restore(records: [Record], kept: [Calls]) -> Bool {
  records.size == kept.size and every function, record in records {
    kept[function] == calls_in(if record.is_changed { record.backup } else { record.tally })
  }
}

// Each function's calls so far.
pub spec fn Learner.calls(self) -> [Calls] { @records.map(record => calls_in(record.tally)) }

pub fn Learner.new(program: Program, min_support: MinSupport) -> Learner {
  claim every calls in result.calls() { calls == Calls {} }

  Learner { min_support, records: List.filled(program.functions.size, Record {}) }
}

pub fn Learner.tally(self, function: Size) -> read Box<Tally>? { @records[function].tally }

// Returns none if the test passes.
pub fn Learner.learn(edit self, program: Program, test: Routine, limits: Limits) -> Fault? {
  require @changed.is_empty()

  claim before machine.run_in_batches(_, _, given, _) { given == limits }

  // A test that fails teaches nothing.
  claim if result is not none { @calls() == (old self).calls() }

  (@kept, @may_forget) = (proof_only(@calls()), true)
  fault = machine.run_in_batches(program, test, limits, news => @hear(program, news))
  if @may_forget != (fault is not none) { panic("the machine says so when a test passes") }
  @end_test()
  fault
}

// Each call that the machine reports is added to its own function's, and to no other's.
fn Learner.hear(edit self, program: Program, news: News) {
  claim @calls() == with_news((old self).calls(), news)

  match news {
    :calls(function, batch) => {
      @open(program, function)
      if edit @records[function].tally is some(tally) { tally.observe_words(batch) }
    }
    :arrays(function, words, views) => {
      @open(program, function)
      if edit @records[function].tally is some(tally) { tally.observe_arrays(words, views) }
    }
    :passed => @may_forget = false
  }
}

spec fn with_news(calls: [Calls], news: News) -> [Calls] {
  match news {
    :calls(function, batch) => with_more(calls, function, Calls { words: batch.history() })
    :arrays(function, words, views) =>
      with_more(calls, function, Calls { arrays: [call_of(words, views)] })
    :passed => calls
  }
}

spec fn with_more(calls: [Calls], function: Size, more: Calls) -> [Calls] {
  if function < calls.size {
    calls.with_item_at(function, calls[function].joined(more))
  } else {
    calls
  }
}

// Gets a function's tally ready for more calls. It needs no backup once the test is known to pass.
fn Learner.open(edit self, program: Program, function: Size) {
  require function < @records.size
  claim @calls() == (old self).calls(), @records[function].tally is not none
  claim @records[function].is_changed or not @may_forget

  edit record = @records[function]
  if @may_forget and not record.is_changed {
    (record.backup, record.is_changed) = (copy record.tally, true)
    @changed.push(function)
  }

  if record.tally is none {
    record.tally = Box.of(Tally(program.functions[function], @min_support))
  }
}

fn Learner.end_test(edit self) {
  claim @calls() == if old @may_forget { old @kept } else { (old self).calls() }

  has_failed = replace(edit @may_forget, false)
  for function in @changed {
    invariant @records.size == old @records.size, not has_failed or can_restore(@records, @kept)

    invariant has_failed or every each, record in @records {
      calls_in(record.tally) == calls_in((old @records)[each].tally)
    }

    edit record = @records[function]
    backup = record.backup.take()
    if has_failed and record.is_changed { record.tally = backup }
    record.is_changed = false
  }

  @changed.clear()
}

// Takes in the tests that another has learned from.
pub fn Learner.merge(edit self, take other: Learner) {
  require not @may_forget, other.records.size == @records.size
  claim @calls().size == other.calls().size
  claim every function, calls in @calls() {
    calls == (old self).calls()[function].joined(other.calls()[function])
  }

  spec more_calls = other.calls()
  var others = take other.records
  for function, edit record in @records {
    invariant every at in 0..function {
      calls_in(@records[at].tally) == calls_in((old @records)[at].tally).joined(more_calls[at])
    }

    more = others[function].tally.take() else continue
    if edit record.tally is some(tally) { tally.merge(more.value) } else { record.tally = more }
  }
}

fn Tally.new(function: Routine, min_support: MinSupport) -> Tally {
  claim result.calls() == Calls {}

  word_count = function.signature.word_count()
  Tally {
    words: WordTally(word_count, min_support),
    arrays: ArrayTally(2 * function.array_parameters.size, word_count, min_support),
  }
}

fn Tally.observe_words(edit self, batch: Batch) {
  claim @calls() == (old self).calls().joined(Calls { words: batch.history() })

  @words.observe(batch)
}

fn Tally.observe_arrays(edit self, words: [Int], views: Views) {
  claim @calls() == (old self).calls().joined(Calls { arrays: [call_of(words, views)] })

  @arrays.observe(words, views)
}

fn Tally.merge(edit self, take other: Tally) {
  claim @calls() == (old self).calls().joined(other.calls())

  @words.merge(other.words)
  @arrays.merge(other.arrays)
}
