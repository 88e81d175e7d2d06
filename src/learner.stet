// Tallies the calls of the tests that pass, and forgets those of a test that fails. Each way out
// has its own tally, and a function's is made by merging those.
import ./array_tally { ArrayTally, call_of }
import ./arrays { Views }
import ./batch { Batch }
import ./facts { Scope }
import ./machine { Fault, Limits, News }
import ./program { Program, Routine }
import ./rules { Calls }
import ./settings { Settings }
import ./word_tally { WordTally }

pub type Tally { pub readonly words: WordTally, pub readonly arrays: ArrayTally }
  claim @is_exact()

pub spec fn Tally.is_exact(self) -> Bool {
  opaque
  @words.is_exact() and @arrays.is_exact()
}

pub spec fn Tally.calls(self) -> Calls { Calls { words: @words.history, arrays: @arrays.history } }

pub spec fn calls_in(tally: Box<Tally>?) -> Calls {
  if tally is some(found) { found.value.calls() } else { Calls {} }
}

// What's known about one way out. Its tally is none until a call has taken it.
data Record {
  tally: Box<Tally>? = none,
  backup: Box<Tally>? = none,  // the tally before the running test, if `is_changed`
  is_changed: Bool = false,
}

pub type Learner {
  settings: Settings,
  records: List<Record>,
  may_forget: Bool = false,  // whether a test is running, and isn't yet known to pass
  changed: List<Size> = [],  // the ways out whose tallies have calls that may have to be forgotten
  kept: ProofOnly<List<Calls>> = proof_only([]),  // each way out's calls before that test
}
  claim every way, record in @records {
    if record.is_changed { @changed.has(way) }
  }
  claim if @may_forget { can_restore(@records, @kept) }

spec fn can_restore(records: [Record], kept: [Calls]) -> Bool {
  records.size == kept.size and every way, record in records {
    kept[way] == calls_in(if record.is_changed { record.backup } else { record.tally })
  }
}

// Each way out's calls so far.
pub spec fn Learner.calls(self) -> [Calls] { @records.map(record => calls_in(record.tally)) }

// Those of one function's ways out.
pub spec fn Learner.calls_of(self, function: Routine) -> [Calls] {
  range_list(0, function.ways_out.size)
    .map(own => @calls().get(function.first_way + own) else Calls {})
}

pub fn Learner.new(program: Program, settings: Settings) -> Learner {
  claim every calls in result.calls() { calls == Calls {} }

  Learner { settings, records: List.filled(program.ways_out.size, Record {}) }
}

pub fn Learner.tally(self, way: Size) -> read Box<Tally>? { @records[way].tally }

// A tally of all the function's calls, whichever way they left. It's none if there were none.
pub fn Learner.merged_tally(self, function: Routine) -> Box<Tally>? {
  claim calls_in(result) == rules.all_joined(@calls_of(function))

  var whole: Box<Tally>? = none
  for own, record in @records[function.first_way..][..function.ways_out.size] {
    invariant calls_in(whole) == rules.all_joined(@calls_of(function)[..own])

    more = record.tally else continue
    if edit whole is some(tally) { tally.merge(more.value) } else { whole = more }
  }

  whole
}

// Returns none if the test passes.
pub fn Learner.learn(edit self, program: Program, test: Routine, limits: Limits) -> Fault? {
  require @changed.is_empty()

  claim before machine.run_in_batches_with_views(_, _, given, _, _, _) { given == limits }

  // A test that fails teaches nothing.
  claim if result is not none { @calls() == (old self).calls() }

  (@kept, @may_forget) = (proof_only(@calls()), true)
  fault = machine.run_in_batches_with_views(
    program,
    test,
    limits,
    edit self,
    tell: (edit learner, news) => learner.hear(program, news),
    show: (edit learner, way, words, edit views) => learner.see(program, way, words, edit views),
  )
  if @may_forget != (fault is not none) { panic("the machine says so when a test passes") }
  @end_test()
  fault
}

// These two add each call that the machine reports to its own way out's, and to no other's.
fn Learner.hear(edit self, program: Program, news: News) {
  claim @calls() == with_news((old self).calls(), news)

  match news {
    :calls(way, batch) => {
      @open(program, way)
      if edit @records[way].tally is some(tally) { tally.observe_words(batch) }
    }
    :passed => @may_forget = false
  }
}

fn Learner.see(edit self, program: Program, way: Size, words: [Int], edit views: Views) {
  claim @calls()
    == with_more((old self).calls(), way, Calls { arrays: [call_of(words, old views)] })

  @open(program, way)
  if edit @records[way].tally is some(tally) { tally.observe_arrays(words, edit views) }
}

spec fn with_news(calls: [Calls], news: News) -> [Calls] {
  match news {
    :calls(way, batch) => with_more(calls, way, Calls { words: batch.history() })
    :passed => calls
  }
}

spec fn with_more(calls: [Calls], way: Size, more: Calls) -> [Calls] {
  if way < calls.size { calls.with_item_at(way, calls[way].joined(more)) } else { calls }
}

// Gets a way out's tally ready for more calls. It needs no backup once the test is known to pass.
fn Learner.open(edit self, program: Program, way: Size) {
  require way < @records.size
  claim @calls() == (old self).calls(), @records[way].tally is not none
  claim @records[way].is_changed or not @may_forget

  edit record = @records[way]
  if @may_forget and not record.is_changed {
    (record.backup, record.is_changed) = (copy record.tally, true)
    @changed.push(way)
  }

  if record.tally is none {
    function = program.functions[program.ways_out[way].function]
    record.tally = Box.of(Tally(function, @settings))
  }
}

fn Learner.end_test(edit self) {
  claim @calls() == if old @may_forget { old @kept } else { (old self).calls() }

  has_failed = replace(edit @may_forget, false)
  for way in @changed {
    invariant @records.size == old @records.size, not has_failed or can_restore(@records, @kept)

    invariant has_failed or every each, record in @records {
      calls_in(record.tally) == calls_in((old @records)[each].tally)
    }

    edit record = @records[way]
    backup = record.backup.take()
    if has_failed and record.is_changed { record.tally = backup }
    record.is_changed = false
  }

  @changed.clear()
}

// Takes in the tests that another has learned from.
pub fn Learner.merge(edit self, take other: Learner) {
  require not @may_forget, other.records.size == @records.size
  claim @calls().size == other.calls().size
  claim every way, calls in @calls() { calls == (old self).calls()[way].joined(other.calls()[way]) }

  spec more_calls = other.calls()
  var others = take other.records
  for way, edit record in @records {
    invariant every at in 0..way {
      calls_in(@records[at].tally) == calls_in((old @records)[at].tally).joined(more_calls[at])
    }

    more = others[way].tally.take() else continue
    if edit record.tally is some(tally) { tally.merge(more.value) } else { record.tally = more }
  }
}

fn Tally.new(function: Routine, settings: Settings) -> Tally {
  claim result.calls() == Calls {}

  word_count = function.signature.word_count()
  scope = Scope { is_way_out: function.has_several_ways_out(), settings }
  Tally {
    words: WordTally(word_count, settings.min_support),
    arrays: ArrayTally(2 * function.array_parameters.size, word_count, scope),
  }
}

fn Tally.observe_words(edit self, batch: Batch) {
  claim @calls() == (old self).calls().joined(Calls { words: batch.history() })

  @words.observe(batch)
}

fn Tally.observe_arrays(edit self, words: [Int], edit views: Views) {
  claim @calls() == (old self).calls().joined(Calls { arrays: [call_of(words, old views)] })

  @arrays.observe(words, edit views)
}

fn Tally.merge(edit self, take other: Tally) {
  claim @calls() == (old self).calls().joined(other.calls())

  @words.merge(other.words)
  @arrays.merge(other.arrays)
}
