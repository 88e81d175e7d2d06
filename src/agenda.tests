import random
import ./helpers { assembled, unindexed }

// Each test passes an array of this size to f. The last recurses forever.
fn program_of(sizes: [u8]) -> Program {
  var source = "func f(xs[]);end;func down(xs[]);down(xs);end;"
  for at, size in sizes { source.add("test t{at};xs = array({size});f(xs);end;") }
  source.add("test endless;xs = array(3);down(xs);end")
  assembled(source)
}

// Here jobs overlap and finish in any order, which they never do in a test of `train`.
test "running tests share the memory limit, and each ends as it would alone" (
  sizes: List<u8>,
  cores: u8,
  seed: Int,
) {
  (program, workers) = (program_of(sizes), 1 + Int(cores % 8))
  limits = Limits { memory: each(1, 5, 600, 3000) }
  var agenda = Agenda(program.tests.size, limits.memory, workers, Learner(program, unindexed(1)))
  var running = List<Job>(), rng = random.new(seed)
  loop {
    while agenda.next() is some(job) { running.push(job) }
    if running.is_empty() { break }
    expect running.size <= workers and running.sum(job => job.turn.memory) <= limits.memory

    var job = running.swap_remove(rng.below(running.size))
    job.run(program, program.tests, limits)
    agenda.finish(job)
  }

  (learners, faults) = agenda.results()
  expect faults == program.tests.map(test => machine.run(program, test, limits, _ => {}))
  expect learners.map(learner => learner.tally(0)?.words.calls else 0).sum()
    == faults.count(fault => fault is none)
}

test "every worker gets a test at the start" {
  var agenda = Agenda(9, 100, 4, Learner(program_of([]), unindexed(1)))
  for test in 0..4 { expect agenda.next()?.turn == Turn { test, memory: 25 } }
  expect agenda.next() is none
}

test "learners take turns, even if each job ends before the next starts" {
  program = program_of([1, 1, 1])
  var agenda = Agenda(3, 9000, 3, Learner(program, unindexed(1)))
  while agenda.next() is some(next) {
    var job = copy next
    job.run(program, program.tests, Limits {})
    agenda.finish(job)
  }

  expect agenda.results().0.all(learner => learner.tally(0)?.words.calls == 1)
}
