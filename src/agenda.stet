// Hands out the tests to the cores, so that together they never take more memory than one test may.
// Each test first gets an equal share. One that runs out of that is run again later, alone.
import ./learner { Learner }
import ./machine { Fault, Limits, WordCount }
import ./program { Program, Routine }

pub type Workers = Int where it >= 1

data Turn { test: Size, memory: WordCount }

pub type Job { pub readonly turn: Turn, learner: Learner, pub readonly fault: Fault? = none }

pub fn Job.run(edit self, program: Program, tests: [Routine], limits: Limits) {
  claim before Learner.learn(_, _, _, given) { given.memory == (old self).turn.memory }

  @fault = @learner.learn(program, tests[@turn.test], Limits { ..limits, memory: @turn.memory })
}

pub type Agenda {
  memory: WordCount,
  lent: Int = 0,  // the memory of the jobs that are running
  waiting: Deque<Turn>,
  idle: Deque<Learner>,  // They take turns, so that even a run on one thread has some to merge.
  faults: List<Fault?>,
}
  claim @lent <= @memory

// Each worker gets a copy of `blank`.
pub fn Agenda.new(test_count: Size, memory: WordCount, workers: Workers, blank: Learner) -> Agenda {
  claim result.memory == memory, result.lent == 0

  at_once = min(workers, test_count)
  var waiting = Deque<Turn>()
  for test in 0..test_count {
    waiting.push_back(Turn { test, memory: max(memory / at_once, 1) })
  }

  var idle = Deque<Learner>()
  for _ in 0..at_once { idle.push_back(copy blank) }
  Agenda { memory, waiting, idle, faults: List.filled(test_count, none) }
}

// Returns none if no test is left, or the next has to wait for others to finish.
pub fn Agenda.next(edit self) -> Job? {
  claim @lent == old @lent + (result?.turn.memory else 0), @memory == old @memory

  if (try @waiting.first()).memory > @memory - @lent { return none }
  learner = try @idle.pop_front()
  turn = @waiting.pop_front() else panic("it has just been looked at")
  @lent += turn.memory
  Job { turn, learner }
}

pub fn Agenda.finish(edit self, take job: Job) {
  claim @lent == old @lent - job.turn.memory, @memory == old @memory

  @lent -= job.turn.memory
  if job.turn.memory < @memory and job.fault is some(fault) and fault.is_out_of_memory() {
    @waiting.push_back(Turn { test: job.turn.test, memory: @memory })
  } else {
    @faults[job.turn.test] = job.fault
  }

  @idle.push_back(job.learner)
}

// The learners, and how each test ended.
pub fn Agenda.results(take self) -> (Deque<Learner>, List<Fault?>) {
  require @waiting.is_empty() and @lent == 0

  (take @idle, take @faults)
}
