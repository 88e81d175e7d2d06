// The command line. Only this module reads files or prints.
import cli
import cores
import io
import system
import ./assembler
import ./breaches
import ./machine { Limits }
import ./observation { Layout }
import ./program { Program, Routine }
import ./report
import ./settings { MinSupport, Settings }
import ./source_line { SourceError }
import ./summary
import ./training

// Runs a program's tests on an invented machine, and proposes the facts that held in every call.
data Options {
  min_support: MinSupport = 5,  // withhold a fact that was seen fewer times
  max_steps: Positive = Limits {}.steps,  // fail a test that takes more steps
  max_memory: machine.WordCount = Limits {}.memory,  // fail a test that needs more words
  indexed: Bool,  // also look for a[i] == x, in infer and explain
  command: Command,
}

type Command =
  | infer(file: cli.File)  // print the facts that held in the passing tests
  // show the facts that each failing test breaks, or one test
  | explain(file: cli.File, test: Text?)
  | test(file: cli.File)               // say which tests pass
  | trace(file: cli.File, test: Text)  // print the values at each entry and exit in one test

type Positive = Int where it >= 1

Options is cli.Cli { command as "COMMAND" }

// A mistake in what the user gave us.
data Refusal { message: Text }

const test_failed: u8 = 1
const refused: u8 = 2
const output_lost: u8 = 3

fn main() -> u8 {
  options = cli.read<Options>("likely", prints_help: false) catch e {
    return if e.reason is :help { print_help(e) } else { cli.report(e) }
  }

  all_passed = run(options) catch e {
    return match e {
      Refusal(refusal) => io.report(refused, "likely: {system.unquoted_line(refusal.message)}")
      io.Error(reason) => report_lost_output(reason)
    }
  }

  if all_passed { 0 } else { test_failed }
}

// All output goes through `write_stdout`, since the other ways to print choose their own exit code.
fn print_help(request: cli.Error) -> u8 {
  text = request.help.map(line => "{line}\n").join("")
  io.write_stdout(text) catch e { return report_lost_output(e) }
  0
}

fn report_lost_output(reason: io.Error) -> u8 {
  io.report(output_lost, "likely: output was lost: {reason}")
}

// Returns whether every test that the command reports on passed.
fn run(options: Options) -> Bool {
  claim before training.train(_, _, given, chosen, _) {
    given.memory == options.max_memory
      and chosen.min_support == options.min_support
      and chosen.is_indexed == options.indexed
  }

  limits = Limits { steps: options.max_steps, memory: options.max_memory }
  settings = Settings { min_support: options.min_support, is_indexed: options.indexed }
  match options.command {
    :infer(file) => infer(load(file), limits, settings)
    :explain(file, name) => explain(load(file), name, limits, settings)
    :test(file) => run_tests(load(file), limits)
    :trace(file, name) => trace_test(load(file), name, limits)
  }
}

fn load(file: cli.File) -> Program {
  source = io.read_text(file.path()) catch e { fail Refusal { message: "{e}" } }
  assembler.assemble(source) catch SourceError(e) {
    fail Refusal { message: "line {e.line}: {e.message}" }
  }
}

fn infer(program: Program, limits: Limits, settings: Settings) -> Bool {
  claim before report.training(shown) { summary.keep_the_rules(shown.summaries, settings) }

  learned = training.train(program, program.tests, limits, settings, cores.count())
  io.write_stdout(report.training(learned))
  learned.failures.is_empty()
}

// A test that's named is left out of training even if it passes, or it could break nothing.
fn explain(program: Program, named: Text?, limits: Limits, settings: Settings) -> Bool {
  claim before breaches.checklists_of(summaries) { summary.keep_the_rules(summaries, settings) }

  if named is some(name) { _ = find_test(program, name) }
  others = program.tests.filter(test => test.signature.name != named)
  learned = training.train(program, others, limits, settings, cores.count())
  names: Set<Text> = if named is some(name) {
    Set.of([name])
  } else {
    Set.of(learned.failures.map(test => test.name))
  }

  if names.is_empty() { io.write_stdout("No test fails.\n") }

  checklists = breaches.checklists_of(learned.summaries)
  var all_passed = true
  for test in program.tests {
    name = test.signature.name
    if not names.has(name) { continue }

    found = breaches.explain(program, test, limits, checklists)
    if found.fault is not none { all_passed = false }
    io.write_stdout(report.explanation(name, found, learned.summaries))
  }

  all_passed
}

fn run_tests(program: Program, limits: Limits) -> Bool {
  var all_passed = true
  for test in program.tests {
    fault = machine.run_in_batches(program, test, limits, _ => {})
    if fault is not none { all_passed = false }
    io.write_stdout(report.outcome(test.signature.name, fault))
  }

  all_passed
}

fn find_test(program: Program, name: Str) -> read Routine {
  program.tests.first_where(test => test.signature.name == name)
    else fail Refusal { message: "there's no test '{name}'" }
}

const bytes_per_write = 1 << 16

fn trace_test(program: Program, name: Str, limits: Limits) -> Bool {
  test = find_test(program, name)
  layouts = program.functions.map(function => Layout(function.signature))
  var unwritten = ""
  fault = machine.run(program, test, limits, event => {
    report.event(event, layouts[event.function], piece => {
      unwritten.add(piece)
      if unwritten.size >= bytes_per_write {
        io.write_stdout(unwritten)
        unwritten.clear()
      }
    })
  })

  io.write_stdout(unwritten + report.outcome(name, fault))
  fault is none
}
