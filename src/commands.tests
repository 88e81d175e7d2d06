// Helpers that run the real main on a program's source, in which a semicolon ends a line.
import server/scenarios { CommandResult, run_command, write_file }
import ./helpers { with_line_feeds }
import ./main

// Saves it as f.asm. Call this and `run_on` inside `main.with_tool`.
pub fn write_source(source: Str) { write_file("f.asm", with_line_feeds(source)) }

pub fn run_on(command: Str, source: Str) -> CommandResult {
  write_source(source)
  run_command(command)
}

// Runs one command, on a simulated machine of its own.
pub fn check_command(command: Str, source: Str, expected: CommandResult) {
  main.with_tool(() => { expect run_on(command, source) == expected })
}
