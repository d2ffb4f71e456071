// Helpers for tests that run the real main on a simulated machine.
import server/scenarios { CommandResult, run_command }

pub fn run_script(script: Str) -> CommandResult { run_command("data", input: script) }

// A transcript is a script, mixed with the lines that it should print, which begin with "> ".
pub fn expect_transcript(transcript: Str, exit_code: Int = 0) {
  script = transcript.lines().filter(line => not line.starts_with("> ")).join("\n")
  printed = transcript.lines().filter_map(line => "{try line.strip_prefix("> ")}\n").join("")
  expect run_script(script) == CommandResult { exit_code, stdout: printed }
}
