// Helpers for tests that run the real main on a simulated machine.
import server/scenarios { CommandResult, main_host, run_command, start_command, wait }

pub fn run_script(script: Str) -> CommandResult { run_command("data", input: script) }

// A transcript is a script, mixed with the lines that it should print, which begin with "> ".
pub fn expect_transcript(transcript: Str, exit_code: Int = 0) {
  script = transcript.lines().filter(line => not line.starts_with("> ")).join("\n")
  printed = transcript.lines().filter_map(line => "{try line.strip_prefix("> ")}\n").join("")
  expect run_script(script) == CommandResult { exit_code, stdout: printed }
}

// `earlier` is what was printed before the meddling, and `stdout` is the rest.
pub data MeddledRun { exit_code: Int, earlier: Text, stdout: Text, stderr: Text }

// Types `before` into a run, gives that a simulated second, calls `meddle` and then types `after`.
pub fn run_with_meddling(before: Str, meddle: fn(), after: Str = "") -> MeddledRun {
  process = start_command("data")
  process.type_text("{before}\n")
  wait(1s)
  earlier = process.stdout()

  meddle()
  process.type_text("{after}\n")
  process.close_input()
  exit_code = process.wait_for_exit(10s) else panic("the run didn't end")
  stdout = process.stdout().trim_prefix(earlier)
  MeddledRun { exit_code, earlier, stdout, stderr: process.stderr() }
}

// In `after`, the disk makes this many changes and then fails one.
pub fn run_with_failure(before: Str, good_changes: Int, after: Str) -> MeddledRun {
  run_with_meddling(before, () => {
    main_host().edit_disk(disk => { disk.failing_changes = [good_changes] })
  }, after)
}
