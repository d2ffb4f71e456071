// Moves that meet a failing disk, a kill or a power cut, with and without compactions.
import server/scenarios { check_all_or_nothing, main_host, power_loss, write_file }
import ./by_hand { accepting_stores, has_log, is_compacted }
import ./scenes { padding, saved_records, with_records, with_small_logs }
import ./transcripts { expect_transcript, run_script, run_with_failure }

test "a destination that fails stops the move, and not the script" with scenarios {
  before = "begin t acme\nput t a 2\nmove acme west paused\n{each("", "step acme")}"
  order = each("step", "resume", "wait")
  after = "{order} acme\ncommit t\ncancel acme\nclear acme"
  with_records(() => {
    ended = run_with_failure(before, 0, after)
    printed = ended.stdout.lines()
    lines = printed[if order == "resume" { 1 } else { 0 }..]  // It prints the status first.
    expect ended.exit_code == 1 and lines[0].starts_with("acme: store west failed, ")
    expect lines[1..] == [
      "acme: in east, the copy in west is unusable and can be cleared",
      "t: committed as version 2",
      "acme: refused, the copy in west is unusable",
      "acme: in east",
    ]
  })
}

test "the next run can resume a move whose destination failed, with later commits" with scenarios {
  before = "move acme west batch=2 lag=0 paused{"\nstep acme".repeat(each(0..=2))}"
  after = "step acme\nbegin t acme\ndelete t a\nput t c 2\ncommit t"
  with_records(() => {
    expect run_with_failure(before, each(0, 1), after).exit_code == 1
    expect run_script("wait acme\nclear acme").stdout.ends_with("acme: in west\n")
    expect saved_records() == "b = 1 (version 1), c = 2 (version 2)"
  })
}

test "a failure as the stores change roles ends the run, before it can commit" with scenarios {
  before = "begin t acme\nput t a 2\nmove acme west paused\nstep acme"
  after = "{each("step", "resume", "wait")} acme\ncommit t"

  // The last step saves three entries, each with a write, a sync and a note that it was synced.
  (good_changes, owner) = each((3, "east"), (4, "east"), (6, "west"), (7, "west"))
  with_records(() => {
    ended = run_with_failure(before, good_changes, after)
    expect ended.exit_code == 3 and not ended.stdout.lines().any(line => line.starts_with("t: "))
    expect_transcript("begin r acme\n> r: began in {owner} at version 1\n> r: rolled back")
  })
}

// It commits during the copy, during the catch-up, and from each side after the switch.
const busy_move = """
  begin old acme
  put old a 5
  put old d 5
  move acme west batch=2 lag=1 paused
  step acme
  begin t acme
  put t b 2
  put t c 2
  commit t
  step acme
  step acme
  begin t acme
  delete t c
  commit t
  step acme
  begin t acme
  put t b 4
  commit t
  commit old
  clear acme
  """

table busy_move_records(version: Int) -> Str {
  1    => "a = 1 (version 1), b = 1 (version 1), c = 1 (version 1)"
  2    => "a = 1 (version 1), b = 2 (version 2), c = 2 (version 2)"
  3    => "a = 1 (version 1), b = 2 (version 2)"
  4    => "a = 1 (version 1), b = 4 (version 4)"
  else => "a = 5 (version 5), b = 4 (version 4), d = 5 (version 5)"
}

// The script has to make the same commits as `busy_move`.
fn check_with_faults(script: Str) {
  choice = each("wait", "cancel")
  printed = simulate(() => run_script(script)).stdout
  expect accepting_stores("before-recovery").size <= 1

  // One more commit may have been saved just before it could be reported.
  reported = 1 + printed.count("committed as")
  records = saved_records()
  expect records == busy_move_records(reported) or records == busy_move_records(reported + 1)
  expect not printed.contains("aborted")
  owners = accepting_stores("after-recovery")
  expect owners.size == 1
  if printed.contains("acme: in west") { expect owners == ["west"] }

  has_source = has_log("east", "acme")
  _ = run_script("{choice} acme\nclear acme")
  power_loss()
  expect saved_records() == records
  [owner] = accepting_stores("at-the-end") else panic("there isn't exactly one owner")
  expect_transcript("status acme\n> acme: in {owner}")
  if choice == "cancel" {
    expect owner == if has_source { "east" } else { "west" }
  }
}

test "whatever fails in a move, one store accepts transactions, with every commit" with scenarios {
  set_time_limit(120s)
  with_records(() => check_with_faults(busy_move))
}

test "whatever fails, a copy is created or removed whole" with scenarios {
  set_time_limit(120s)
  (setup, statement) = each(
    ("", "create beta west"),
    ("move acme west paused\nstep acme", "cancel acme"),
    ("move acme west", "clear acme"),
  )
  with_records(() => {
    expect run_script(setup).exit_code == 0
    write_file("status", "status acme\nstatus beta")
    check_all_or_nothing("data", statement, reads: ["data status", "data show"])
  })
}

const compacting_move = busy_move
  .replace("put t c 2", "put t c 2\n{padding}")
  .replace("put t b 4", "put t b 4\n{padding}")

// Without this, the next test could stop reaching a compaction, and still pass.
test "a busy move compacts its source during the copy, and then its destination" with scenarios {
  (store, last_line) = each(("east", "commit t"), ("west", "commit old"))
  with_small_logs(() => {
    expect not is_compacted(store)
    expect run_script(compacting_move.cut_text(last_line).0 + last_line).exit_code == 0
    expect is_compacted(store)
  })
}

test "whatever fails in a compaction, one store has every commit" with scenarios {
  set_time_limit(120s)
  with_small_logs(() => check_with_faults(compacting_move))
}

// Commits versions 2 and 3, compacts east's log and is killed.
fn compact_source() {
  script = """
    begin t acme
    delete t a
    put t c 2
    commit t
    begin t acme
    put t d 3
    {padding}
    commit t
    kill
    """
  expect not is_compacted("east")
  expect run_script(script).exit_code == 137
  expect is_compacted("east")
}

test "a move resumes after its source was compacted" with scenarios {
  steps = "step acme\n".repeat(each(0..=4))
  with_small_logs(() => {
    expect run_script("move acme west batch=1 lag=0 paused\n{steps}").exit_code == 0
    compact_source()
    power_loss()

    resumed = run_script("wait acme\nclear acme")
    expect resumed.exit_code == 0 and resumed.stdout.ends_with("acme: in west\n")
    expect saved_records() == "b = 1 (version 1), c = 2 (version 2), d = 3 (version 3)"
  })
}

test "a move isn't resumed if a compaction dropped commits that it lacks" with scenarios {
  transcript = """
    resume acme
    > acme: refused, the copy in west is unusable
    status acme
    > acme: in east, the copy in west is unusable and can be cleared
    clear acme
    > acme: in east
    """
  with_small_logs(() => {
    expect run_script("move acme west paused\nstep acme").exit_code == 0
    main_host().edit_disk(disk => { disk.denied = ["data/west/acme.handover/log.0"] })
    compact_source()
    main_host().edit_disk(disk => { disk.denied = [] })

    expect_transcript(transcript, exit_code: 1)
    expect saved_records() == "b = 1 (version 1), c = 2 (version 2), d = 3 (version 3)"
  })
}
