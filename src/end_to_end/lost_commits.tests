// Owners whose files were restored from a backup or lost, so that the other copy has to be kept.
import server/scenarios { CommandResult, read_file_bytes, write_file }
import ./by_hand { log_in, mount, remove_by_hand, spoil_copy, unmount }
import ./scenes { first_records, saved_records, second_commit, with_records }
import ./transcripts { expect_transcript, run_script, run_with_meddling }

fn expect_behind(owner: Str, other: Str) {
  logs = (log_in(owner), log_in(other))
  expect run_script("{each("clear acme", "cancel acme", "begin t acme", "create acme north")}")
    == CommandResult {
      exit_code: 3,
      stderr: "handover: acme has lost commits: its owner, {owner}, is at version 1, "
        + "but the copy in {other} is at version 2\n",
    }

  expect (log_in(owner), log_in(other)) == logs

  // This is how README.md says to accept the loss.
  remove_by_hand("data/{other}/acme.handover")
  expect_transcript("status acme\n> acme: in {owner}")
  expect saved_records() == first_records
}

test "a restored source isn't opened while its move's copy is ahead of it" with scenarios {
  move = "move acme west batch=2 paused{"\nstep acme".repeat(each(0..=2))}"
  with_records(() => {
    backup = log_in("east")
    expect run_script("{second_commit}\n{move}\nkill").exit_code == 137
    write_file("data/east/acme.handover/log.0", backup)
    expect_behind("east", "west")
  })
}

test "a restored owner isn't opened while its retired source is ahead of it" with scenarios {
  with_records(() => {
    backup = log_in("east")
    there_and_back = "move acme west\nwait acme\nclear acme\nmove acme east\nwait acme"
    expect run_script("{second_commit}\n{there_and_back}").exit_code == 0
    write_file("data/east/acme.handover/log.0", backup)
    expect_behind("east", "west")
  })
}

test "a copy that's ahead isn't cleared if its store comes back during the run" with scenarios {
  with_records(() => {
    backup = log_in("east")
    expect run_script("{second_commit}\nmove acme west paused\nstep acme").exit_code == 0
    write_file("data/east/acme.handover/log.0", backup)
    ahead = log_in("west")
    unmount("west")

    ended = run_with_meddling("status acme", () => mount("west"), "cancel acme\nclear acme")
    expect ended.exit_code == 3 and log_in("west") == ahead
    expect ended.stderr.ends_with("is at version 1, but the copy in west is at version 2\n")
  })
}

test "a move isn't resumed if its copy has a commit that a restored source lacks" with scenarios {
  log = "data/east/acme.handover/log.0"
  move = "move acme west batch=2 paused{"\nstep acme".repeat(each(1, 2))}"
  transcript = """
    wait acme
    > acme: refused, the copy in west is unusable
    status acme
    > acme: in east, the copy in west is unusable and can be cleared
    clear acme
    > acme: in east
    """
  with_records(() => {
    backup = read_file_bytes(log) else panic("east has a log")
    expect run_script("begin t acme\nput t a undone\ncommit t\n{move}").exit_code == 0
    write_file(log, backup)
    unmount("west")  // Otherwise its copy would show the loss.
    expect run_script("begin t acme\nput t a 2\ncommit t").exit_code == 0
    mount("west")

    expect_transcript(transcript, exit_code: 1)
    expect saved_records() == "a = 2 (version 2), b = 1 (version 1), c = 1 (version 1)"
  })
}

test "clear and cancel keep the copy, and end the run, if the owner's files are lost"
    with scenarios {
  (before, order, owner, other) = each(
    ("move acme west\nwait acme", "clear", "west", "east"),
    ("move acme west paused\nstep acme", "cancel", "east", "west"),
  )
  with_records(() => {
    var kept = List<u8>()
    ended = run_with_meddling(before, () => {
      kept = log_in(other)
      if each(false, true) { spoil_copy(owner, "acme") } else { unmount(owner) }
    }, "{order} acme\nstatus acme")

    expect ended.exit_code == 3 and ended.stdout == ""
    expect ended.stderr.contains(
      "acme keeps its other copy, since the files of its owner, {owner},"
    )
    expect log_in(other) == kept
  })
}

test "an evacuation keeps a source whose destination's files are lost" with scenarios {
  with_records(() => {
    var kept = List<u8>()
    ended = run_with_meddling("begin t acme\nevacuate east west\nwait acme", () => {
      kept = log_in("east")
      remove_by_hand("data/west/acme.handover")
    })

    expect ended.exit_code == 3 and log_in("east") == kept
    expect ended.stderr.contains("acme keeps its other copy, since the files of its owner, west,")
  })
}
