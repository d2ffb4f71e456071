// These tests run the real main on a simulated machine, and are about a run as a whole. Each other
// subject has a file in end_to_end/.
import server/scenarios { CommandResult, check_concurrent, start_command, wait, write_file }
import ./end_to_end/scenes { many_others, many_puts, with_records, with_tenant }
import ./end_to_end/transcripts { expect_transcript, run_script }

// Only this file can name main, so every scene starts here.
pub fn with_empty_folder(scene: fn(), compaction_bytes: Int? = none) {
  match compaction_bytes {
    none => scenarios.run(main, autostart: false, scene)
    some(size) => scenarios.run(() => command(compaction_bytes: size), autostart: false, scene)
  }
}

test "a tenant can't be created twice, even in another store" with scenarios {
  with_tenant(() => {
    expect_transcript("create acme west\n> acme: refused, it's already in east", exit_code: 1)
  })
}

test "a mistake stops the script before it can commit" with scenarios {
  (line, message) = each(
    ("pot t b 2", "this isn't a statement: pot t b 2"),
    ("put u b 2", "u isn't running"),
    ("begin t acme", "t is already running"),
    ("begin u nobody", "there's no tenant nobody"),
  )
  with_tenant(() => {
    expect run_script("begin t acme\nput t a 1\n{line}\ncommit t") == CommandResult {
      exit_code: 2,
      stdout: "t: began in east at version 0\n",
      stderr: "handover: line 3: {message}\n",
    }
  })
}

test "two runs at once act as if one ran after the other" with scenarios {
  with_tenant(() => {
    write_file("first", "begin t acme\nget t a\nput t a 1\ncommit t")
    write_file("second", "begin t acme\nget t a\nput t a 2\ncommit t")
    check_concurrent("data first", "data second", reads: ["data show"], busy: ["busy"])
  })
}

test "a tenant that's in use stays open, however many others are opened" with scenarios {
  move = each("", "move acme west\nwait acme")
  with_records(() => {
    ended = run_script("begin t acme\nput t a 2\n{move}\n{many_others}\nstatus tenant0\ncommit t")
    expect ended.exit_code == 0
    expect ended.stdout.contains("tenant0: in north\nt: committed as version 2\n")
  })
}

test "a tenant that's moving stays open, however many others are opened" with scenarios {
  with_tenant(() => {
    ended = run_script("begin t acme\n{many_puts}\ncommit t\nmove acme west batch=1\n{many_others}")
    expect ended.exit_code == 0
    expect ended.stdout.lines().last_items(3) == [
      "tenant39: created in north",
      "acme: in east, west is catching up, 0 writes behind",
      "acme: in west, east can be cleared",
    ]
  })
}

test "a second run is refused while the folder is in use, even for another tenant" with scenarios {
  with_tenant(() => {
    first = start_command("data")
    wait(1s)
    second = run_script("create beta west")
    expect second.exit_code == 3 and second.stdout == "" and second.stderr.contains("busy")
    first.close_input()
    expect first.wait_for_exit(1s) == 0
  })
}

test "a tenant's name of more than 246 characters is a mistake" with scenarios {
  longest = "x".repeat(246)
  with_empty_folder(() => {
    expect run_script("create {longest} east\ncreate {longest}x east\ncreate b east")
      == CommandResult {
        exit_code: 2,
        stdout: "{longest}: created in east\n",
        stderr: "handover: line 2: a tenant's name may have at most 246 characters, and this has 247\n",
      }
  })
}
