// Canceling a move after its switch. One that an unusable copy stops is in unusable_copies.tests.
import io
import server/scenarios { main_host, power_loss, write_file }
import ./by_hand { accepting_stores, has_log, is_compacted, log_in, mount, spoil_copy, unmount }
import ./scenes {
  padding, saved_records, second_commit, with_records, with_small_logs, with_tenant, with_tenants,
}
import ./transcripts { expect_transcript, run_script, run_with_failure, run_with_meddling }

test "a move is canceled after its switch, until its source is cleared" with scenarios {
  transcript = """
    move acme west
    > acme: in east, copying version 1 to west, 0 records so far
    > acme: in east, west is catching up, 0 writes behind
    wait acme
    > acme: in west, east can be cleared
    cancel acme
    > acme: in east
    list west
    > store west: open, 0 tenants
    cancel acme
    > acme: refused, no move is under way
    move acme north
    > acme: in east, copying version 1 to north, 0 records so far
    > acme: in east, north is catching up, 0 writes behind
    wait acme
    > acme: in north, east can be cleared
    clear acme
    > acme: in north
    cancel acme
    > acme: refused, no move is under way
    """
  with_records(() => expect_transcript(transcript, exit_code: 1))
}

test "after a switch, a commit and a kill, a move can be cleared or canceled" with scenarios {
  script = "move acme west\nwait acme\nbegin t acme\nput t a 2\ncommit t\nkill"
  (order, owner, other) = each(("clear", "west", "east"), ("cancel", "east", "west"))
  transcript = """
    status acme
    > acme: in west, east can be cleared
    {order} acme
    > acme: in {owner}
    kill
    """
  with_records(() => {
    expect run_script(script).exit_code == 137
    expect_transcript(transcript, exit_code: 137)
    power_loss()
    expect not has_log(other, "acme")
    expect_transcript("status acme\n> acme: in {owner}")
    expect saved_records() == "a = 2 (version 2), b = 1 (version 1), c = 1 (version 1)"
  })
}

test "after a cancel, old transactions are ordinary ones" with scenarios {
  transcript = """
    begin ann acme
    > ann: began in east at version 0
    begin bob acme
    > bob: began in east at version 0
    put ann theme dark
    put bob region eu
    begin t acme
    > t: began in east at version 0
    put t plan pro
    commit t
    > t: committed as version 1
    move acme west
    > acme: in east, copying version 1 to west, 0 records so far
    > acme: in east, west is catching up, 0 writes behind
    wait acme
    > acme: in west, 2 old transactions still in east
    cancel acme
    > acme: in east
    get bob plan
    > bob: plan is not set
    begin cat acme
    > cat: began in east at version 1
    put cat theme light
    commit cat
    > cat: committed as version 2
    commit ann
    > ann: aborted, theme was changed in east
    move acme north
    > acme: in east, copying version 2 to north, 0 records so far
    > acme: in east, north is catching up, 0 writes behind
    wait acme
    > acme: in north, 1 old transaction still in east
    commit bob
    > bob: committed as version 3
    > acme: in north, east can be cleared
    """
  with_tenant(() => expect_transcript(transcript))
}

test "a cancel brings back the destination's commits and transactions" with scenarios {
  transcript = """
    begin old acme
    > old: began in east at version 1
    move acme west
    > acme: in east, copying version 1 to west, 0 records so far
    > acme: in east, west is catching up, 0 writes behind
    put old a old
    > acme: in west, 1 old transaction still in east
    begin new acme
    > new: began in west at version 1
    put new b new
    begin loser acme
    > loser: began in west at version 1
    put loser a lost
    begin t acme
    > t: began in west at version 1
    delete t a
    commit t
    > t: committed as version 2
    cancel acme
    > acme: in east
    get new a
    > new: a = 1 (version 1)
    commit old
    > old: aborted, a was changed in east
    commit loser
    > loser: aborted, a was changed in east
    commit new
    > new: committed as version 3
    """
  with_records(() => {
    expect_transcript(transcript)
    expect saved_records() == "b = new (version 3), c = 1 (version 1)"
  })
}

// Moves acme to west, which makes two commits and compacts the first away.
fn move_and_compact() {
  commits = "begin t acme\ndelete t a\nput t c 2\ncommit t\nbegin t acme\nput t d 3"
  expect run_script("move acme west\nwait acme\n{commits}\n{padding}\ncommit t").exit_code == 0
  expect is_compacted("west")
}

test "a cancel brings back commits that a compaction has dropped" with scenarios {
  with_small_logs(() => {
    move_and_compact()
    expect_transcript("cancel acme\n> acme: in east")
    power_loss()
    expect saved_records() == "b = 1 (version 1), c = 2 (version 2), d = 3 (version 3)"
  })
}

test "a cancel is refused while the source is closed, and its evacuation goes on" with scenarios {
  transcript = """
    begin t a
    > t: began in east at version 0
    evacuate east west
    > store east: evacuating to west, 2 tenants
    > a: in east, copying version 0 to west, 0 records so far
    wait a
    > a: in east, west is catching up, 0 writes behind
    > a: in west, 1 old transaction still in east
    > b: in east, copying version 0 to west, 0 records so far
    cancel a
    > a: refused, east is closed
    > b: in east, west is catching up, 0 writes behind
    wait b
    > b: in west, east can be cleared
    > b: in west
    reopen east
    > store east: open, 1 tenant
    cancel a
    > a: in east
    put t k v
    commit t
    > t: committed as version 1
    list west
    > b: in west
    > store west: open, 1 tenant
    """
  with_tenants("a b", () => expect_transcript(transcript, exit_code: 1))
}

test "after a cancel, the destination's evacuation goes on with one tenant fewer" with scenarios {
  transcript = """
    create b west
    > b: created in west
    begin t a
    > t: began in east at version 0
    move a west
    > a: in east, copying version 0 to west, 0 records so far
    > a: in east, west is catching up, 0 writes behind
    wait a
    > a: in west, 1 old transaction still in east
    evacuate west north
    > store west: evacuating to north, 2 tenants
    > b: in west, copying version 0 to north, 0 records so far
    cancel a
    > a: in east
    > b: in west, north is catching up, 0 writes behind
    list west
    > b: in west, north is catching up, 0 writes behind
    > store west: evacuating to north, 1 tenant
    > b: in north, west can be cleared
    > b: in north
    > store west: closed, 0 tenants
    put t k v
    commit t
    > t: committed as version 1
    """
  with_tenants("a", () => expect_transcript(transcript))
}

test "a cancel is refused if the source has another history than a restored owner" with scenarios {
  there_and_back = "move acme west\nwait acme\nclear acme\nmove acme east\nwait acme"
  transcript = "cancel acme\n> acme: refused, the source's records don't agree with the owner's"
  with_records(() => {
    backup = log_in("east")
    expect run_script("begin t acme\nput t a undone\ncommit t\n{there_and_back}").exit_code == 0
    write_file("data/east/acme.handover/log.0", backup)
    unmount("west")  // Otherwise its copy would show the loss.
    expect run_script(second_commit).exit_code == 0
    mount("west")

    // Opening a log trims it, so that comes first.
    expect_transcript("status acme\n> acme: in east, west can be cleared")
    logs = (log_in("east"), log_in("west"))
    expect_transcript(transcript, exit_code: 1)
    expect (log_in("east"), log_in("west")) == logs
  })
}

test "whatever fails in a cancel after the switch, one store has every commit" with scenarios {
  set_time_limit(120s)
  earlier = "b = 1 (version 1), c = 2 (version 2), d = 3 (version 3)"
  with_small_logs(() => {
    move_and_compact()
    ended = simulate(() => run_script("begin t acme\nput t e 4\ncancel acme\ncommit t"))
    printed = ended.stdout
    expect accepting_stores("before-recovery").size <= 1 and not printed.contains("aborted")

    records = saved_records()
    expect records == "{earlier}, e = 4 (version 4)"
      or (records == earlier and not printed.contains("committed"))

    expect has_log("east", "acme")
    if accepting_stores("after-recovery") != ["east"] {
      expect not printed.contains("acme: in east")
      expect_transcript("status acme\n> acme: in west, east can be cleared")
      expect_transcript("cancel acme\n> acme: in east")
    }

    power_loss()
    expect_transcript("status acme\n> acme: in east")
    expect saved_records() == records and not has_log("west", "acme")
  })
}

// t is running at the destination, which has a commit that the source lacks.
const used_destination = "move acme west\nwait acme\n{second_commit}\nbegin t acme\nput t b 3"

test "a cancel writes nothing while either store is away" with scenarios {
  (store, report) = each(
    ("east", "acme: refused, the copy in east can't be read back\n"),
    ("west", "acme: store west failed, it's away"),
  )
  with_records(() => {
    var logs = List<List<u8>>()
    ended = run_with_meddling(used_destination, () => {
      logs = [log_in("east"), log_in("west")]
      unmount(store)
    }, "cancel acme\nstatus acme")

    expect ended.exit_code == 1 and ended.stderr.contains("store {store}: it's away")
    expect ended.stdout.starts_with(report)
    expect ended.stdout.ends_with("acme: in west, east can be cleared\nt: rolled back\n")

    mount(store)
    expect logs == [log_in("east"), log_in("west")]
    expect_transcript("cancel acme\n> acme: in east")
  })
}

test "a cancel keeps both copies, and ends the run, if the destination's log was replaced"
    with scenarios {
  with_records(() => {
    ended = run_with_meddling(used_destination, () => spoil_copy("west", "acme"), "cancel acme")
    expect ended.exit_code == 3 and ended.stdout == ""
    expect has_log("east", "acme") and has_log("west", "acme")
  })
}

test "a source that fails stops a cancel, and not a transaction or an evacuation" with scenarios {
  before = "begin old acme\n{used_destination}\nevacuate west north"
  with_records(() => {
    ended = run_with_failure(before, each(0, 1), "cancel acme\ncommit t\ncancel acme")
    lines = ended.stdout.lines()
    expect ended.exit_code == 1 and lines[0].starts_with("acme: store east failed, ")
    expect lines[1..] == [
      "acme: in west, 1 old transaction still in east",
      "t: committed as version 3",
      "acme: in east",
      "store west: closed, 0 tenants",
      "old: rolled back",
    ]
    expect saved_records() == "a = 2 (version 2), b = 3 (version 3), c = 1 (version 1)"
  })
}

test "a cancel fails if the source's log was replaced, and so misses what's written"
    with scenarios {
  log: Path = "data/east/acme.handover/log.0"
  with_records(() => {
    ended = run_with_meddling(used_destination, () => {
      main_host().run_function(() => io.save(log, io.read(log)))
    }, "cancel acme\ncommit t")

    expect ended.exit_code == 1
      and ended.stdout.lines() == [
        "acme: store east failed, it may or may not have been saved",
        "acme: in west, east can be cleared",
        "t: committed as version 3",
      ]
    expect_transcript("cancel acme\n> acme: in east")
    expect saved_records() == "a = 2 (version 2), b = 3 (version 3), c = 1 (version 1)"
  })
}
