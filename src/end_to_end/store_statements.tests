// Listing, closing and reopening a store. What an evacuation goes on to do is in evacuations.tests.
import server/scenarios { CommandResult, main_host, power_loss, write_file }
import ./by_hand { log_in, mount, remove_by_hand, spoil_copy, unmount }
import ./scenes { expect_closed, second_commit, with_records, with_tenants }
import ./transcripts { expect_transcript, run_script, run_with_failure }

test "a list has each tenant with any copy in the store, alphabetically" with scenarios {
  transcript = """
    list east
    > a: in west, east can be cleared
    > a-b: in east
    > c: in west, copying version 0 to east, 0 records so far (paused)
    > store east: open, 3 tenants
    """
  with_tenants("a-b a", () => {
    expect run_script("create c west\ncreate d west\nmove c east paused\nmove a west").exit_code
      == 0

    // A kill can leave a folder in which nothing was saved, for a move or for a new tenant.
    for name in ["d.handover", "e.handover", "notes"] { write_file("data/east/{name}/log.0", "") }
    expect_transcript(transcript)
  })
}

test "a list goes on past a tenant that can't be opened" with scenarios {
  reason = each("west can't be read", "there isn't exactly one", "acme has lost commits")
  with_tenants("a acme b", () => {
    backup = log_in("east")
    expect run_script("{second_commit}\nmove acme west paused").exit_code == 0
    match reason {
      "acme has lost commits" => write_file("data/east/acme.handover/log.0", backup)
      else => remove_by_hand("data/east/acme.handover")
    }

    if reason == "west can't be read" { spoil_copy("west", "acme") }
    expect run_script("create z west").exit_code == 0

    listed = run_script("list west\nstatus b")
    expect listed.exit_code == 1 and listed.stderr.contains(reason)
    expect listed.stdout.lines()
      == ["acme: can't be opened", "z: in west", "store west: open, 2 tenants", "b: in east"]
  })
}

fn each_store_statement(store: Str) -> Text {
  each("list {store}", "reopen {store}", "evacuate {store} west", "evacuate {store} {store}")
}

test "a store with no folder is a mistake" with scenarios {
  store = each("eats", "notes")
  with_tenants("a b c", () => {
    write_file("data/notes", "")
    expect run_script("{each_store_statement(store)}\nlist east")
      == CommandResult { exit_code: 2, stderr: "handover: line 1: there's no store {store}\n" }
  })
}

test "a store that can't be read is refused, and the script goes on" with scenarios {
  with_tenants("a", () => {
    expect run_script("create b west").exit_code == 0
    if each(false, true) {
      unmount("east")
    } else {
      main_host().edit_disk(disk => { disk.denied = ["data/east"] })
    }

    ended = run_script("{each_store_statement("east")}\nlist west")
    expect ended.exit_code == 1 and ended.stderr.contains("handover: store east: ")
    expect ended.stdout.lines() == [
      "store east: refused, it can't be read",
      "b: in west, the copy in east is unusable and can be cleared",
      "store west: open, 1 tenant",
    ]
  })
}

const empty_east = "move a west\nwait a\nclear a"

test "a closed store takes no tenant until it's reopened" with scenarios {
  transcript = """
    list east
    > store east: closed, 0 tenants
    create d east
    > d: refused, east is closed
    create a east
    > a: refused, it's already in west
    move c east
    > c: refused, east is closed
    evacuate west east
    > store west: refused, east is closed
    evacuate east east
    > store east: refused, it's the same store
    evacuate east west
    > store east: closed, 0 tenants
    reopen east
    > store east: open, 0 tenants
    move c east paused
    > c: in west, copying version 0 to east, 0 records so far (paused)
    move b east paused
    > b: in west, copying version 0 to east, 0 records so far (paused)
    evacuate east west
    > store east: refused, b is moving in
    list east
    > b: in west, copying version 0 to east, 0 records so far (paused)
    > c: in west, copying version 0 to east, 0 records so far (paused)
    > store east: open, 2 tenants
    """
  with_tenants("a", () => {
    expect run_script("create b west\ncreate c west\n{empty_east}\nevacuate east west").exit_code
      == 0
    power_loss()
    expect_transcript(transcript, exit_code: 1)
  })
}

test "a store stays closed while it's away, and not once it's given up" with scenarios {
  with_tenants("a", () => {
    expect run_script("{empty_east}\nevacuate east west").exit_code == 0
    unmount("east")
    expect_transcript("")
    mount("east")
    expect_closed("east")

    remove_by_hand("data/east")
    expect_transcript("create b east\n> b: created in east")
    power_loss()
    expect_transcript("list east\n> b: in east\n> store east: open, 1 tenant")
  })
}

test "a move that was out of sight as its destination closed can't go on" with scenarios {
  hidden = "data/{each("east", "west")}/acme.handover/log.0"
  order = each("step", "wait", "resume")
  with_records(() => {
    expect run_script("move acme west paused").exit_code == 0
    main_host().edit_disk(disk => { disk.denied = [hidden] })
    expect run_script("evacuate west north").stdout.ends_with("store west: closed, 1 tenant\n")
    main_host().edit_disk(disk => { disk.denied = [] })

    expect_transcript("{order} acme\n> acme: refused, west is closed", exit_code: 1)
    expect run_script("reopen west\nwait acme\nclear acme").exit_code == 0
  })
}

test "a store that can't be closed isn't reported closed, and transactions go on" with scenarios {
  with_records(() => {
    ended = run_with_failure("begin t acme\nput t a 2", 0, "evacuate east west\ncommit t")
    lines = ended.stdout.lines()
    expect ended.exit_code == 1 and lines[0].starts_with("store east: failed, ")
    expect lines[1..] == ["t: committed as version 2"]
  })
}
