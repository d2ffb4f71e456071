// Copies that can't be opened or resumed: what they refuse, and that only `clear` removes them.
import server/scenarios { main_host, write_file }
import /src/main { with_empty_folder }
import ./by_hand { has_log, remove_by_hand, spoil_copy }
import ./scenes { many_others, saved_records, with_records, with_tenant, with_tenants }
import ./transcripts { expect_transcript, run_script, run_with_meddling }

test "wait and resume are refused while the copy is unusable, and only then" with scenarios {
  with_records(() => {
    expect run_script("move acme west paused\nkill").exit_code == 137
    spoil_copy("west", "acme")
    ended = run_script("begin t acme\nput t a 2\nresume acme\nwait acme\nstatus acme\ncommit t")
    expect ended.exit_code == 1
      and ended.stdout.lines() == [
        "t: began in east at version 1",
        "acme: refused, the copy in west is unusable",
        "acme: refused, the copy in west is unusable",
        "acme: in east, the copy in west is unusable and can be cleared",
        "t: committed as version 2",
      ]

    moved = run_script(
      "cancel acme\nclear acme\nwait acme\nmove acme west\nwait acme\nresume acme\nclear acme"
    )
    expect moved.exit_code == 1
      and moved.stdout.lines() == [
        "acme: refused, the copy in west is unusable",
        "acme: in east",
        "acme: in east",
        "acme: in east, copying version 2 to west, 0 records so far",
        "acme: in east, west is catching up, 0 writes behind",
        "acme: in west, east can be cleared",
        "acme: in west, east can be cleared",
        "acme: in west",
      ]

    expect run_script("create beta east\nmove acme east\nwait acme\nclear acme").exit_code == 0
    expect saved_records() == "a = 2 (version 2), b = 1 (version 1), c = 1 (version 1)"
  })
}

test "cancel and move are refused until an unusable copy is cleared" with scenarios {
  refused = "a: refused, the copy in north is unusable"
  script = """
    begin t a
    put t k v
    cancel a
    move a west
    evacuate east west
    commit t
    clear a
    move a west
    wait a
    """
  with_tenants("a", () => {
    spoil_copy("north", "a")
    ended = run_script(script)
    expect ended.exit_code == 1
    expect ended.stdout.lines() == [
      "t: began in east at version 0",
      refused,
      refused,
      "store east: evacuating to west, 1 tenant",
      refused,
      "store east: closed, 1 tenant",
      "t: committed as version 1",
      "a: in east",
      "a: in east, copying version 1 to west, 0 records so far",
      "a: in east, west is catching up, 0 writes behind",
      "a: in west, east can be cleared",
    ]
  })
}

test "one failed sync doesn't let a cancel remove the source" with scenarios {
  with_records(() => {
    expect run_script("move acme west").exit_code == 0
    ended = run_with_meddling("", () => {
      main_host().edit_disk(disk => { disk.failing_syncs = 1 })
    }, "cancel acme")

    expect ended.stdout == "acme: refused, the copy in east is unusable\n" and ended.exit_code == 1
    expect_transcript("cancel acme\n> acme: in east")
  })
}

test "a create is refused while a store can't be read, and the script goes on" with scenarios {
  with_tenant(() => {
    spoil_copy("west", "beta")
    has_second = each(false, true)
    if has_second { spoil_copy("north", "beta") }

    created = run_script("begin t acme\nput t k 1\ncreate beta east\ncommit t")
    expect created.exit_code == 1
    expect created.stdout.lines() == [
      "t: began in east at version 0",
      "beta: refused, {if has_second { "north" } else { "west" }} can't be read and may have it",
      "t: committed as version 1",
    ]

    asked = run_script("status acme\n{each("status beta", "begin t beta")}\nstatus acme")
    expect asked.exit_code == 3 and asked.stdout == "acme: in east\n"
    expect asked.stderr.ends_with(" can't be read and may have it\n")
  })
}

// None of these is a saved log, and no kill leaves any of these folders.
const unlogged_files: List<(Text, Text)> = [
  ("a.handover/backup/log.0", "a backup\n"),
  ("b.handover/log.0.gz", "an archive\n"),
  ("b.handover/log.1.gz", "an archive\n"),
  ("d.handover/log.0", ""),
  ("d.handover/log.1", ""),
  ("d.handover/plan.txt", "not the program's\n"),
]

test "a folder with no saved log is kept, unless a kill could have left it" with scenarios {
  with_empty_folder(() => {
    for (name, contents) in unlogged_files { write_file("data/east/{name}", contents) }
    for name in ["log.0", "log.1"] { write_file("data/east/e.handover/{name}", "") }

    ended = run_script("create c east\nlist east\ncreate a west\ncreate e west\nevacuate east west")
    expect ended.stdout.lines() == [
      "c: created in east",
      "a: can't be opened",
      "b: can't be opened",
      "c: in east",
      "d: can't be opened",
      "store east: open, 4 tenants",
      "a: refused, east can't be read and may have it",
      "e: created in west",
      "store east: evacuating to west, 4 tenants",
      "a: can't be opened",
      "store east: closed, 4 tenants",
    ]
    expect ended.exit_code == 1 and ended.stderr.contains("data/east/b.handover")
    expect run_script("status b").exit_code == 3

    for (name, contents) in unlogged_files {
      expect scenarios.read_file("data/east/{name}") == contents
    }

    expect not has_log("east", "a") and not has_log("east", "b") and not has_log("east", "e")
  })
}

test "beside an owner, a folder with no saved log is an unusable copy" with scenarios {
  unusable = "a: in east, the copy in north is unusable and can be cleared"
  with_tenants("a", () => {
    write_file("data/north/a.handover/backup/log.0", "a backup\n")
    ended = run_script("status a\nlist north\nclear a\nlist north")
    expect ended.stdout.lines() == [
      unusable,
      unusable,
      "store north: open, 1 tenant",
      "a: in east",
      "store north: open, 0 tenants",
    ]
    expect ended.exit_code == 0 and ended.stderr.contains("data/north/a.handover")
  })
}

const unusable_in_east = "in west, the copy in east is unusable and can be cleared"

test "an evacuation leaves an unusable copy for the script to clear" with scenarios {
  (order, ending, exit_code) = each(
    ("", "a: {unusable_in_east}\nstore east: closed, 1 tenant", 1),
    ("clear a", "a: in west\nstore east: closed, 0 tenants", 0),
  )
  with_tenants("a", () => {
    expect run_script("move a west").exit_code == 0
    spoil_copy("east", "a")
    ended = run_script("evacuate east west\n{order}")
    expect ended.exit_code == exit_code
    expect ended.stdout == "store east: evacuating to west, 1 tenant\n{ending}\n"
  })
}

test "an evacuation ends by showing the unusable copies, which can't be canceled" with scenarios {
  with_tenants("a b c d", () => {
    for name in ["a", "b", "d"] {
      expect run_script("move {name} west").exit_code == 0
      spoil_copy("east", name)
    }

    ended = run_script("cancel b\nevacuate east west")
    expect ended.exit_code == 1 and has_log("east", "a") and has_log("east", "b")
    expect ended.stdout.lines() == [
      "b: refused, the copy in east is unusable",
      "store east: evacuating to west, 4 tenants",
      "c: in east, copying version 0 to west, 0 records so far",
      "c: in east, west is catching up, 0 writes behind",
      "c: in west, east can be cleared",
      "c: in west",
      "a: {unusable_in_east}",
      "b: {unusable_in_east}",
      "d: {unusable_in_east}",
      "store east: closed, 3 tenants",
    ]
  })
}

test "an evacuation shows a copy that's left as it is now, if its tenant was closed"
    with scenarios {
  (removed, ending, exit_code) = each(
    ("north", "a: {unusable_in_east}\nstore east: closed, 1 tenant", 1),
    ("west", "a: can't be opened\nstore east: closed, 1 tenant", 1),
    ("east", "store east: closed, 0 tenants", 0),
  )
  with_tenants("a", () => {
    expect run_script("move a west").exit_code == 0
    spoil_copy("east", "a")
    before = "evacuate east west\n{many_others}"
    ended = run_with_meddling(before, () => remove_by_hand("data/{removed}/a.handover"))
    expect ended.exit_code == exit_code
    expect (ended.earlier + ended.stdout).ends_with("tenant39: created in north\n{ending}\n")
  })
}

test "only a move's destination is refused an evacuation, and not a store with an old copy"
    with scenarios {
  with_tenants("b", () => {
    expect run_script("create a west\nmove a north paused").exit_code == 0
    spoil_copy("east", "a")
    ended = run_script("evacuate north west\nevacuate east west")
    expect ended.exit_code == 1 and has_log("east", "a")
    expect ended.stdout.lines() == [
      "store north: refused, a is moving in",
      "store east: evacuating to west, 2 tenants",
      "b: in east, copying version 0 to west, 0 records so far",
      "b: in east, west is catching up, 0 writes behind",
      "b: in west, east can be cleared",
      "b: in west",
      "a: in west, copying version 0 to north, 0 records so far (paused)",
      "store east: closed, 1 tenant",
    ]
  })
}

test "several unusable copies are reported and cleared one at a time" with scenarios {
  with_empty_folder(() => {
    expect run_script("create a west\nbegin t a\nput t k v\ncommit t").exit_code == 0
    for store in ["south", "north"] { spoil_copy(store, "a") }
    ended =
      run_script("status a\nclear a\nmove a east\nclear a\nmove a east\nwait a\nbegin t a\nget t k")
    expect ended.exit_code == 1 and ended.stderr.contains("south")
    expect ended.stdout.lines() == [
      "a: in west, the copy in north is unusable and can be cleared",
      "a: in west, the copy in south is unusable and can be cleared",
      "a: refused, the copy in south is unusable",
      "a: in west",
      "a: in west, copying version 1 to east, 0 records so far",
      "a: in west, east is catching up, 0 writes behind",
      "a: in east, west can be cleared",
      "t: began in east at version 1",
      "t: k = v (version 1)",
      "t: rolled back",
    ]
  })
}
