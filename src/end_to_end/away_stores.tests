// Stores whose disks are unmounted, and how they're told from new ones and those given up.
import io
import server/scenarios { main_host, power_loss, write_file }
import /src/main { with_empty_folder }
import ./by_hand { has_log, mount, remove_by_hand, unmount }
import ./scenes { first_records, saved_records, with_records }
import ./transcripts { expect_transcript, run_script, run_with_meddling }

fn expect_away(store: Str) {
  ended = run_script("create probe north")
  expect ended.stdout == "probe: refused, {store} can't be read and may have it\n"
  expect ended.exit_code == 1 and ended.stderr.contains("{store}: it's away")
}

// Leaves just the copies, as a version that didn't notice missing disks did.
fn make_old_folder() {
  remove_by_hand("data/.stores.handover")
  for store in ["east", "west"] { remove_by_hand("data/{store}/.store.handover") }
}

test "a tenant isn't lost by a move to a store that's unmounted" with scenarios {
  with_records(() => {
    expect run_script("create beta west").exit_code == 0
    unmount("west")
    moved = run_script("move acme west\nwait acme\ncancel acme\nclear acme")
    expect moved.exit_code == 1 and moved.stdout.contains("acme: store west failed, it's away")
    expect moved.stderr.contains("west: it's away")

    mount("west")
    expect saved_records() == first_records
    expect run_script("move acme west\nwait acme\nclear acme").exit_code == 0
  })
}

test "a tenant isn't created again while its store is unmounted" with scenarios {
  with_records(() => {
    unmount("east")
    created = run_script("create acme west")
    expect created.stdout == "acme: refused, east can't be read and may have it\n"
    expect created.exit_code == 1 and created.stderr.contains("east: it's away")

    mount("east")
    expect_transcript("status acme\n> acme: in east")
  })
}

test "a store is away even if its mount point has someone else's files" with scenarios {
  with_records(() => {
    unmount("east")
    write_file("data/east/lost+found/note", "")
    expect_away("east")
  })
}

test "a store that goes away during a run is neither written nor cleared" with scenarios {
  (before, after) = each(
    ("create beta west\nstatus acme", "move acme west"),
    ("move acme west paused", "cancel acme"),
  )
  with_records(() => {
    ended = run_with_meddling(before, () => unmount("west"), after)
    expect ended.exit_code == 1 and ended.stderr == "handover: store west: it's away\n"
    mount("west")
  })
}

test "a store whose tenants have all left is only away while it's unmounted" with scenarios {
  with_records(() => {
    if each(false, true) { make_old_folder() }
    expect run_script("move acme west\nwait acme\nclear acme").exit_code == 0
    expect_transcript("status acme\n> acme: in west")

    unmount("east")
    expect_away("east")
    mount("east")
    expect_transcript("create beta east\n> beta: created in east")
  })
}

test "a folder that was never used is a new store" with scenarios {
  transcript = """
    create a east
    > a: created in east
    move a west
    > a: in east, copying version 0 to west, 0 records so far
    > a: in east, west is catching up, 0 writes behind
    wait a
    > a: in west, east can be cleared
    clear a
    > a: in west
    """
  with_empty_folder(() => {
    write_file("data/west/lost+found/note", "a new disk\n")
    expect_transcript("")
    expect_transcript(transcript)
  })
}

test "a store's name is free again after one run without its folder" with scenarios {
  with_records(() => {
    expect run_script("create beta west").exit_code == 0
    remove_by_hand("data/west")
    expect_transcript("")
    main_host().run_function(() => io.make_folders("data/west"))
    expect_transcript("create beta west\n> beta: created in west")
  })
}

test "an older folder's stores are protected from its next run, even an empty one" with scenarios {
  with_records(() => {
    make_old_folder()
    expect_transcript("")
    power_loss()
    unmount("east")
    expect_away("east")
  })
}

test "an older folder opens even if its stores can't be noted" with scenarios {
  with_records(() => {
    make_old_folder()
    main_host().edit_disk(disk => { disk.denied = ["data/.stores.handover"] })
    ended = run_script("status acme")
    expect ended.exit_code == 0 and ended.stdout == "acme: in east\n"
    expect ended.stderr.contains("can't update the list of stores")
  })
}

test "whatever fails, no store looks away, and one with a copy is protected" with scenarios {
  set_time_limit(120s)
  (setup, script) = each(
    ("", "create beta west"),
    ("create gone west", "create beta west"),
    ("move acme west paused", "cancel acme"),
    ("move acme west", "clear acme"),
  )
  with_records(() => {
    expect run_script(setup).exit_code == 0
    if has_log("west", "gone") { remove_by_hand("data/west") }
    if each(false, true) { make_old_folder() }

    _ = simulate(() => run_script(script))
    expect_transcript("")
    power_loss()
    for store in ["east", "west"].filter(it => has_log(it, "acme") or has_log(it, "beta")) {
      unmount(store)
      expect_away(store)
      mount(store)
    }

    expect_transcript("create other north\n> other: created in north")
  })
}
