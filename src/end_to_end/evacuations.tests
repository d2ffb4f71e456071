// An evacuation's turns, and what stops it.
import server/scenarios { power_loss }
import ./by_hand { has_log, remove_by_hand, spoil_copy }
import ./scenes {
  expect_closed, first_records, many_others, many_puts, saved_records, with_records, with_tenants,
}
import ./transcripts { expect_transcript, run_script, run_with_failure, run_with_meddling }

test "an evacuation runs to its end when the script does" with scenarios {
  transcript = """
    create c west
    > c: created in west
    list east
    > a: in east
    > b: in east
    > store east: open, 2 tenants
    evacuate east west
    > store east: evacuating to west, 2 tenants
    > a: in east, copying version 0 to west, 0 records so far
    > a: in east, west is catching up, 0 writes behind
    > a: in west, east can be cleared
    > a: in west
    > b: in east, copying version 0 to west, 0 records so far
    > b: in east, west is catching up, 0 writes behind
    > b: in west, east can be cleared
    > b: in west
    > store east: closed, 0 tenants
    """
  with_tenants("b a", () => expect_transcript(transcript))
}

test "old transactions hold up only their own tenant's evacuation" with scenarios {
  transcript = """
    begin old a
    > old: began in east at version 0
    begin late a
    > late: began in east at version 0
    put old k 1
    put late j 1
    evacuate east west
    > store east: evacuating to west, 2 tenants
    > a: in east, copying version 0 to west, 0 records so far
    wait a
    > a: in east, west is catching up, 0 writes behind
    > a: in west, 2 old transactions still in east
    > b: in east, copying version 0 to west, 0 records so far
    begin new a
    > new: began in west at version 0
    > b: in east, west is catching up, 0 writes behind
    put new j 2
    > b: in west, east can be cleared
    > b: in west
    commit new
    > new: committed as version 1
    list east
    > a: in west, 2 old transactions still in east
    > store east: evacuating to west, 1 tenant
    get old j
    > old: j is not set
    commit late
    > late: aborted, j was changed in west
    commit old
    > old: committed as version 2
    > a: in west, east can be cleared
    > a: in west
    > store east: closed, 0 tenants
    begin t a
    > t: began in west at version 2
    scan t
    > t: j = 2 (version 1)
    > t: k = 1 (version 2)
    > t: rolled back
    """
  with_tenants("a b", () => expect_transcript(transcript))
}

test "an evacuation passes over a tenant whose old transactions are elsewhere" with scenarios {
  transcript = """
    create a north
    > a: created in north
    begin old a
    > old: began in north at version 0
    put old k 1
    move a east
    > a: in north, copying version 0 to east, 0 records so far
    > a: in north, east is catching up, 0 writes behind
    wait a
    > a: in east, 1 old transaction still in north
    evacuate east west
    > store east: evacuating to west, 2 tenants
    > b: in east, copying version 0 to west, 0 records so far
    wait b
    > b: in east, west is catching up, 0 writes behind
    > b: in west, east can be cleared
    > b: in west
    list east
    > a: in east, 1 old transaction still in north
    > store east: evacuating to west, 1 tenant
    commit old
    > old: committed as version 1
    > a: in east, north can be cleared
    > a: in east
    > a: in east, copying version 1 to west, 0 records so far
    > a: in east, west is catching up, 0 writes behind
    > a: in west, east can be cleared
    > a: in west
    > store east: closed, 0 tenants
    """
  with_tenants("b", () => expect_transcript(transcript))
}

test "a kill, a cancel or a pause stops an evacuation, and another carries on" with scenarios {
  killed = """
    evacuate east west batch=1 lag=0
    > store east: evacuating to west, 3 tenants
    > a: in east, copying version 1 to west, 0 records so far
    status b
    > b: in east
    kill
    """
  carried_on = """
    list east
    > a: in east, copying version 1 to west, 1 record so far (paused)
    > b: in east
    > c: in east
    > store east: closed, 3 tenants
    create d east
    > d: refused, east is closed
    evacuate east north
    > store east: evacuating to north, 3 tenants
    > a: in east, copying version 1 to west, 1 record so far
    wait a
    > a: in east, west is catching up, 0 writes behind
    > a: in west, east can be cleared
    > a: in west
    status c
    > c: in east
    > b: in east, copying version 0 to north, 0 records so far
    cancel b
    > b: in east
    > store east: closed, 2 tenants
    evacuate east west
    > store east: evacuating to west, 2 tenants
    > b: in east, copying version 0 to west, 0 records so far
    pause b
    > b: in east, copying version 0 to west, 0 records so far (paused)
    > store east: closed, 2 tenants
    evacuate east north
    > store east: evacuating to north, 2 tenants
    > b: in east, copying version 0 to west, 0 records so far
    reopen east
    > store east: open, 2 tenants
    > b: in east, west is catching up, 0 writes behind
    > b: in west, east can be cleared
    """
  with_tenants("a b c", () => {
    expect run_script("begin t a\nput t k 1\nput t j 2\ncommit t").exit_code == 0
    expect_transcript(killed, exit_code: 137)
    expect_transcript(carried_on, exit_code: 1)
  })
}

test "a tenant that can't be opened stops an evacuation, and not the script" with scenarios {
  with_tenants("a b c", () => {
    spoil_copy("east", "a")
    ended = run_script("begin t b\nput t k 1\nlist east\nevacuate east west\ncommit t")
    expect ended.exit_code == 1 and ended.stderr.contains("a can't be opened: east can't be read")
    expect ended.stdout.lines() == [
      "t: began in east at version 0",
      "a: can't be opened",
      "b: in east",
      "c: in east",
      "store east: open, 3 tenants",
      "store east: evacuating to west, 3 tenants",
      "a: can't be opened",
      "store east: closed, 3 tenants",
      "t: committed as version 1",
    ]
  })
}

test "an evacuation goes as far as a tenant that it can't open or move" with scenarios {
  (spoiled, report) =
    each(("east", "b: can't be opened"), ("north", "b: refused, the copy in north is unusable"))
  with_tenants("a b c", () => {
    spoil_copy(spoiled, "b")
    ended = run_script("evacuate east west")
    expect ended.exit_code == 1 and has_log(spoiled, "b")
    expect ended.stdout.ends_with("a: in west\n{report}\nstore east: closed, 2 tenants\n")
  })
}

test "a move out that fails stops the evacuation, and not the script" with scenarios {
  after = "{each("put t b 2", "step acme", "wait acme")}\ncommit t"
  with_records(() => {
    ended = run_with_failure("begin t acme\nput t a 2\nevacuate east west", 0, after)
    lines = ended.stdout.lines()
    expect ended.exit_code == 1 and lines[0].starts_with("acme: store west failed, ")
    expect lines[1..] == [
      "acme: in east, the copy in west is unusable and can be cleared",
      "store east: closed, 1 tenant",
      "t: committed as version 2",
    ]
  })
}

test "a turn that fails stops the evacuation" with scenarios {
  with_records(() => {
    before = "begin t acme\nevacuate east west\nwait acme"
    ended = run_with_failure(before, 0, "rollback t")
    lines = ended.stdout.lines()
    expect ended.exit_code == 1 and lines[2].starts_with("acme: store east failed, ")
    expect lines[3..] == [
      "acme: in west, the copy in east is unusable and can be cleared",
      "store east: closed, 1 tenant",
    ]
  })
}

test "a tenant whose folder vanishes isn't taken as evacuated" with scenarios {
  with_tenants("a b", () => {
    // While a is copied, the others push b out of memory.
    before = "begin t a\n{many_puts}\ncommit t\nevacuate east west batch=1\n{many_others}"
    ended = run_with_meddling(before, () => remove_by_hand("data/east/b.handover"))
    expect ended.exit_code == 1
    expect ended.stdout.ends_with("b: can't be opened\nstore east: closed, 1 tenant\n")
  })
}

test "a list tells an evacuation that a vanished tenant is now in another store" with scenarios {
  with_tenants("a b", () => {
    before = "begin t a\n{many_puts}\ncommit t\nevacuate east west batch=1"
    ended = run_with_meddling(
      before,
      () => { remove_by_hand("data/east/b.handover") },
      "{many_others}\ncreate b south\nlist south",
    )

    expect ended.exit_code == 0 and ended.stdout.contains("b: in south\nstore south: open")
    expect ended.stdout.ends_with("a: in west\nstore east: closed, 0 tenants\n")
    expect has_log("south", "b") and not has_log("west", "b")
  })
}

test "whatever fails in an evacuation, the store stays closed and no commit is lost"
    with scenarios {
  set_time_limit(120s)
  script = "begin t acme\nput t a 2\nevacuate east west batch=2\nwait acme\ncommit t"
  with_records(() => {
    expect run_script("create beta east").exit_code == 0
    printed = simulate(() => run_script(script)).stdout
    expect not printed.contains("aborted")

    // A store may also be reported closed by the next run, though the killed one never synced that.
    is_closed = run_script("list east").stdout.contains("store east: closed")
    expect is_closed or not printed.contains("store east: evacuating")
    power_loss()
    if is_closed { expect_closed("east") }

    carried_on = run_script("evacuate east west")
    expect carried_on.exit_code == 0 and carried_on.stdout.ends_with("closed, 0 tenants\n")
    expect not has_log("east", "acme") and not has_log("east", "beta")
    expect_transcript("list west\n> acme: in west\n> beta: in west\n> store west: open, 2 tenants")

    records = saved_records()
    expect records == "a = 2 (version 2), b = 1 (version 1), c = 1 (version 1)"
      or (records == first_records and not printed.contains("committed"))
  })
}

test "an evacuation stops if its destination is evacuated in turn" with scenarios {
  transcript = """
    create c west
    > c: created in west
    evacuate east west
    > store east: evacuating to west, 2 tenants
    > a: in east, copying version 0 to west, 0 records so far
    wait a
    > a: in east, west is catching up, 0 writes behind
    > a: in west, east can be cleared
    > a: in west
    evacuate west north
    > store west: evacuating to north, 2 tenants
    > b: refused, west is closed
    > store east: closed, 1 tenant
    > a: in west, copying version 0 to north, 0 records so far
    list east
    > b: in east
    > store east: closed, 1 tenant
    > a: in west, north is catching up, 0 writes behind
    > a: in north, west can be cleared
    > a: in north
    > c: in west, copying version 0 to north, 0 records so far
    > c: in west, north is catching up, 0 writes behind
    > c: in north, west can be cleared
    > c: in north
    > store west: closed, 0 tenants
    """
  with_tenants("a b", () => expect_transcript(transcript, exit_code: 1))
}
