// Moves that go as planned, that are refused or can't start, and that resume after a kill.
import server/scenarios { main_host, write_file }
import ./scenes { first_records, saved_records, with_records, with_tenants }
import ./transcripts { expect_transcript, run_script }

test "a move runs beside the script, and transactions run on both sides" with scenarios {
  transcript = """
    begin old acme
    > old: began in east at version 1
    move acme west batch=2
    > acme: in east, copying version 1 to west, 0 records so far
    put old a 2
    > acme: in east, west is catching up, 0 writes behind
    begin loser acme
    > loser: began in east at version 1
    > acme: in west, 2 old transactions still in east
    begin new acme
    > new: began in west at version 1
    put new b 2
    commit new
    > new: committed as version 2
    get old b
    > old: b = 1 (version 1)
    commit old
    > old: committed as version 3
    delete loser b
    commit loser
    > loser: aborted, b was changed in west
    > acme: in west, east can be cleared
    clear acme
    > acme: in west
    move acme east
    > acme: in west, copying version 3 to east, 0 records so far
    > acme: in west, east is catching up, 0 writes behind
    > acme: in east, west can be cleared
    """
  with_records(() => expect_transcript(transcript))
}

test "the switch waits until the lag is small enough" with scenarios {
  transcript = """
    move acme west lag=1 paused
    > acme: in east, copying version 1 to west, 0 records so far (paused)
    begin t acme
    > t: began in east at version 1
    put t a 2
    put t b 2
    commit t
    > t: committed as version 2
    step acme
    > acme: in east, west is catching up, 2 writes behind (paused)
    step acme
    > acme: in east, west is catching up, 0 writes behind (paused)
    begin t acme
    > t: began in east at version 2
    delete t c
    commit t
    > t: committed as version 3
    step acme
    > acme: in west, east can be cleared
    """
  with_records(() => expect_transcript(transcript))
}

test "a refusal leaves the move and the transactions running" with scenarios {
  transcript = """
    begin t acme
    > t: began in east at version 1
    step acme
    > acme: refused, no move is under way
    move acme east
    > acme: refused, it's already in that store
    move acme west paused
    > acme: in east, copying version 1 to west, 0 records so far (paused)
    clear acme
    > acme: refused, the move hasn't switched yet
    wait acme
    > acme: in east, west is catching up, 0 writes behind
    > acme: in west, 1 old transaction still in east
    step acme
    > acme: refused, the move has already switched
    pause acme
    > acme: refused, the move has already switched
    clear acme
    > acme: refused, old transactions are still running at the source
    move acme north
    > acme: refused, its last move has to be cleared or canceled first
    commit t
    > t: committed with no writes
    > acme: in west, east can be cleared
    """
  with_records(() => expect_transcript(transcript, exit_code: 1))
}

test "after a kill, a move resumes where it was, or is canceled" with scenarios {
  ending = each(
    "cancel acme\n> acme: in east",
    """
      resume acme
      > acme: in east, copying version 1 to west, 2 records so far
      > acme: in east, west is catching up, 0 writes behind
      pause acme
      > acme: in east, west is catching up, 0 writes behind (paused)
      wait acme
      > acme: in west, east can be cleared
      """,
  )
  status = "status acme\n> acme: in east, copying version 1 to west, 2 records so far (paused)"
  with_records(() => {
    expect run_script("move acme west batch=2\nkill").exit_code == 137
    expect_transcript("{status}\n{ending}")
  })
}

test "a move to a plain file's name leaves no copy, and doesn't stop the next" with scenarios {
  transcript = """
    move a notes
    > a: store notes failed, "data/notes": it isn't a folder
    > a: in east
    cancel a
    > a: refused, no move is under way
    evacuate east notes
    > store east: evacuating to notes, 1 tenant
    > a: store notes failed, "data/notes": it isn't a folder
    > a: in east
    > store east: closed, 1 tenant
    evacuate east west
    > store east: evacuating to west, 1 tenant
    > a: in east, copying version 0 to west, 0 records so far
    > a: in east, west is catching up, 0 writes behind
    > a: in west, east can be cleared
    > a: in west
    > store east: closed, 0 tenants
    """
  with_tenants("a", () => {
    write_file("data/notes", "x\n")
    expect_transcript(transcript, exit_code: 1)
  })
}

test "a tenant isn't lost in a folder with capitals, on a disk that ignores them" with scenarios {
  with_records(() => {
    main_host().edit_disk(disk => { disk.ignores_case = true })
    write_file("data/West/notes", "")
    moved = run_script("move acme west\nwait acme\nclear acme")
    expect saved_records() == first_records
    expect moved.exit_code == 1 and moved.stdout.starts_with("acme: store west failed, ")
    expect run_script("create beta west").exit_code == 3
  })
}

test "after a kill, a move keeps its pace and catches up on whole commits" with scenarios {
  killed = """
    begin t a
    > t: began in east at version 0
    put t k1 1
    put t k2 1
    put t k3 1
    commit t
    > t: committed as version 1
    move a west batch=2 lag=1 paused
    > a: in east, copying version 1 to west, 0 records so far (paused)
    step a
    > a: in east, copying version 1 to west, 2 records so far (paused)
    begin t a
    > t: began in east at version 1
    put t k1 2
    put t k2 2
    put t k4 2
    commit t
    > t: committed as version 2
    begin t a
    > t: began in east at version 2
    put t k5 3
    commit t
    > t: committed as version 3
    begin t a
    > t: began in east at version 3
    delete t k3
    commit t
    > t: committed as version 4
    kill
    """
  carried_on = """
    status a
    > a: in east, copying version 1 to west, 2 records so far (paused)
    step a
    > a: in east, west is catching up, 5 writes behind (paused)
    step a
    > a: in east, west is catching up, 2 writes behind (paused)
    step a
    > a: in east, west is catching up, 0 writes behind (paused)
    begin t a
    > t: began in east at version 4
    put t k6 5
    commit t
    > t: committed as version 5
    begin old a
    > old: began in east at version 5
    step a
    > a: in west, 1 old transaction still in east
    scan old
    > old: k1 = 2 (version 2)
    > old: k2 = 2 (version 2)
    > old: k4 = 2 (version 2)
    > old: k5 = 3 (version 3)
    > old: k6 = 5 (version 5)
    > old: rolled back
    > a: in west, east can be cleared
    """
  with_tenants("a", () => {
    expect_transcript(killed, exit_code: 137)
    expect_transcript(carried_on)
  })
}

test "a refusal lets the script commit, and a mistaken option doesn't" with scenarios {
  transcript = """
    clear a
    > a: refused, no move is under way
    pause a
    > a: refused, no move is under way
    move a east
    > a: refused, it's already in that store
    begin t a
    > t: began in east at version 0
    move a west paused
    > a: in east, copying version 0 to west, 0 records so far (paused)
    move a north
    > a: refused, its last move has to be cleared or canceled first
    clear a
    > a: refused, the move hasn't switched yet
    wait a
    > a: in east, west is catching up, 0 writes behind
    > a: in west, 1 old transaction still in east
    clear a
    > a: refused, old transactions are still running at the source
    move a north
    > a: refused, its last move has to be cleared or canceled first
    put t k v
    commit t
    > t: committed as version 1
    > a: in west, east can be cleared
    clear a
    > a: in west
    """
  with_tenants("a", () => {
    expect_transcript(transcript, exit_code: 1)
    mistaken = run_script("begin t a\nput t k lost\nmove a east batch=0\ncommit t")
    expect mistaken.exit_code == 2 and mistaken.stderr.contains("batch=0")
    expect mistaken.stdout == "t: began in west at version 1\n"
    expect run_script("begin t a\nget t k").stdout.contains("t: k = v (version 1)\n")
  })
}
