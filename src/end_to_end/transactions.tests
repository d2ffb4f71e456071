// Transactions: what they see, which of them commit, and what outlasts a failure.
import server/scenarios { check_all_or_nothing }
import ./scenes { with_records, with_tenant, with_tenants }
import ./transcripts { expect_transcript, run_with_failure }

test "the first to commit wins, and only commits outlast a kill" with scenarios {
  with_tenant(() => {
    expect_transcript(
      transcript: """
        begin t1 acme
        > t1: began in east at version 0
        begin t2 acme
        > t2: began in east at version 0
        put t1 theme very dark
        get t1 theme
        > t1: theme = very dark (uncommitted)
        commit t1
        > t1: committed as version 1
        get t2 theme
        > t2: theme is not set
        put t2 theme light
        commit t2
        > t2: aborted, theme was changed in east
        begin t1 acme
        > t1: began in east at version 1
        delete t1 theme
        kill
        """,
      exit_code: 137,
    )
    expect_transcript("""
      begin r acme
      > r: began in east at version 1
      scan r
      > r: theme = very dark (version 1)
      > r: rolled back
      """)
  })
}

test "each transaction scans its own snapshot, as records come and go during a move"
    with scenarios {
  old_scans = """
    scan old
    > old: a = 1 (version 1)
    > old: b = 1 (version 1)
    > old: c = 1 (version 1)
    scan mid
    > mid: b = 1 (version 1)
    > mid: bb = y (version 2)
    > mid: c = 1 (version 1)
    """
  transcript = """
    begin old acme
    > old: began in east at version 1
    move acme west paused
    > acme: in east, copying version 1 to west, 0 records so far (paused)
    begin t acme
    > t: began in east at version 1
    delete t a
    put t bb y
    commit t
    > t: committed as version 2
    begin mid acme
    > mid: began in east at version 2
    begin t acme
    > t: began in east at version 2
    delete t b
    delete t bb
    put t a z
    commit t
    > t: committed as version 3
    begin new acme
    > new: began in east at version 3
    put new bb mine
    delete new c
    {old_scans}
    scan new
    > new: a = z (version 3)
    > new: bb = mine (uncommitted)
    wait acme
    > acme: in east, west is catching up, 5 writes behind
    > acme: in west, 3 old transactions still in east
    begin far acme
    > far: began in west at version 3
    delete far a
    commit far
    > far: committed as version 4
    cancel acme
    > acme: in east
    {old_scans}
    commit new
    > new: committed as version 5
    begin t acme
    > t: began in east at version 5
    scan t
    > t: bb = mine (version 5)
    put mid b late
    commit mid
    > mid: aborted, b was changed in east
    > old: rolled back
    > t: rolled back
    """
  with_records(() => expect_transcript(transcript))
}

test "whatever fails, a commit is whole or isn't made" with scenarios {
  with_tenant(() => {
    check_all_or_nothing("data", "begin t acme\nput t a 1\nput t b 2\ncommit t", reads: [
      "data show",
    ])
  })
}

test "a commit that can't be saved ends the run, and isn't reported" with scenarios {
  with_records(() => {
    ended = run_with_failure("begin t acme\nput t a 2", 0, "commit t\nstatus acme")
    expect ended.exit_code == 3 and ended.stdout == ""
  })
}

test "only writes conflict, and deleting a record that isn't set is a write" with scenarios {
  transcript = """
    # A comment and a blank line are passed over.

    begin x a
    > x: began in east at version 0
    begin y a
    > y: began in east at version 0
    begin r a
    > r: began in east at version 0
    get x two
    > x: two is not set
    get y one
    > y: one is not set
    put x one   dark  blue # not a comment{"  "}
    put y two 2
    get x one
    > x: one = dark  blue # not a comment (uncommitted)
    commit x
    > x: committed as version 1
    commit y
    > y: committed as version 2
    scan r
    commit r
    > r: committed with no writes
    begin x a
    > x: began in east at version 2
    begin y a
    > y: began in east at version 2
    delete x ghost
    put y ghost boo
    commit x
    > x: committed as version 3
    commit y
    > y: aborted, ghost was changed in east
    begin r a
    > r: began in east at version 3
    scan r
    > r: one = dark  blue # not a comment (version 1)
    > r: two = 2 (version 2)
    > r: rolled back
    """
  with_tenants("a", () => expect_transcript(transcript))
}
