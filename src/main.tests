// The command, and transactions on a tenant that stays where it is.
import server/scenarios { CommandResult, check_all_or_nothing, check_concurrent, write_file }
import ./transcripts { expect_transcript, run_script }

fn with_tenant(scene: fn()) {
  scenarios.run(main, autostart: false, files: [("show", "begin r acme\nscan r")], () => {
    expect_transcript("create acme east\n> acme: created in east")
    scene()
  })
}

test "the first to commit wins, and only commits outlast a kill" with scenarios {
  with_tenant(() => {
    expect_transcript(
      transcript: """
        begin t1 acme
        > t1: began in east at version 0
        begin t2 acme
        > t2: began in east at version 0
        put t1 theme very dark
        get t1 theme
        > t1: theme = very dark (uncommitted)
        commit t1
        > t1: committed as version 1
        get t2 theme
        > t2: theme is not set
        put t2 theme light
        commit t2
        > t2: aborted, theme was changed in east
        begin t1 acme
        > t1: began in east at version 1
        delete t1 theme
        kill
        """,
      exit_code: 137,
    )
    expect_transcript("""
      begin r acme
      > r: began in east at version 1
      scan r
      > r: theme = very dark (version 1)
      > r: rolled back
      """)
  })
}

test "a tenant can't be created twice, even in another store" with scenarios {
  with_tenant(() => {
    expect_transcript("create acme west\n> acme: refused, it's already in east", exit_code: 1)
  })
}

test "a mistake stops the script before it can commit" with scenarios {
  (line, message) = each(
    ("pot t b 2", "this isn't a statement: pot t b 2"),
    ("put u b 2", "u isn't running"),
    ("begin t acme", "t is already running"),
    ("begin u nobody", "there's no tenant nobody"),
  )
  with_tenant(() => {
    expect run_script("begin t acme\nput t a 1\n{line}\ncommit t") == CommandResult {
      exit_code: 2,
      stdout: "t: began in east at version 0\n",
      stderr: "handover: line 3: {message}\n",
    }
  })
}

test "whatever fails, a commit is whole or isn't made" with scenarios {
  with_tenant(() => {
    check_all_or_nothing("data", "begin t acme\nput t a 1\nput t b 2\ncommit t", reads: [
      "data show",
    ])
  })
}

test "two runs at once act as if one ran after the other" with scenarios {
  with_tenant(() => {
    write_file("first", "begin t acme\nget t a\nput t a 1\ncommit t")
    write_file("second", "begin t acme\nget t a\nput t a 2\ncommit t")
    check_concurrent("data first", "data second", reads: ["data show"], busy: ["busy"])
  })
}
