// The states in which these tests begin, and the checks and scripts that several subjects share.
import server/scenarios { run_command, write_file }
import /src/main { with_empty_folder }
import ./transcripts { expect_transcript, run_script }

// Creates these tenants in east, with no records.
pub fn with_tenants(names: Str, scene: fn()) {
  with_empty_folder(() => {
    expect run_script(names.words().map(name => "create {name} east").join("\n")).exit_code == 0
    scene()
  })
}

// acme is in east, with no records. The script in the file "show" scans it.
pub fn with_tenant(scene: fn(), compaction_bytes: Int? = none) {
  with_empty_folder(() => {
    write_file("show", "begin r acme\nscan r")
    expect_transcript("create acme east\n> acme: created in east")
    scene()
  }, compaction_bytes)
}

// acme is in east at version 1, with the records a, b and c.
pub fn with_records(scene: fn(), compaction_bytes: Int? = none) {
  with_tenant(() => {
    expect run_script("begin t acme\nput t a 1\nput t b 1\nput t c 1\ncommit t").exit_code == 0
    scene()
  }, compaction_bytes)
}

// Like `with_records`, but a log is compacted once it has grown by 500 bytes.
pub fn with_small_logs(scene: fn()) { with_records(scene, compaction_bytes: 500) }

// Returns acme's records, as a new run finds them.
pub fn saved_records() -> Text {
  lines = run_command("data show").stdout.lines().filter(line => line.contains(" = "))
  lines.map(line => line.trim_prefix("r: ")).join(", ")
}

pub fn expect_closed(store: Str) {
  expect_transcript("create probe {store}\n> probe: refused, {store} is closed", exit_code: 1)
}

pub const first_records = "a = 1 (version 1), b = 1 (version 1), c = 1 (version 1)"

pub const second_commit = "begin t acme\nput t a 2\ncommit t"

// Makes t's commit large enough to compact a small log, and changes no record.
pub const padding = "delete t {"long-key".repeat(100)}"

// Creates more tenants than a run keeps open, so that the idle ones are closed.
pub const many_others = List.filled_by(40, number => "create tenant{number} north").join("\n")

// Gives t enough records that a move with batch=1 outlasts `many_others`.
pub const many_puts = List.filled_by(50, number => "put t key{number} 1").join("\n")
