// What needs a Session's private fields. session_vs_output_model.tests checks what it prints.
import io
import system { FakeDisk, FakeStdout, Stdout }
import ./fixtures { data_folder }

with Fs, Disk, FileInfo, FileControl = FakeDisk.new(), Stdout, Console = FakeStdout.new()

pub table Limits | kept_open: Int    | compaction_bytes: Int {
  usual          | tenants_kept_open | stores.usual_compaction_bytes
  tight          | 1                 | 1
}

pub fn start_session(limits: Limits) -> Session {
  root = Root { ..data_folder(), compaction_bytes: limits.compaction_bytes }
  Session { root, kept_open: limits.kept_open }
}

pub fn take_printed() -> Text {
  printed = Stdout.out.utf8_lossy()
  Stdout.out = []
  printed
}

pub fn run_line(edit session: Session, line: Str) -> Text {
  session.run(script.parse(line) else panic("the line has a statement"))
  take_printed()
}

test "idle tenants are closed, so that their files can't run out" {
  io.make_folders("data")
  var session = Session(data_folder())
  for number in 0..2 * tenants_kept_open {
    _ = run_line(edit session, "create tenant{number} east")
    expect session.tenants.size <= tenants_kept_open
  }
}
