// handover FOLDER [SCRIPT]
import cli
import io
import system { Stdout }
import server/wal
import ./diagnostics { explain }
import ./journal
import ./recovery
import ./script { Mistake }
import ./session { Session }
import ./stores { Root }
import ./tenant

// The claims about what's saved and removed are on these functions, so nothing may go around them.
claim never uses wal.BlockingLog.append except [journal.append]
claim never uses wal.BlockingLog.checkpoint_if_due except [journal.Journal.compact_if_due]
claim never uses stores.Place.remove except [tenant.Tenant.remove_copy, recovery.open_copy]

// No copy is made in a store without first finding that it's open.
claim before stores.Place.create(place) inside Session.create, tenant.Tenant.start_move {
  last Root.is_closed(_, place.store) returned false
}

// Runs a script of transactions, and of moves that take a tenant from one store to another.
data Options {
  folder: cli.File,   // the data folder, which holds a folder for each store
  script: cli.File?,  // the script, if it isn't on standard input
}

Options is cli.Cli { folder as "FOLDER", script as "SCRIPT" }

table Ending      | code: u8 {
  success         | 0
  trouble         | 1
  mistake         | 2
  storage_failure | 3
}

fn run(options: Options, compaction_bytes: Int, edit line_number: Int) -> Ending {
  root = options.folder.path()
  input = io.reader_or_stdin(options.script?.path())
  io.make_folders(root)
  _lock = io.lock("{root}/", wait: 0s)

  var current = Session(Root { path: root, compaction_bytes })
  input.each_line(line => {
    line_number += 1
    if script.parse(line) is some(statement) { current.run(statement) }
    _ = Stdout.flush()  // Otherwise a kill would hide commits that were made.
  })

  current.finish()
  if current.has_trouble { :trouble } else { :success }
}

fn report(ending: Ending, message: Str) -> u8 {
  explain(system.unquoted_line(message))
  ending.code
}

// Tests pass a small `compaction_bytes`, so that a short script compacts its logs.
fn command(compaction_bytes: Int) -> u8 {
  options = cli.read<Options>("handover") catch e { return cli.report(e) }
  var line_number = 0
  ending = run(options, compaction_bytes, edit line_number) catch failure {
    if failure is Mistake(e) { return report(:mistake, "line {line_number}: {e.message}") }
    return report(:storage_failure, "{failure}")
  }

  ending.code
}

fn main() -> u8 { command(stores.usual_compaction_bytes) }
