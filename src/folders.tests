// Opens a tenant, or moves it, after someone has been in one of its folders. Whatever they put
// there is kept, and whatever a kill or a power cut left there alone is opened or removed.
import file_details
import io
import system { FakeDisk }
import ./fixtures { acme_in, create_acme, find_acme }
import ./journal
import ./pacing { Pace }
import ./recovery { OutOfReach }
import ./replica { Replica }
import ./roles { Plan }
import ./tenant { MoveFailed }

with Fs, Disk, FileInfo, FileControl = FakeDisk.new()

const folder: Path = "data/west/acme.handover"

// Begins a move's copy in west, with as large a first entry as there can be. It's stopped after
// this many changes to the disk.
fn begin_copy(changes: Int) {
  acme_in("west").create()
  Disk.power_loss_after = changes
  plan = Plan { from: "e".repeat(255), pace: Pace {} }
  _ = Replica.create(acme_in("west"), :copying(plan), 0) catch _ {}
}

// A copy's first entry is saved in fewer changes than this.
const enough_changes = 30

test "whatever a power cut leaves of a new copy is opened or removed, even after another" {
  _ = create_acme("east")
  Fs.garbles_torn_writes = true
  begin_copy(each(0..enough_changes))
  seed = each(0..4)
  Disk.restart(seed)

  Disk.power_loss_after = each(0, 2, 4, 8, 16)
  _ = find_acme() catch _ {}
  Disk.restart(seed + 1)

  _ = find_acme()
  expect not acme_in("west").exists() or Replica.open(acme_in("west")).role() is :copying(_)
}

test "a first entry that was cut off is removed, even if opening had set it aside" {
  begin_copy(enough_changes)
  Disk.restart(0)
  Fs.files["data/west/acme.handover/log.0"].truncate(100)
  _ = Replica.open(acme_in("west"))
  expect Fs.files.has("data/west/acme.handover/log.torn")
  expect find_acme() is none and not acme_in("west").exists()
}

type LogFile = Int where 0 <= it <= 1
type Changes = Int where 0 <= it <= enough_changes

// Each of these leaves something that the program didn't write.
type Meddling =
  | add_file(List<u8>)
  | add_folder
  | nest  // Everything goes one level down.
  | compress(LogFile)
  | overwrite(LogFile, from: u8)
  | link(LogFile)
  | link_folder

fn meddle(meddling: Meddling, number: Int) {
  match meddling {
    :add_file(contents) => io.save("{folder}/{number}.txt", contents)
    :add_folder => io.make_folders("{folder}/{number}")
    :nest => {
      io.rename(folder, "data/west/nested")
      io.make_folders(folder)
      io.rename("data/west/nested", "{folder}/backup")
    }
    :compress(file) => {
      io.remove("{folder}/log.{file}")
      io.save("{folder}/log.{file}.gz", "an archive")
    }
    :overwrite(file, from) => {
      log = take_log(file)
      io.save("{folder}/log.{file}", concat([log.first_items(from), "not a log\n".repeat(200)]))
    }
    :link(file) => {
      _ = take_log(file)
      file_details.make_symlink("nowhere", "{folder}/log.{file}")
    }
    :link_folder => if not io.exists("data/west/elsewhere") {
      io.rename(folder, "data/west/elsewhere")
      file_details.make_symlink("elsewhere", folder)
    }
  }
}

fn take_log(file: LogFile) -> List<u8> {
  log = io.read("{folder}/log.{file}") catch io.Error { reason: :missing, .. } { [] }
  io.remove("{folder}/log.{file}")
  log
}

// Returns the path of everything in the folder, with each file's contents.
fn inventory(path: Path, prefix: Str = "") -> Map<Text, List<u8>> {
  var found = Map<Text, List<u8>>()
  for entry in io.list(path) {
    inner: Path = "{path}/{entry.name}"
    name = "{prefix}{entry.name}"
    found[name] = if entry.stat.kind is :file { io.read(inner) } else { [] }
    if entry.stat.kind is :folder {
      for below, contents in inventory(inner, "{name}/") { found[below] = contents }
    }
  }

  found
}

fn meddle_with_copy(changes: Changes, meddlings: [Meddling]) -> Map<Text, List<u8>> {
  begin_copy(changes)
  Disk.restart(1)
  for number, meddling in meddlings { meddle(meddling, number) }
  inventory(folder)
}

// A saved log may be tidied as it's opened. Nothing else changes.
fn expect_kept(earlier: Map<Text, List<u8>>) {
  now = inventory(folder)
  if now == earlier { return }

  expect journal.peek(acme_in("west"))?.role is some(:copying(_))
  expect earlier.all((name, contents) => name is "log.0" | "log.1" or now.get(name) == contents)
}

test "opening a tenant keeps whatever the program didn't write" (
  changes: Changes,
  first: Meddling,
  others: List<Meddling>,
) {
  has_owner = each(false, true)
  if has_owner { _ = create_acme("east") }
  earlier = meddle_with_copy(changes, [first] + others.first_items(2))

  if has_owner {
    expect find_acme()?.move is some(:unusable(_))
  } else {
    expect find_acme() fails OutOfReach { .. } | recovery.Inconsistent { .. }
  }

  expect_kept(earlier)
}

test "a move doesn't take over a folder that was put in its way" (
  changes: Changes,
  meddling: Meddling,
) {
  var acme = create_acme("east")
  earlier = meddle_with_copy(changes, [meddling])
  expect acme.start_move("west", Pace {}) fails MoveFailed { .. }
  expect acme.move is :unusable(_)
  expect_kept(earlier)
}

test "a saved log opens beside other files, and without its spare" {
  _ = Replica.create(acme_in("west"), :owner, 7)
  meddle(each(Meddling.add_file([1]), :add_folder, :compress(1), :link_folder), 0)
  expect find_acme()?.owner.latest() == 7
}
