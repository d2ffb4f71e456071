// Damages the owner's files while the tenant is open, and then removes its other copy. Either that
// copy is kept, or the next run finds every record.
import io
import system { FakeDisk }
import ./fixtures { create_acme, open_acme, save }
import ./pacing { Pace }
import ./refusals { Refusal }
import ./replica { Unrestorable }
import ./stores { Root }
import ./tenant { Tenant }

with Fs, Disk, FileInfo, FileControl = FakeDisk.new()

// What the copy in east is. The owner is in west.
type Other = source | destination | unusable

fn with_two_copies(other: Other) -> Tenant {
  (from, to) = if other is :source { ("east", "west") } else { ("west", "east") }
  var acme = create_acme(from)
  save(edit acme, "a b", "first")
  acme.start_move(to, Pace {})
  acme.advance_move()
  if other is :source { acme.advance_move() }
  if other is :unusable {
    Fs.failing_changes = [0]
    expect acme.advance_move() fails _
  }

  save(edit acme, "c", "second")
  acme
}

fn remove_other(edit acme: Tenant) {
  if acme.move is :sending(_) { acme.cancel_move() } else { acme.clear() }
}

const owner_log = "data/west/acme.handover/log.0"
const other_log = "data/east/acme.handover/log.0"

fn expect_kept(edit acme: Tenant, reason: Str) {
  kept = copy Fs.files[other_log]
  var found: Unrestorable? = none
  remove_other(edit acme) catch Unrestorable(e) { found = e }
  expect found == Unrestorable { tenant: "acme", store: "west", reason }
  expect Fs.files[other_log] == kept
}

test "a copy is kept if the owner's folder is gone" {
  var acme = with_two_copies(each(Other.all))
  io.remove_tree(if each(false, true) { "data/west" } else { "data/west/acme.handover" })
  expect_kept(edit acme, "the folder is gone")
}

test "a copy is kept if the owner's log lacks a commit" {
  var acme = with_two_copies(each(Other.all))
  backup = copy Fs.files[owner_log]
  save(edit acme, "a", "third")
  io.save(owner_log, backup)
  expect_kept(edit acme, "they're at version 2, and not 3")
}

test "a copy is kept if the owner's log has a record too few, too many or changed" {
  var acme = with_two_copies(each(Other.all)), twin = create_acme("west", Root { path: "twin" })
  (keys, value) = each(("a", "first"), ("a b d", "first"), ("a b", "changed"))
  save(edit twin, keys, value)
  save(edit twin, "c", "second")
  io.copy_file("twin/west/acme.handover/log.0", owner_log)
  expect_kept(edit acme, "they hold different records")
}

test "a source is kept if the owner's log is from before the switch" {
  var acme = create_acme("east")
  acme.start_move("west", Pace {})
  acme.advance_move()
  backup = copy Fs.files[owner_log]
  acme.advance_move()
  io.save(owner_log, backup)
  expect_kept(edit acme, "they don't show it as the owner")
}

type LogFile = Int where 0 <= it <= 1
type Damage = remove | cut(u16) | flip(at: u16) | add(List<u8>)

fn inflict(damage: Damage, file: LogFile, store: Str = "west") {
  path: Path = "data/{store}/acme.handover/log.{file}"
  if damage is :remove { return io.remove(path) }

  edit log = Fs.files.get("data/{store}/acme.handover/log.{file}") else return
  match damage {
    :cut(size) => log.truncate(size % (log.size + 1))
    :flip(at) => if not log.is_empty() { log[at % log.size] ^= 1 }
    :add(junk) => log.extend(junk)
    :remove => {}
  }
}

test "no damage to the owner's files lets the only good copy go" (
  other: Other,
  damages: List<(Damage, LogFile)>,
) {
  var acme = with_two_copies(other)
  acme.begin("before")
  (records, kept) = (acme.scan("before"), copy Fs.files[other_log])
  for (damage, file) in damages { inflict(damage, file) }

  remove_other(edit acme) catch Unrestorable(_) {
    expect not damages.is_empty() and Fs.files[other_log] == kept
    return
  }

  _ = take acme
  var reopened = open_acme()
  reopened.begin("after")
  expect reopened.scan("after") == records and not Fs.files.has(other_log)
}

test "no damage to the source's files lets a cancel lose a record" (
  damages: List<(Damage, LogFile)>,
) {
  var acme = with_two_copies(:source)
  acme.begin("before")
  records = acme.scan("before")
  for (damage, file) in damages { inflict(damage, file, store: "east") }

  files = copy Fs.files
  acme.cancel_move() catch failure {
    expect not damages.is_empty() and Fs.files[owner_log] == files[owner_log]
    if failure is Refusal(:source_lost(_)) { expect Fs.files == files }
    acme.clear()  // A log that has lost its end may show the source as a second owner.
  }

  expect acme.scan("before") == records
  _ = take acme
  var reopened = open_acme()
  reopened.begin("after")
  expect reopened.scan("after") == records
}
