// The files of one store's copy of a tenant: a log whose entries rebuild its role and its records.
// Each entry is saved whole or not at all, and is on the disk when the call that adds it returns.
part leftovers

import bytes { Bytes }
import error
import file_details
import io
import system { LogLevel, LogRecord }
import server/wal
import ./contents { Contents }
import ./history { Version }
import ./records { Page, Records, Writes, is_after }
import ./roles { Role, Standing }
import ./stores { Place, StoreError }

const log_name = "log"
const records_per_checkpoint_page = 1000

type Entry = start(role: Role, snapshot: Version) | page(Page) | commits(List<Writes>) | role(Role)

Entry is Bytes { is_saved = true }

// An entry's bytes decode to that entry.
claim every entry: Entry {
  bytes.is_copy(bytes.try_decode<Entry>(bytes.encode(entry)), entry)
}

fn no_entries() -> ProofOnly<Contents> { proof_only(contents.started(:blank, 0)) }

spec fn with_entry(log: Contents, entry: Entry) -> Contents {
  match entry {
    :start(role, snapshot) => contents.started(role, snapshot)
    :page(page) => log.with_page(page)
    :commits(commits) => log.with_commits(commits)
    :role(role) => Contents { ..log, role }
  }
}

// It's given a log's entries, in order.
trait Follower { apply(edit self, take entry: Entry) }

// Returns false if the bytes aren't an entry, which makes the library refuse the log.
fn decode_into<F: Follower>(edit follower: F, encoded: [u8]) -> Bool {
  follower.apply(bytes.try_decode<Entry>(encoded) else return false)
  true
}

// What has been rebuilt from the entries that were read so far.
type Replay { role: Role, records: Records, seen: ProofOnly<Contents> }
  claim @seen.role == @role and @seen.is_replayed_as(@records)

fn Replay.new() -> Replay {
  Replay { role: :blank, records: Records(0), seen: no_entries() }
}

Replay is Follower {
  fn apply(edit self, take entry: Entry) {
    claim identical(@seen, with_entry(old @seen, old entry))

    @seen = proof_only(with_entry(@seen, entry))
    match take entry {
      :start(role, snapshot) => (@role, @records) = (role, Records(snapshot))
      :page(page) => @records.load(page)
      :commits(commits) => {
        spec added = commits
        @records.commit_all(commits)
        proof contents.holds_with_commits(old @seen, added, @records)
      }
      :role(role) => @role = role
    }
  }
}

// Like a Replay, but it only counts the commits.
type Outline { role: Role, latest: Version, seen: ProofOnly<Contents> }
  claim @seen.role == @role and @seen.latest() == @latest

Outline is Follower {
  fn apply(edit self, take entry: Entry) {
    claim identical(@seen, with_entry(old @seen, old entry))

    @seen = proof_only(with_entry(@seen, entry))
    match entry {
      :start(role, snapshot) => (@role, @latest) = (role, snapshot)
      :page(_) => {}
      :commits(commits) => @latest += commits.size
      :role(role) => @role = role
    }
  }
}

// Returns what a copy says about itself, or none if it can't be read. Unlike opening, this never
// repairs the log, and works on a disk that can't be written.
pub fn peek(place: Place) -> Standing? {
  claim never uses files except [files.read]

  var outline = Outline { role: :blank, latest: 0, seen: no_entries() }
  wal.read(place.folder(), log_name, encoded => decode_into(edit outline, encoded)) catch _ {
    return none
  }

  Standing { store: place.store, role: outline.role, latest: outline.latest }
}

// Returns what the files would restore now. Like `peek`, it only reads, so the log may be open.
pub fn read_back(place: Place) -> (Role, Records) {
  claim never uses files except [files.read]

  if not place.exists() { fail place.error("the folder is gone") }
  var replay = Replay()
  wal.read(place.folder(), log_name, encoded => decode_into(edit replay, encoded)) catch e {
    fail place.error("{e}")
  }

  Replay { role, records, .. } = take replay
  (role, records)
}

pub unique type Journal {
  pub readonly place: Place,
  pub readonly role: Role,
  log: wal.BlockingLog,
  pub readonly saved: ProofOnly<Contents>,  // what the entries that the log has confirmed say
}
  claim @saved.role == @role

pub fn Journal.create(take place: Place, take role: Role, snapshot: Version) -> Journal {
  claim if succeeds {
    identical(result.saved, contents.started(old role, snapshot))
  }

  place.create()
  var log = open_log(place, _ => false), saved = no_entries()
  with Log = Silence {} { append(edit log, edit saved, place, :start(role, snapshot)) }
  Journal { place, role, log, saved }
}

pub fn Journal.open(take place: Place) -> (Journal, Records) {
  claim if succeeds { result.0.saved.is_replayed_as(result.1) }

  var replay = Replay()
  log = open_log(place, encoded => decode_into(edit replay, encoded))

  Replay { role, records, seen } = take replay
  (Journal { place, role, log, saved: seen }, records)
}

pub fn Journal.add_page(edit self, page: Page) {
  append(edit @log, edit @saved, @place, :page(page))
}

pub fn Journal.add_commits(edit self, commits: [Writes]) {
  append(edit @log, edit @saved, @place, :commits(commits))
}

pub fn Journal.set_role(edit self, role: Role) {
  append(edit @log, edit @saved, @place, :role(role))
  @role = role
}

// Once the log has grown enough, replaces it with just what `records` still holds.
pub fn Journal.compact_if_due(edit self, records: Records) {
  proved require @saved.holds(records)
  claim @saved.holds(records)

  var compaction = Compaction { role: copy @role, records, left: @saved }
  @log.checkpoint_if_due(put => compaction.write(put))
  @saved = compaction.left
}

// If a compaction fails or is killed, either the old log or the new one is left. The library
// doesn't say which, so the claim is proved of both, and callers may rely on nothing more.
type Compaction { role: Role, records: read Records, left: ProofOnly<Contents> }
  claim @left.role == @role and @left.holds(@records)

fn Compaction.write(edit self, put: fn([u8])) { @left = write_compacted(@role, @records, put) }

// Returns what the entries that it wrote say.
fn write_compacted(role: Role, records: Records, put: fn([u8])) -> ProofOnly<Contents> {
  claim result.role == role and result.holds(records)

  horizon = records.horizon
  var written = no_entries(), last_key: Text? = none
  put_entry(put, edit written, :start(role, horizon))
  loop {
    invariant written.role == role and written.snapshot == horizon and written.commits.is_empty()
    invariant every key: Text {
      written.get(key, horizon)
        == if is_after(key, last_key) { none } else { records.get(key, horizon) }
    }

    page = records.page(horizon, after: last_key, limit: records_per_checkpoint_page)
    if page.is_empty() { break }
    last_key = page.key_at(page.size - 1)
    put_entry(put, edit written, :page(page))
  }

  spec snapshot = written
  commits = records.commits_after(horizon)
  for index, writes in commits {
    invariant identical(written, snapshot.with_commits(commits[..index]))

    put_entry(put, edit written, :commits([writes]))
  }

  proof contents.holds_with_commits(snapshot, commits, records)
  written
}

fn put_entry(put: fn([u8]), edit written: ProofOnly<Contents>, entry: Entry) {
  put(bytes.encode(entry))
  written = proof_only(with_entry(written, entry))
}

fn open_log(place: Place, replay: fn([u8]) -> Bool) -> wal.BlockingLog {
  check_folder(place)
  var log = wal.open_blocking(place.folder(), log_name, replay) catch e { fail place.error("{e}") }
  log.set_checkpoint_size(place.root.compaction_bytes)

  // What was replayed might not survive a power cut, so no other store may act on it.
  if not log.is_ok() {
    fail place.error("the log can't be recovered, and the disk may be full")
  }

  log
}

fn append(edit log: wal.BlockingLog, edit saved: ProofOnly<Contents>, place: Place, entry: Entry) {
  // An entry counts as saved exactly when the log has confirmed its bytes, once.
  claim before wal.BlockingLog.append(_, encoded) { bytes.spells(encoded, entry) }
  claim wal.BlockingLog.append.calls.size == 1
  claim succeeds == (wal.BlockingLog.append returned _)
  claim identical(saved, if succeeds { with_entry(old saved, entry) } else { old saved })

  log.append(bytes.encode(entry)) catch e { fail place.error("{e}") }
  saved = proof_only(with_entry(saved, entry))
}

// The library warns at a log's first entry that the log is new, which `create` already knows.
type Silence {}

Silence is Log {
  fn line(self, _line: LogLine) {}
  fn record(self, _record: LogRecord) {}
  fn is_enabled(self, _level: LogLevel) -> Bool { false }
}
