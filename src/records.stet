// A tenant's records in memory, readable at any snapshot from `horizon` to `latest()`.
import sorted { Iter, SortedMap }
import ./history { History, Record, Version, is_written }

// The new value of each record that a transaction wrote, or none where it deleted one.
pub type Writes = Map<Text, Text?>

// Some of a snapshot's records, in order of key.
pub type Page = Map<Text, Record>

type Histories = SortedMap<Text, History>

pub type Records {
  by_key: Histories = SortedMap.new(),
  pub readonly horizon: Version,
  // The commits after the horizon. A move catches up from them, and they say which records have
  // versions to forget when the horizon advances.
  recent: List<Writes> = [],
}
  claim @by_key.is_valid() and @horizon + @recent.size <= 1 << 56
  claim every key: Text { last_changed(@by_key, key) <= @horizon + @recent.size }
  // Each recent commit leads from one snapshot to the next.
  claim every index, writes in @recent {
    every key: Text { follows(@by_key, key, writes, @horizon + index + 1) }
  }
  // A record has changed since a snapshot exactly when a later commit wrote it.
  claim every index, writes in @recent {
    every key: Text {
      (last_changed(@by_key, key) > @horizon + index)
        == (writes.has(key) or last_changed(@by_key, key) > @horizon + index + 1)
    }
  }

spec fn last_changed(by_key: Histories, key: Text) -> Int {
  if by_key.get(key) is some(changes) { changes.last_changed() } else { 0 }
}

spec fn record_at(by_key: Histories, key: Text, snapshot: Version) -> Record? {
  if by_key.get(key) is some(changes) { changes.at(snapshot) } else { none }
}

// The record at this version is what these writes make of the version before.
spec fn follows(by_key: Histories, key: Text, writes: Writes, version: Int) -> Bool {
  1 <= version <= 1 << 56 and match writes.get(key) {
    some(value) => is_written(record_at(by_key, key, version), value, version)
    none => record_at(by_key, key, version) == record_at(by_key, key, version - 1)
  }
}

// Starts with no records at this version. `load` fills in those that the snapshot had.
pub fn Records.new(snapshot: Version) -> Records { Records { horizon: snapshot } }

pub fn Records.latest(self) -> Version { @horizon + @recent.size }

pub fn Records.get(self, key: Text, snapshot: Version) -> Record? {
  (try @by_key.get(key)).at(snapshot)
}

pub fn Records.has_changed(self, key: Text, since: Version) -> Bool {
  @by_key.get(key) is some(changes) and changes.last_changed() > since
}

pub spec fn Records.follows(self, key: Text, writes: Writes, version: Int) -> Bool {
  follows(@by_key, key, writes, version)
}

pub fn Records.commits_after(self, version: Version) -> [Writes] {
  require @horizon <= version <= @latest()
  claim result.size == @latest() - version
  claim every index, writes in result {
    every key: Text { @follows(key, writes, version + index + 1) }
  }

  @recent[version - @horizon..]
}

pub spec fn is_after(key: Text, cursor: Text?) -> Bool {
  if cursor is some(last) { last < key } else { true }
}

// Returns the snapshot's first `limit` records whose keys come after `after`.
pub fn Records.page(self, snapshot: Version, after: Text?, limit: Int) -> Page {
  claim every key, record in result { @get(key, snapshot) == record }
  claim every key, _ in result {
    is_after(key, after) and key <= result.key_at(result.size - 1)
  }

  // It skips no record, up to its last one, or up to the end if it isn't full.
  claim every key: Text {
    if is_after(key, after) and (result.size < limit or any later, _ in result { key <= later }) {
      result.get(key) == @get(key, snapshot)
    }
  }

  var page = Page()
  entries = if after is some(key) { @by_key.iter().greater_than(key) } else { @by_key.iter() }
  for entry in entries {
    invariant _rest.is_valid() and not _rest.is_reversed()
    invariant every left in _rest.entries() { @by_key.get(left.key) == left.value }
    invariant every left in _rest.entries() { is_after(left.key, after) }
    invariant every key, record in page { @get(key, snapshot) == record }
    invariant every key, _ in page { is_after(key, after) and key <= page.key_at(page.size - 1) }
    invariant every key, _ in page {
      every left in _rest.entries() { key < left.key }
    }

    invariant every key: Text {
      if is_after(key, after) {
        page.get(key) == @get(key, snapshot) or any left in _rest.entries() { left.key == key }
      }
    }

    if page.size == limit { break }
    if entry.value.at(snapshot) is some(record) { page[entry.key] = record }
  }

  page
}

// Returns this snapshot's keys, in order. It goes through those of every snapshot.
pub fn Records.keys_at(self, snapshot: Version) -> List<Text> {
  @by_key.iter().filter_map((key, changes) => changes.at(snapshot).map(_ => key))
}

pub fn Records.key_count(self) -> Int { @by_key.size }

pub spec fn Records.has(self, key: Text) -> Bool { @by_key.has(key) }

pub fn Records.last_key(self) -> Text? {
  claim if result is some(last) { @has(last) }
  claim every key: Text {
    if @has(key) { result is some(last) and key <= last }
  }

  @by_key.last()?.key
}

// Adds a page of the snapshot that these records start from.
pub fn Records.load(edit self, page: Page) {
  require @latest() == @horizon
  require every _, record in page { record.version <= @horizon }
  claim @horizon == old @horizon and @latest() == @horizon
  claim every key: Text { @has(key) == ((old self).has(key) or page.has(key)) }
  claim every key: Text {
    @get(key, @horizon) == (page.get(key) else (old self).get(key, @horizon))
  }

  for key, record in page {
    invariant every other: Text {
      if page.has(other) and not _rest.has(other) {
        record_at(@by_key, other, @horizon) == page.get(other)
          and last_changed(@by_key, other) <= @horizon
      } else {
        @by_key.get(other) == (old @by_key).get(other)
      }
    }

    add_version(edit @by_key, key, record.version, record.value)
  }
}

pub fn Records.commit(edit self, take writes: Writes) {
  claim @horizon == old @horizon and @latest() == (old self).latest() + 1
  claim every key: Text {
    every snapshot in 0..@latest() {
      @get(key, snapshot) == (old self).get(key, snapshot)
        and @has_changed(key, snapshot)
          == ((old self).has_changed(key, snapshot) or (old writes).has(key))
    }
  }

  claim every key: Text { @follows(key, old writes, @latest()) }

  version: Version = @latest() + 1
  for key, value in writes {
    invariant @by_key.is_valid()
    invariant every other: Text {
      if writes.has(other) and not _rest.has(other) {
        last_changed(@by_key, other) == version and follows(@by_key, other, writes, version)
      } else {
        @by_key.get(other) == (old @by_key).get(other)
      }
    }

    invariant every other: Text {
      every snapshot in 0..version {
        record_at(@by_key, other, snapshot) == record_at(old @by_key, other, snapshot)
      }
    }

    add_version(edit @by_key, key, version, value)
  }

  @recent.push(writes)
}

// These records are the earlier ones, followed by these commits.
pub spec fn Records.extends(self, earlier: Records, commits: [Writes]) -> Bool {
  @horizon == earlier.horizon and @latest() == earlier.latest() + commits.size and every key: Text {
    every version in 0..=@latest() {
      if version <= earlier.latest() {
        @get(key, version) == earlier.get(key, version)
      } else {
        @follows(key, commits[version - earlier.latest() - 1], version)
      }
    }
  }
}

pub fn Records.commit_all(edit self, take commits: List<Writes>) {
  claim @extends(old self, old commits)
  claim if (old commits).is_empty() { identical(self, old self) }

  for index, writes in take commits {
    invariant @extends(old self, (old commits)[..index])

    @commit(writes)
  }
}

// These records are the source's, as they were at this copy's latest version.
pub spec fn Records.is_copy_of(self, source: Records) -> Bool {
  every key: Text { @get(key, @latest()) == source.get(key, @latest()) }
}

// Returns true if the other records have each of these keys as it is here, in that snapshot.
// `through` is the last key to compare.
pub fn Records.is_matched_by(self, other: Records, snapshot: Version, through: Text?) -> Bool {
  claim result == every key: Text {
    if @has(key) and (if through is some(last) { key <= last } else { true }) {
      @get(key, snapshot) == other.get(key, snapshot)
    }
  }

  entries = if through is some(last) { @by_key.iter().at_most(last) } else { @by_key.iter() }
  entries.all((key, changes) => changes.at(snapshot) == other.get(key, snapshot))
}

// Compares a whole snapshot in one pass, which is much faster than looking up each key.
pub fn Records.has_same_snapshot(self, other: Records, snapshot: Version) -> Bool {
  claim if result {
    every key: Text { @get(key, snapshot) == other.get(key, snapshot) }
  }

  var ours = @by_key.iter(), theirs = other.by_key.iter()
  loop {
    invariant is_part_of(ours, @by_key) and is_part_of(theirs, other.by_key)
    invariant every key: Text {
      @get(key, snapshot) == other.get(key, snapshot)
        or ((@get(key, snapshot) is none or is_left(ours, key))
          and (other.get(key, snapshot) is none or is_left(theirs, key)))
    }

    found = next_record(edit ours, snapshot)
    if found != next_record(edit theirs, snapshot) { return false }
    if found is none { return true }
  }
}

spec fn is_part_of(rest: Iter<Text, History>, by_key: Histories) -> Bool {
  rest.is_valid()
    and not rest.is_reversed()
    and every left in rest.entries() { by_key.get(left.key) == left.value }
}

spec fn is_left(rest: Iter<Text, History>, key: Text) -> Bool {
  any left in rest.entries() { left.key == key }
}

// Skips the keys that have no record in this snapshot.
fn next_record(edit rest: Iter<Text, History>, snapshot: Version) -> (Text, Record)? {
  claim every by_key: Histories {
    if is_part_of(old rest, by_key) {
      is_part_of(rest, by_key)
        and (if result is some((key, record)) { record_at(by_key, key, snapshot) == record })
        and every key: Text {
          if is_left(old rest, key) and record_at(by_key, key, snapshot) is not none {
            result is some(found) and (found.0 == key or is_left(rest, key))
          }
        }
    }
  }

  while rest.next() is some(entry) {
    invariant every by_key: Histories {
      if is_part_of(old rest, by_key) {
        is_part_of(rest, by_key) and every key: Text {
          if is_left(old rest, key) {
            is_left(rest, key) or record_at(by_key, key, snapshot) is none
          }
        }
      }
    }

    if entry.value.at(snapshot) is some(record) { return (entry.key, record) }
  }

  none
}

// Returns the commits that bring an earlier copy as far as the horizon, or none if the copy
// disagrees with these records. The real ones are forgotten, so each has just the writes that
// lasted, and the last has the deletions. The snapshots between them mustn't be read.
pub fn Records.bridge_from(self, earlier: Records) -> List<Writes>? {
  claim if result is some(commits) {
    commits.size == max(@horizon - earlier.latest(), 0)
      and if commits.is_empty() { earlier.is_copy_of(self) }
  }

  start = earlier.latest()
  if @horizon <= start {
    return if earlier.has_same_snapshot(self, start) { [] } else { none }
  }

  var commits = List.filled(@horizon - start, Writes())
  for entry in @by_key.iter() {
    record = entry.value.at(@horizon) else continue
    if record.version > start {
      commits[record.version - start - 1][entry.key] = record.value
    } else if earlier.get(entry.key, start) != record {
      return none
    }
  }

  for entry in earlier.by_key.iter() {
    if entry.value.at(start) is not none and @get(entry.key, @horizon) is none {
      commits[commits.size - 1][entry.key] = none
    }
  }

  commits
}

// A transaction that began at `since` would meet a conflict on this key, here or in the commits
// that only the source has.
pub spec fn Records.will_have_changed(self, source: Records, key: Text, since: Version) -> Bool {
  @has_changed(key, since) or source.has_changed(key, max(since, @latest()))
}

// From `start` on, these records have the source's snapshots, and give the same conflicts.
pub spec fn Records.mirrors(self, source: Records, start: Version) -> Bool {
  every key: Text {
    every version in start..=source.latest() {
      @will_have_changed(source, key, version) == source.has_changed(key, version)
        and if version <= @latest() { @get(key, version) == source.get(key, version) }
    }
  }
}

// Makes the source's next `count` commits.
pub fn Records.catch_up(edit self, source: Records, count: Size) {
  require source.horizon <= @latest() <= source.latest() - count
  claim @latest() == (old self).latest() + count
  claim @extends(old self, source.commits_after((old self).latest())[..count])
  claim if (old self).is_copy_of(source) {
    @is_copy_of(source) and @mirrors(source, (old self).latest())
  }

  claim every key: Text {
    every since: Version {
      @will_have_changed(source, key, since) == (old self).will_have_changed(source, key, since)
    }
  }

  backlog = source.commits_after(@latest())
  for index in 0..count {
    invariant @extends(old self, backlog[..index])
    invariant if (old self).is_copy_of(source) {
      @is_copy_of(source) and @mirrors(source, (old self).latest())
    }

    invariant every key: Text {
      every since: Version {
        @will_have_changed(source, key, since) == (old self).will_have_changed(source, key, since)
      }
    }

    @commit(backlog[index])
  }
}

// Gives up the snapshots that are older than `horizon`.
pub fn Records.forget_before(edit self, horizon: Version) {
  require @horizon <= horizon <= @latest()
  claim @horizon == horizon and @latest() == (old self).latest()
  claim every key: Text {
    every snapshot in horizon..=@latest() {
      @get(key, snapshot) == (old self).get(key, snapshot)
        and @has_changed(key, snapshot) == (old self).has_changed(key, snapshot)
    }
  }

  count = horizon - @horizon
  for writes in @recent[..count] {
    invariant @by_key.is_valid() and agree_from(horizon, @by_key, old @by_key)

    for key, _ in writes { forget_versions(edit @by_key, key, horizon) }
  }

  @recent.remove_range(0, count)
  @horizon = horizon
}

fn add_version(edit by_key: Histories, key: Text, version: Version, value: Text?) {
  proved require by_key.is_valid()
  claim by_key.is_valid() and by_key.has(key) and last_changed(by_key, key) == version
  claim every other: Text { other == key or by_key.get(other) == (old by_key).get(other) }
  claim every snapshot: Version {
    if snapshot < version {
      record_at(by_key, key, snapshot) == record_at(old by_key, key, snapshot)
    } else {
      is_written(record_at(by_key, key, snapshot), value, version)
    }
  }

  by_key.get_or_insert(key, History()).add(version, value)
}

fn forget_versions(edit by_key: Histories, key: Text, horizon: Version) {
  proved require by_key.is_valid()
  claim by_key.is_valid() and agree_from(horizon, by_key, old by_key)

  edit changes = by_key.get(key) else return
  changes.forget_before(horizon)
  if changes.is_empty() { _ = by_key.remove(key) }
}

spec fn agree_from(horizon: Version, a: Histories, b: Histories) -> Bool {
  every key: Text {
    max(last_changed(a, key), horizon) == max(last_changed(b, key), horizon)
      and every snapshot: Version {
        if snapshot >= horizon { record_at(a, key, snapshot) == record_at(b, key, snapshot) }
      }
  }
}
