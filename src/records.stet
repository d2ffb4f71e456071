// A tenant's records in memory, readable at any snapshot from `horizon` to `latest()`.
import sorted { SortedMap }
import ./history { History, Record, Version }

// The new value of each record that a transaction wrote, or none where it deleted one.
pub type Writes = Map<Text, Text?>

// Some of a snapshot's records, in order of key.
pub type Page = Map<Text, Record>

pub type Records {
  by_key: SortedMap<Text, History> = SortedMap.new(),
  pub readonly horizon: Version,
  // The commits after the horizon. A move catches up from them, and they say which records have
  // versions to forget when the horizon advances.
  recent: List<Writes> = [],
}

// Starts with no records at this version. `load` fills in those that the snapshot had.
pub fn Records.new(snapshot: Version) -> Records { Records { horizon: snapshot } }

pub fn Records.latest(self) -> Version { @horizon + @recent.size }

pub fn Records.get(self, key: Text, snapshot: Version) -> Record? {
  (try @by_key.get(key)).at(snapshot)
}

pub fn Records.has_changed(self, key: Text, since: Version) -> Bool {
  @by_key.get(key) is some(changes) and changes.last_changed() > since
}

pub fn Records.commits_after(self, version: Version) -> [Writes] {
  require @horizon <= version <= @latest()

  @recent[version - @horizon..]
}

// Returns the snapshot's first `limit` records whose keys come after `after`.
pub fn Records.page(self, snapshot: Version, after: Text?, limit: Int) -> Page {
  var page = Page()
  entries = if after is some(key) { @by_key.iter().greater_than(key) } else { @by_key.iter() }
  for entry in entries {
    if page.size == limit { break }
    if entry.value.at(snapshot) is some(record) { page[entry.key] = record }
  }

  page
}

// Returns the keys that any snapshot has, in order, and perhaps some deleted ones.
pub fn Records.keys(self) -> List<Text> { @by_key.keys() }

pub fn Records.key_count(self) -> Int { @by_key.size }

pub fn Records.last_key(self) -> Text? { @by_key.last()?.key }

// Adds a page of the snapshot that these records start from.
pub fn Records.load(edit self, page: Page) {
  for key, record in page {
    @by_key.get_or_insert(key, History()).add(record.version, record.value)
  }
}

pub fn Records.commit(edit self, take writes: Writes) {
  version = @latest() + 1
  for key, value in writes { @by_key.get_or_insert(key, History()).add(version, value) }
  @recent.push(writes)
}

// Gives up the snapshots that are older than `horizon`.
pub fn Records.forget_before(edit self, horizon: Version) {
  require @horizon <= horizon <= @latest()

  count = horizon - @horizon
  for writes in @recent[..count] {
    for key, _ in writes {
      edit changes = @by_key.get(key) else continue
      changes.forget_before(horizon)
      if changes.is_empty() { _ = @by_key.remove(key) }
    }
  }

  @recent.remove_range(0, count)
  @horizon = horizon
}
