// What a log's entries mean, for the claims about replaying them. None of this runs in the program.
import ./history { Record, Version }
import ./records { Page, Records, Writes }
import ./roles { Role }

// The latest role, the pages of one snapshot, and the commits since that snapshot.
pub spec data Contents { role: Role, snapshot: Version, pages: List<Page>, commits: List<Writes> }

pub spec fn started(role: Role, snapshot: Version) -> Contents {
  Contents { role, snapshot, pages: [], commits: [] }
}

pub spec fn Contents.with_page(self, page: Page) -> Contents {
  Contents { ..self, pages: @pages + [page] }
}

pub spec fn Contents.with_commits(self, commits: [Writes]) -> Contents {
  Contents { ..self, commits: @commits + commits }
}

pub spec fn Contents.latest(self) -> Int { @snapshot + @commits.size }

pub spec fn Contents.get(self, key: Text, version: Version) -> Record? {
  record_at(in_pages(@pages, key), @snapshot, @commits, key, version)
}

// The log has every snapshot that these records have, and no later commit.
pub spec fn Contents.holds(self, records: Records) -> Bool {
  opaque

  @snapshot <= records.horizon and @latest() == records.latest() and every key: Text {
    every version in records.horizon..=records.latest() {
      @get(key, version) == records.get(key, version)
    }
  }
}

// These records have all that the log does too, and no key that its pages didn't give them.
pub spec fn Contents.is_replayed_as(self, records: Records) -> Bool {
  @holds(records) and records.horizon == @snapshot and every key: Text {
    if @commits.is_empty() and records.has(key) { records.get(key, @snapshot) is not none }
  }
}

spec fn in_pages(pages: [Page], key: Text) -> Record? {
  (try pages.last()).get(key) else in_pages(pages[..pages.size - 1], key)
}

// A record is what the last commit to write it left, or else what it was at the snapshot.
spec fn record_at(
  first: Record?,
  snapshot: Version,
  commits: [Writes],
  key: Text,
  version: Version,
) -> Record? {
  if version <= snapshot { return first }
  if commits.get(version - snapshot - 1) is some(writes) and writes.get(key) is some(value) {
    return Record { value: try value, version }
  }

  record_at(first, snapshot, commits, key, version - 1)
}

// The log has these records' snapshots as far as it goes, and these commits lead to the rest.
pub spec fn Contents.lacks_only(self, commits: [Writes], records: Records) -> Bool {
  @snapshot <= records.horizon <= @latest()
    and @latest() + commits.size == records.latest()
    and every key: Text {
      every version in records.horizon..=records.latest() {
        if version <= @latest() {
          @get(key, version) == records.get(key, version)
        } else {
          records.follows(key, commits[version - @latest() - 1], version)
        }
      }
    }
}

pub proof fn holds_with_commits(log: Contents, commits: [Writes], records: Records) {
  require log.lacks_only(commits, records)
  claim log.with_commits(commits).holds(records)

  prove every key: Text {
    every version in records.horizon..=records.latest() {
      log.with_commits(commits).get(key, version) == records.get(key, version)
    }
  } by {
    agrees_with_commits(log, commits, records, key, version)
  }
}

proof fn agrees_with_commits(
  log: Contents,
  commits: [Writes],
  records: Records,
  key: Text,
  version: Version,
) {
  require log.lacks_only(commits, records) and records.horizon <= version <= records.latest()
  claim log.with_commits(commits).get(key, version) == records.get(key, version)
  decreases version

  if version <= log.latest() {
    commits_keep_the_past(log, commits, key, version)
  } else {
    agrees_with_commits(log, commits, records, key, version - 1)
  }
}

proof fn commits_keep_the_past(log: Contents, commits: [Writes], key: Text, version: Version) {
  require version <= log.latest()
  claim log.with_commits(commits).get(key, version) == log.get(key, version)
  decreases version

  if version > log.snapshot { commits_keep_the_past(log, commits, key, version - 1) }
}
