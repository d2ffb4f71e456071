// One store's copy of a tenant, and the transactions that are running there. They have snapshot
// isolation: each reads the version at which it began, and keeps its writes until it commits.
import ./contents { Contents }
import ./history { Version }
import ./journal { Journal }
import ./listings { Listings }
import ./records { Page, Records, Writes }
import ./roles { Role, Standing }
import ./stores { Name, Place }

pub data Transaction { snapshot: Version, writes: Writes = Map() }

// A record as a transaction sees it. Its own writes have no version yet.
pub data Seen { value: Text, version: Version? }

pub fn Transaction.get(self, records: Records, key: Text) -> Seen? {
  if @writes.get(key) is some(written) { return Seen { value: try written, version: none } }
  record = try records.get(key, @snapshot)
  Seen { value: record.value, version: record.version }
}

// The owner's files were damaged, removed or replaced while the tenant was open.
pub data Unrestorable { tenant: Name, store: Name, reason: Text }

pub Unrestorable is Shown {
  fn text(self) -> Text {
    "{@tenant} keeps its other copy, since the files of its owner, {@store}, "
      + "couldn't restore it: {@reason}"
  }
}

pub unique type Replica {
  journal: Journal,
  pub readonly records: Records,
  pub readonly running: Map<Text, Transaction> = Map(),  // by id
  listings: Listings = Listings(),
}
  // The log says just what memory does, after every call, even one that failed.
  claim @journal.saved.holds(@records)
  // No snapshot is forgotten while a transaction reads it.
  claim every _, transaction in @running {
    @records.horizon <= transaction.snapshot <= @records.latest()
  }

pub fn Replica.create(take place: Place, take role: Role, snapshot: Version) -> Replica {
  Replica { journal: Journal.create(place, role, snapshot), records: Records(snapshot) }
}

pub fn Replica.open(take place: Place) -> Replica {
  (journal, records) = Journal.open(place)
  Replica { journal, records }
}

pub fn Replica.place(self) -> Place { @journal.place }
pub fn Replica.store(self) -> Name { @journal.place.store }
pub fn Replica.role(self) -> Role { @journal.role }
pub fn Replica.latest(self) -> Version { @records.latest() }

pub spec fn Replica.saved(self) -> Contents { @journal.saved }

// Memory has forgotten no snapshot that the log has.
pub spec fn Replica.has_whole_log(self) -> Bool { @records.horizon == @saved().snapshot }

pub fn Replica.standing(self) -> Standing {
  Standing { store: @store(), role: @role(), latest: @latest() }
}

// Reads the files afresh, and fails unless they'd restore this copy as the owner.
pub fn Replica.check_restorable(self) {
  claim if succeeds {
    any journal.read_back(place) returned found {
      identical(place, @place())
        and found.0 is :owner
        and found.1.latest() == @latest()
        and found.1.is_copy_of(@records)
    }
  }

  @check_files(:owner) catch e {
    fail Unrestorable { tenant: @place().tenant, store: @store(), reason: e.reason }
  }
}

// Reads the files afresh, and fails unless they'd restore this copy in that role.
pub fn Replica.check_files(self, expected: Role) {
  place = @place()
  (role, found) = journal.read_back(place)
  if role != expected {
    fail place.error(
      "they don't show it as the {if expected is :owner { "owner" } else { "source" }}"
    )
  }

  if found.latest() != @latest() {
    fail place.error("they're at version {found.latest()}, and not {@latest()}")
  }

  if not found.has_same_snapshot(@records, @latest()) {
    fail place.error("they hold different records")
  }
}

pub fn Replica.begin(edit self, id: Text) {
  require @role() is :owner and not @running.has(id)

  @running[id] = Transaction { snapshot: @latest() }
}

pub fn Replica.get(self, id: Text, key: Text) -> Seen? {
  require @running.has(id)

  @running[id].get(@records, key)
}

// Returns every record that the transaction sees, in order of key.
pub fn Replica.scan(edit self, id: Text) -> List<(Text, Seen)> {
  require @running.has(id)

  transaction = @running[id]
  var keys = @listings.keys_at(@records, transaction.snapshot) + transaction.writes.keys()
  keys.sort()
  keys.dedup()
  keys.filter_map(key => (key, try @get(id, key)))
}

pub fn Replica.write(edit self, id: Text, key: Text, take value: Text?) {
  require @running.has(id)

  @running[id].writes[key] = value
}

pub fn Replica.end(edit self, id: Text) -> Transaction {
  require @running.has(id)

  @running.swap_remove(id) else panic("the transaction is running")
}

// Returns the key of one of these writes whose record has changed here since that version.
pub fn Replica.find_conflict(self, writes: Writes, since: Version) -> Text? {
  claim if result is some(key) { writes.has(key) and @records.has_changed(key, since) }
  claim if result is none {
    every key, _ in writes { not @records.has_changed(key, since) }
  }

  for key, _ in writes {
    if @records.has_changed(key, since) { return key }
  }

  none
}

pub fn Replica.commit(edit self, take writes: Writes) {
  @journal.add_commits([writes])
  @records.commit(writes)
  proof contents.holds_with_commits(old @journal.saved, [old writes], @records)
  @journal.compact_if_due(@records)
}

// Adds a page of a move's snapshot.
pub fn Replica.load(edit self, page: Page) {
  proved require @has_whole_log()

  @journal.add_page(page)
  @records.load(page)
}

// Adds the next `count` of the commits that a move's source has made.
pub fn Replica.catch_up(edit self, source: Records, count: Size) {
  commits = source.commits_after(@latest())[..count]
  @journal.add_commits(commits)
  @records.catch_up(source, count)
  proof contents.holds_with_commits(old @journal.saved, commits, @records)
}

// Adds the commits that stand in for those which the owner has forgotten.
pub fn Replica.add_bridge(edit self, take commits: List<Writes>) {
  @journal.add_commits(commits)
  @records.commit_all(commits)
  proof contents.holds_with_commits(old @journal.saved, old commits, @records)
}

// The other store's transactions go on here, with the same snapshots and writes.
pub fn Replica.take_transactions(edit self, edit other: Replica) {
  proved require every _, transaction in other.running {
    @records.horizon <= transaction.snapshot <= @latest()
  }

  claim other.running.is_empty()
  claim every id: Text {
    identical(@running.get(id), (old other.running).get(id) else (old @running).get(id))
  }

  for id, transaction in other.running { @running[id] = transaction }
  other.running.clear()
}

pub fn Replica.set_role(edit self, role: Role) { @journal.set_role(role) }

// Forgets the snapshots before `needed`, except for those that transactions here are reading. It
// waits until that's at least half of them.
pub fn Replica.forget_before(edit self, needed: Version) {
  require @records.horizon <= needed <= @latest()
  claim @records.horizon <= needed and @latest() == (old self).latest()
  claim every key: Text {
    every snapshot in @records.horizon..=@latest() {
      @records.get(key, snapshot) == (old @records).get(key, snapshot)
        and @records.has_changed(key, snapshot) == (old @records).has_changed(key, snapshot)
    }
  }

  // Forgetting shifts every commit that's kept, so the commits that go have to pay for that.
  claim @records.horizon == old @records.horizon
    or @records.horizon - old @records.horizon >= @latest() - @records.horizon

  // Without transactions, no more commits are kept needlessly than are needed.
  claim if @running.is_empty() { needed - @records.horizon <= @latest() - needed }

  var horizon = needed
  for _, transaction in @running { horizon = min(horizon, transaction.snapshot) }
  if horizon - @records.horizon >= @latest() - horizon {
    @records.forget_before(horizon)
    @listings.forget_before(horizon)
  }
}
