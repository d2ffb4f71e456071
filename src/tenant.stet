// One customer's records and transactions.
import ./history { Version }
import ./replica { Replica, Seen }
import ./stores { Name }

pub type Outcome =
  | committed(Version)
  | read_only                         // It wrote nothing, so it needs no version.
  | conflict(key: Text, store: Name)  // It was aborted, as that store has a later change.

pub unique type Tenant { pub readonly owner: Replica, ends_since_sweep: Size = 0 }

pub fn Tenant.new(take owner: Replica) -> Tenant { Tenant { owner } }

pub fn Tenant.is_running(self, id: Str) -> Bool { @owner.running.has(id) }

pub fn Tenant.begin(edit self, id: Str) {
  require not @is_running(id)

  @owner.begin(id)
}

pub fn Tenant.get(self, id: Str, key: Text) -> Seen? {
  require @is_running(id)

  @owner.get(id, key)
}

pub fn Tenant.scan(self, id: Str) -> List<(Text, Seen)> {
  require @is_running(id)

  @owner.scan(id)
}

pub fn Tenant.write(edit self, id: Str, key: Text, take value: Text?) {
  require @is_running(id)

  @owner.write(id, key, value)
}

pub fn Tenant.rollback(edit self, id: Str) {
  require @is_running(id)

  _ = @owner.end(id)
  @sweep_if_due()
}

// Of two overlapping transactions that write one record, the first to commit wins.
pub fn Tenant.commit(edit self, id: Str) -> Outcome {
  require @is_running(id)

  conflict = @find_conflict(id)
  transaction = @owner.end(id)
  @sweep_if_due()
  if conflict is some((key, store)) { return :conflict(key, store) }
  if transaction.writes.is_empty() { return :read_only }

  @owner.commit(transaction.writes)
  :committed(@owner.latest())
}

fn Tenant.find_conflict(self, id: Str) -> (Text, Name)? {
  require @is_running(id)

  transaction = @owner.running[id]
  (try @owner.find_conflict(transaction.writes, since: transaction.snapshot), @owner.store())
}

// Forgets the versions that nothing needs. That looks at every running transaction, so it waits
// until as many have ended.
fn Tenant.sweep_if_due(edit self) {
  @ends_since_sweep += 1
  if @ends_since_sweep < @owner.running.size { return }

  @ends_since_sweep = 0
  @owner.forget_before(@owner.latest())
}
