// One customer's records and transactions, and the move that takes them to another store.
//
// Until the switch, the destination is only a copy, and every transaction runs at the source. After
// it, new transactions begin at the destination. Old ones go on reading at the source, and their
// commits are checked in both stores and saved at the destination. The source's records only change
// again if the move is canceled, which brings it the destination's commits and transactions.
part tenant_terms

import ./history { Record, Version, is_written }
import ./journal { Journal }
import ./pacing { Pace }
import ./records { Writes }
import ./refusals { Refusal }
import ./replica { Replica, Seen, Transaction }
import ./roles { Plan }
import ./stores { Name, Place, Root, StoreClosed, StoreError }
import ./transfer

pub type Move =
  | idle
  | sending(destination: Replica)
  | draining(source: Replica)  // It has switched, and the source finishes its old transactions.
  // The source owns the tenant again. The call that leads here goes on to remove the destination.
  | canceled(destination: Replica)
  | unusable(Place)  // It can't be read or built on, and may not be there. It can only be cleared.

pub type Outcome =
  | committed(Version)
  | read_only                         // It wrote nothing, so it needs no version.
  | conflict(key: Text, store: Name)  // It was aborted, as that store has a later change.

// A store other than the owner failed, so transactions can go on. After a plain StoreError they
// can't, because it isn't known what the owner has saved until the tenant is opened again.
pub data MoveFailed { cause: StoreError }

pub unique type Tenant {
  pub readonly owner: Replica,
  pub readonly move: Move,
  more_unusable: List<Place>,  // each takes its turn in `move`, once that would be idle
  ends_since_sweep: Size = 0,
}
  claim fits(@owner, @move)
  claim is_copy_right(@owner, @move)
  // No move can start, and make a third copy, while another store may have one.
  claim if @move is :idle { @more_unusable.is_empty() }
  // Nothing that a move does, even if it fails, ends a transaction, changes what it sees or has
  // written, or gives it a conflict.
  claim every pub method except [begin, write, rollback, commit] {
    every id: Text {
      every key: Text { @view(id, key) == (old self).view(id, key) }
    }
  }
  claim every pub method except [start_move, advance_move, cancel_move] {
    (@move is :sending(_)) == (old @move is :sending(_))
  }
  // Only a commit changes what a new transaction would see, and a switch doesn't.
  claim every pub method except [commit] {
    every key: Text { @current(key) == (old self).current(key) }
  }
  // Wherever a failed write stops a call, even halfway through the switch, the two stores' roles
  // name one owner.
  claim every pub method {
    if (old self).is_accepting() and (old self).has_one_owner() { @has_one_owner() }
  }

// `unusable` has the places that couldn't be read, any of which may have a copy.
pub fn Tenant.new(
  take owner: Replica,
  take move: Move = :idle,
  take unusable: List<Place> = [],
) -> Tenant {
  proved require fits(owner, move) and is_copy_right(owner, move)

  if move is :idle { move = next_unusable(edit unusable) }
  Tenant { owner, move, more_unusable: unusable }
}

fn next_unusable(edit waiting: List<Place>) -> Move {
  if waiting.is_empty() { :idle } else { :unusable(waiting.remove(0)) }
}

pub fn Tenant.is_running(self, id: Text) -> Bool { @home(id).running.has(id) }

pub fn Tenant.has_transactions(self) -> Bool {
  @owner.running.size > 0 or (@move is :draining(source) and source.running.size > 0)
}

// A store that couldn't be read counts as having one.
pub fn Tenant.has_copy_in(self, store: Name) -> Bool {
  if @owner.store() == store or @more_unusable.any(place => place.store == store) { return true }
  match @move {
    :idle => false
    :sending(other) | :draining(other) | :canceled(other) => other.store() == store
    :unusable(place) => place.store == store
  }
}

pub fn Tenant.begin(edit self, id: Text) {
  require not @is_running(id)
  claim @leaves_others_alone(old self, id) and @owner.running.has(id)
  claim every key: Text {
    @view(id, key) is some(view)
      and view.seen?.value == @current(key)?.value
      and not view.is_written
      and not view.is_overtaken
  }

  @owner.begin(id)
}

pub fn Tenant.get(self, id: Text, key: Text) -> Seen? {
  require @is_running(id)
  claim @view(id, key) is some(view) and result == view.seen

  @home(id).get(id, key)
}

pub fn Tenant.scan(edit self, id: Text) -> List<(Text, Seen)> {
  require @is_running(id)

  @home(id).scan(id)
}

pub fn Tenant.write(edit self, id: Text, key: Text, take value: Text?) {
  require @is_running(id)
  claim @leaves_others_alone(old self, id) and @has_written(id, key)
  claim @view(id, key)?.seen?.value == old value
  claim every other: Text {
    @view(id, other)?.is_overtaken == (old self).view(id, other)?.is_overtaken
  }

  claim every other: Text {
    other == key or @view(id, other) == (old self).view(id, other)
  }

  @home(id).write(id, key, value)
}

pub fn Tenant.rollback(edit self, id: Text) {
  require @is_running(id)
  claim @leaves_others_alone(old self, id) and not @is_running(id)

  _ = @end(id)
}

// Of two overlapping transactions that write one record, the first to commit wins.
pub fn Tenant.commit(edit self, id: Text) -> Outcome {
  require @is_running(id)
  claim every other: Text {
    @is_running(other) == (other != id and (old self).is_running(other))
  }

  claim if fails {
    Journal.add_commits failed and @leaves_others_alone(old self, id)
  }

  claim if succeeds and result is :read_only {
    every key: Text { not (old self).has_written(id, key) }
  }

  // It's aborted if, and only if, it wrote a record on which it has been overtaken.
  claim if succeeds {
    if result is :conflict(key, _) {
      (old self).has_clash(id, key)
    } else {
      every key: Text { not (old self).has_clash(id, key) }
    }
  }

  // A commit overtakes every other running transaction, in either store, on just the records that
  // it wrote. It doesn't change what they see.
  claim if succeeds and result is :committed(_) {
    every other: Text {
      every key: Text {
        other == id
          or @view(other, key)
            == overtaken_if((old self).has_written(id, key), (old self).view(other, key))
      }
    }
  }

  claim if succeeds and result is not :committed(_) {
    @leaves_others_alone(old self, id)
      and every key: Text { @current(key) == (old self).current(key) }
  }

  // New transactions then see all of its writes, and every other record as it was.
  claim if succeeds and result is :committed(version) {
    every key: Text {
      if (old self).has_written(id, key) {
        is_written(@current(key), (old self).view(id, key)?.seen?.value, version)
      } else {
        @current(key) == (old self).current(key)
      }
    }
  }

  conflict = @find_conflict(id)
  transaction = @end(id)
  if conflict is some((key, store)) { return :conflict(key, store) }
  if transaction.writes.is_empty() { return :read_only }

  @publish(transaction.writes)
  :committed(@owner.latest())
}

// `commit` is split into this and `publish` so that its proof stays quick.
fn Tenant.end(edit self, id: Text) -> Transaction {
  require @is_running(id)
  claim @leaves_others_alone(old self, id) and not @is_running(id)
  claim every key: Text {
    @current(key) == (old self).current(key)
      and result.writes.has(key) == (old self).has_written(id, key)
      and if result.writes.get(key) is some(value) {
        (old self).view(id, key)?.seen?.value == value
      }
  }

  transaction = @home(id).end(id)
  @sweep_if_due()
  transaction
}

fn Tenant.publish(edit self, take writes: Writes) {
  claim every id: Text {
    every key: Text {
      @view(id, key) == overtaken_if(succeeds and (old writes).has(key), (old self).view(id, key))
    }
  }

  claim if succeeds {
    every key: Text {
      match (old writes).get(key) {
        some(value) => is_written(@current(key), value, @owner.latest())
        none => @current(key) == (old self).current(key)
      }
    }
  }

  @owner.commit(writes)
}

pub fn Tenant.start_move(edit self, store: Name, pace: Pace) {
  @check_no_unusable_copy()
  if @move is not :idle { fail Refusal.unfinished_move }
  if store == @owner.store() { fail Refusal.already_there }
  @check_open(store)

  place = Place { ..@owner.place(), store }
  plan = Plan { from: @owner.store(), pace }
  destination = Replica.create(place, :copying(plan), @owner.latest()) catch cause {
    may_have_copy = (place.is_listed() and place.exists()) catch _ { true }
    if may_have_copy { @move = :unusable(place) }
    fail MoveFailed { cause }
  }

  @move = :sending(destination)
}

// Fails unless the store may receive this tenant.
pub fn Tenant.check_open(self, store: Name) {
  @owner.place().root.check_open(store) catch failure {
    match failure {
      StoreClosed(closed) => fail Refusal.store_closed(closed)
      StoreError(cause) => fail MoveFailed { cause }
    }
  }
}

pub fn Tenant.check_no_unusable_copy(self) {
  if @move is :unusable(place) { fail Refusal.unusable_copy(place.store) }
}

pub fn Tenant.check_sending(self) {
  match @move {
    :sending(_) => {}
    :draining(_) => fail Refusal.has_switched
    :idle | :canceled(_) | :unusable(_) => fail Refusal.no_move
  }
}

// Sends one batch, and switches if the lag was small enough.
pub fn Tenant.advance_move(edit self) {
  claim if succeeds and (old self).is_accepting() { @is_accepting() }
  claim if succeeds and old @move is :sending(copied) {
    (@move is :draining(_)) == transfer.is_near_enough((old self).owner.records, copied)
  }

  :sending(destination) = edit @move else panic("only a move that's sending advances")
  place = destination.place()
  is_caught_up = transfer.advance(@owner.records, edit destination) catch cause {
    @move = :unusable(place)
    fail MoveFailed { cause }
  }

  if is_caught_up { @switch(to: place.store) }
}

// The source's entry decides the switch. It comes first, so that there are never two owners. If a
// kill comes before the destination's entry, recovery adds that.
fn Tenant.switch(edit self, to: Name) {
  proved require @move is :sending(copied)
    and copied.store() == to
    and copied.role() is :catching_up(_)
    and copied.latest() == @owner.latest()
  claim if succeeds { @is_accepting() }
  claim if (old self).is_accepting() and (old self).has_one_owner() { @has_one_owner() }

  @owner.set_role(:retired(to))
  :sending(destination) =
    replace(edit @move, :idle) else panic("only a move that's sending switches")
  @move = :draining(replace(edit @owner, destination))
  @owner.set_role(:owner)
}

// Removes the destination's copy. After the switch, the source first becomes the owner again.
pub fn Tenant.cancel_move(edit self) {
  claim if succeeds and old @move is :draining(source) {
    @owner.store() == source.store() and @is_accepting() and @move is :idle | :unusable(_)
  }

  // Only a copy that's known to be the move's destination is removed, and so never its source.
  claim before Place.remove(removed) { (old self).destination() == removed.store }
  claim if old @move is :unusable(_) { fails Refusal.unusable_copy(_) }

  // A refusal changes nothing.
  claim if fails Refusal(_) {
    identical(self, old self)
      and Journal.add_commits never called
      and Journal.set_role never called
      and Place.remove never called
  }

  // A closed store doesn't get the tenant back.
  claim before Tenant.switch_back(_, to) { last Root.is_closed(_, to) returned false }

  @check_no_unusable_copy()
  if @move is :draining(source) {
    store = source.store()
    bridge = @plan_return()

    // allow(slow-guard): It looks at each running transaction once, as `switch_back` does anyway.
    @update_source(bridge)
    @switch_back(to: store)
  }

  :sending(destination) | :canceled(destination) = @move else fail Refusal.no_move
  @remove_copy(destination.place())
}

// Makes every refusal, before anything is written. Returns the source's bridge to the commits that
// the owner still has.
fn Tenant.plan_return(self) -> List<Writes> {
  :draining(source) = @move else panic("only a move that has switched returns")
  @check_open(source.store())
  source.check_files(source.role()) catch cause { fail Refusal.source_lost(cause) }
  @owner.records.bridge_from(source.records) else fail Refusal.source_disagrees
}

// Gives the source the commits that were made since the switch. It stays retired, so a failure or a
// kill leaves the move as it was.
fn Tenant.update_source(edit self, take bridge: List<Writes>) {
  proved require @move is :draining(retired) and transfer.reaches(@owner.records, retired, bridge)

  // Only a cancel takes the source past these snapshots, and it then succeeds or ends the run.
  require @move is :draining(behind)
    and every _, transaction in @owner.running { behind.latest() <= transaction.snapshot }
  claim every id: Text {
    every key: Text { @view(id, key) == (old self).view(id, key) }
  }

  claim identical(@owner, old @owner)
  claim @move is :draining(updated)
    and old @move is :draining(earlier)
    and updated.store() == earlier.store()
    and updated.role() == earlier.role()
    and if succeeds { can_take_over(@owner, updated) }

  :draining(source) = edit @move else panic("only a move that has switched returns")
  {
    _ = @owner.place().exists()  // This fails if its store is away, and mustn't be written.
    transfer.send_back(@owner.records, edit source, bridge)
  } catch cause {
    fail MoveFailed { cause }
  }
}

// As in `switch`, the owner gives way first. Its entry decides the cancel, and recovery does
// whatever a kill leaves undone.
fn Tenant.switch_back(edit self, to: Name) {
  proved require @move is :draining(updated)
    and updated.store() == to
    and can_take_over(@owner, updated)
  claim if succeeds {
    @is_accepting()
      and @owner.store() == to
      and @move is :canceled(destination)
      and destination.store() == (old self).owner.store()
  }

  claim if (old self).is_accepting() { @has_one_owner() }
  claim @move is :draining(_) | :canceled(_)
  claim every key: Text { @current(key) == (old self).current(key) }
  claim every id: Text {
    every key: Text { @view(id, key) == (old self).view(id, key) }
  }

  @owner.set_role(:canceled(to))
  :draining(retired) =
    replace(edit @move, :idle) else panic("only a move that has switched returns")
  var destination = replace(edit @owner, retired)
  @owner.take_transactions(edit destination)
  @move = :canceled(destination)
  @owner.set_role(:owner)
}

pub fn Tenant.can_clear_source(self) -> Bool {
  claim result
    == (@move is :draining(_) and every id: Text { @is_running(id) == @owner.running.has(id) })

  @move is :draining(source) and source.running.is_empty()
}

// Removes the source's copy, or an unusable one.
pub fn Tenant.clear(edit self) {
  match @move {
    :idle | :canceled(_) => fail Refusal.no_move
    :sending(_) => fail Refusal.has_not_switched
    :draining(source) if @can_clear_source() => @remove_copy(source.place())
    :draining(_) => fail Refusal.source_in_use
    :unusable(place) => @remove_copy(place)
  }
}

fn Tenant.remove_copy(edit self, place: Place) {
  claim before Place.remove(removed) {
    any Place.check_apart_from(checked, owner) returned _ {
      identical(checked, removed) and identical(owner, (old self).owner.place())
    }
  }

  claim before Place.remove(_) {
    any Replica.check_restorable(owner) returned _ { identical(owner, (old self).owner) }
  }

  is_unchecked = @move is :unusable(_)
  @move = :unusable(place)  // This frees the copy's memory before the owner's files are read.
  @owner.check_restorable()
  {
    place.check_apart_from(@owner.place())

    // Its store may have come back since the tenant was opened.
    if is_unchecked and place.exists() and journal.peek(place) is some(found) {
      roles.check_not_behind(place.tenant, @owner.standing(), [found])
    }

    place.remove()
  } catch StoreError(cause) {
    fail MoveFailed { cause }
  }

  @move = next_unusable(edit @more_unusable)
}

// Returns the store where this transaction runs.
fn Tenant.home(self, id: Text) -> edit Replica {
  if edit @move is :draining(source) and source.running.has(id) { return source }
  @owner
}

fn Tenant.find_conflict(self, id: Text) -> (Text, Name)? {
  require @is_running(id)
  claim if result is some((key, _)) {
    @has_clash(id, key)
  } else {
    every key: Text { not @has_clash(id, key) }
  }

  home = @home(id)
  transaction = home.running[id]
  if home.find_conflict(transaction.writes, since: transaction.snapshot) is some(key) {
    return (key, home.store())
  }

  if @owner.running.has(id) { return none }

  // The source knows the commits up to the switch, and the destination knows those since.
  (try @owner.find_conflict(transaction.writes, since: home.latest()), @owner.store())
}

// Forgets the versions that nothing needs. That looks at every running transaction, so it waits
// until as many have ended.
fn Tenant.sweep_if_due(edit self) {
  claim every id: Text {
    every key: Text { @view(id, key) == (old self).view(id, key) }
  }

  @ends_since_sweep += 1
  if @ends_since_sweep < @owner.running.size { return }

  @ends_since_sweep = 0
  @owner.forget_before(@oldest_needed_by_move())
}

fn Tenant.oldest_needed_by_move(self) -> Version {
  match @move {
    :sending(destination) => destination.latest()
    :draining(source) if not source.running.is_empty() => source.latest()
    :draining(_) | :idle | :canceled(_) | :unusable(_) => @owner.latest()
  }
}
