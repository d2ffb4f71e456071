// The terms in which a Tenant's claims are stated. None of this runs in the program.
part of tenant

// The owner still has every version that the move needs, and a transaction runs in only one store.
pub spec fn fits(owner: Replica, move: Move) -> Bool {
  match move {
    :sending(destination) => {
      destination.role().source() is not none
        and destination.running.is_empty()
        and destination.has_whole_log()
        and owner.records.horizon <= destination.latest() <= owner.latest()
    }
    :draining(source) => {
      source.role() is :retired(_)
        and source.latest() <= owner.latest()
        and (source.running.is_empty() or owner.records.horizon <= source.latest())
        and every id, _ in source.running { not owner.running.has(id) }
    }
    :canceled(destination) => {
      destination.role() is :canceled(_)
        and destination.latest() <= owner.latest()
        and destination.running.is_empty()
    }
    :idle | :unusable(_) => true
  }
}

// A move only ever builds on a copy that agrees with its source.
pub spec fn is_copy_right(owner: Replica, move: Move) -> Bool {
  if move is :sending(destination) {
    transfer.is_faithful(owner.records, destination)
  } else {
    true
  }
}

// The source has the owner's records, and each of the owner's transactions could go on there.
spec fn can_take_over(owner: Replica, source: Replica) -> Bool {
  source.latest() == owner.latest()
    and source.records.is_copy_of(owner.records)
    and every _, transaction in owner.running {
      source.records.horizon <= transaction.snapshot and every key: Text {
        source.records.get(key, transaction.snapshot)
            == owner.records.get(key, transaction.snapshot)
          and source.records.has_changed(key, transaction.snapshot)
            == owner.records.has_changed(key, transaction.snapshot)
      }
    }
}

// One record, from the side of one running transaction. The claims on `begin` and `commit` say that
// it's overtaken exactly when an overlapping transaction has committed a write to it.
pub spec data View { seen: Seen?, is_written: Bool, is_overtaken: Bool }

pub spec fn Tenant.view(self, id: Text, key: Text) -> View? {
  if @move is :draining(source) and source.running.get(id) is some(transaction) {
    return View {
      seen: transaction.get(source.records, key),
      is_written: transaction.writes.has(key),
      is_overtaken: source.records.has_changed(key, transaction.snapshot)
        or @owner.records.has_changed(key, source.latest()),
    }
  }

  transaction = try @owner.running.get(id)
  View {
    seen: transaction.get(@owner.records, key),
    is_written: transaction.writes.has(key),
    is_overtaken: @owner.records.has_changed(key, transaction.snapshot),
  }
}

pub spec fn overtaken_if(condition: Bool, view: View?) -> View? {
  earlier = try view
  View { ..earlier, is_overtaken: earlier.is_overtaken or condition }
}

pub spec fn Tenant.has_written(self, id: Text, key: Text) -> Bool {
  @view(id, key) is some(view) and view.is_written
}

pub spec fn Tenant.has_clash(self, id: Text, key: Text) -> Bool {
  @view(id, key) is some(view) and view.is_written and view.is_overtaken
}

pub spec fn Tenant.leaves_others_alone(self, earlier: Tenant, id: Text) -> Bool {
  every other: Text {
    every key: Text { other == id or @view(other, key) == earlier.view(other, key) }
  }
}

pub spec fn Tenant.current(self, key: Text) -> Record? { @owner.records.get(key, @owner.latest()) }

pub spec fn Tenant.is_accepting(self) -> Bool { @owner.role() is :owner }

// The store that the move is going to, or has gone to. Nothing is known of an unusable copy.
pub spec fn Tenant.destination(self) -> Name? {
  match @move {
    :sending(copied) | :canceled(copied) => copied.store()
    :draining(_) => @owner.store()
    :idle | :unusable(_) => none
  }
}

pub spec fn Tenant.has_one_owner(self) -> Bool {
  match @move {
    :sending(other) | :draining(other) | :canceled(other) =>
      roles.is_stage_of_move(@owner.standing(), other.standing())
    :idle | :unusable(_) => @is_accepting()
  }
}

// The harm itself, for any two running transactions, in the same store or not.
pub fn commit_both(
  edit tenant: Tenant,
  first: Text,
  second: Text,
  key: Text,
) -> (Outcome, Outcome) {
  require first != second and tenant.is_running(first) and tenant.is_running(second)
  claim if succeeds { result.0 is :conflict(_, _) or result.1 is :conflict(_, _) }

  tenant.write(first, key, "first")
  tenant.write(second, key, "second")
  prove tenant.has_written(first, key) and tenant.has_written(second, key)
  outcome = tenant.commit(first)
  prove outcome is :conflict(_, _) or tenant.has_clash(second, key)
  (outcome, tenant.commit(second))
}
