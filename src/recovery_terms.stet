// The terms in which recovery's claims are stated. None of this runs in the program.
part of recovery

// Nothing has happened to it since its log was replayed.
spec fn is_fresh(opened: Replica) -> Bool {
  opened.running.is_empty() and opened.saved().is_replayed_as(opened.records)
}

// This is what's assumed of the files: a log gives back the entries that it confirmed.
spec fn has_log_of(earlier: Replica, opened: Replica) -> Bool {
  opened.store() == earlier.store() and identical(opened.saved(), earlier.saved())
}

// A run ended with the tenant in this state, and these copies were then found, in either order.
spec fn were_left_by(earlier: Tenant, copies: [Replica]) -> Bool {
  earlier.has_one_owner() and match earlier.move {
    :sending(other) | :draining(other) | :canceled(other) => {
      copies.size == 2
        and ((has_log_of(earlier.owner, copies[0]) and has_log_of(other, copies[1]))
          or (has_log_of(earlier.owner, copies[1]) and has_log_of(other, copies[0])))
    }
    :idle | :unusable(_) => copies.size == 1 and has_log_of(earlier.owner, copies[0])
  }
}

// The same store owns the same records, and a move is on the same side of its switch.
spec fn carries_on_from(earlier: Tenant, opened: Tenant) -> Bool {
  opened.owner.store() == earlier.owner.store()
    and opened.owner.latest() == earlier.owner.latest()
    and (every key: Text { opened.current(key) == earlier.current(key) })
    and (opened.move is :sending(_)) == (earlier.move is :sending(_))
    and (opened.move is :draining(_)) == (earlier.move is :draining(_))
    and (opened.move is :canceled(_)) == (earlier.move is :canceled(_))
}

spec fn is_rebuilt(earlier: Replica, opened: Replica) -> Bool {
  opened.store() == earlier.store()
    and opened.role() == earlier.role()
    and opened.latest() == earlier.latest()
    and opened.records.horizon <= earlier.records.horizon
    and every key: Text {
      every version in earlier.records.horizon..=earlier.latest() {
        opened.records.get(key, version) == earlier.records.get(key, version)
      }
    }
}

// Replaying a log, compacted or not, gives the role and every snapshot that memory held.
proof fn replay_rebuilds_memory(earlier: Replica, opened: Replica) {
  require is_fresh(opened) and has_log_of(earlier, opened)
  claim is_rebuilt(earlier, opened)
}

// Both copies were rebuilt, and a move's copy is still faithful.
spec fn can_carry_on(earlier: Tenant, copies: [Replica], owner: Int) -> Bool {
  0 <= owner < copies.size and is_rebuilt(earlier.owner, copies[owner]) and match earlier.move {
    :sending(destination) => {
      copies.size == 2
        and is_rebuilt(destination, copies[1 - owner])
        and transfer.is_faithful(copies[owner].records, copies[1 - owner])
    }
    :draining(other) | :canceled(other) => copies.size == 2 and is_rebuilt(other, copies[1 - owner])
    :idle | :unusable(_) => true
  }
}

proof fn copies_can_carry_on(earlier: Tenant, copies: [Replica], owner: Int) {
  require were_left_by(earlier, copies) and every opened in copies { is_fresh(opened) }
  require 0 <= owner < copies.size and has_log_of(earlier.owner, copies[owner])
  claim can_carry_on(earlier, copies, owner)

  replay_rebuilds_memory(earlier.owner, copies[owner])
  if earlier.move is :sending(other) | :draining(other) | :canceled(other) {
    replay_rebuilds_memory(other, copies[1 - owner])
  }
}
