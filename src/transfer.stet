// Brings a move's destination up to date, a step at a time. The destination's own records say how
// far it has got, so there's no separate progress to save.
import ./records { Records, Writes }
import ./replica { Replica }

// What the destination has so far is right, and has no gaps.
pub spec fn is_faithful(source: Records, destination: Replica) -> Bool {
  if destination.role() is not :copying(_) { return destination.records.is_copy_of(source) }

  snapshot = destination.latest()
  destination.records.horizon == snapshot and every key: Text {
    every copied: Text {
      if destination.records.has(copied) and key <= copied {
        destination.records.get(key, snapshot) == source.get(key, snapshot)
      }
    }
  }
}

// Compares the records themselves. Equal version numbers show nothing if a store was restored.
pub fn can_continue(source: Records, destination: Replica) -> Bool {
  claim result == is_faithful(source, destination)

  copied = destination.records
  snapshot = copied.latest()
  if not copied.is_matched_by(source, snapshot, through: none) { return false }
  if destination.role() is not :copying(_) {
    return source.is_matched_by(copied, snapshot, through: none)
  }

  if copied.horizon != snapshot { return false }
  last = copied.last_key() else return true
  source.is_matched_by(copied, snapshot, through: last)
}

// The destination has the whole snapshot, and lacks no more writes than its plan allows.
pub spec fn is_near_enough(source: Records, destination: Replica) -> Bool {
  destination.role() is :catching_up(plan)
    and source.horizon <= destination.latest() <= source.latest()
    and source.commits_after(destination.latest()).sum(writes => writes.size) <= plan.pace.max_lag
}

// Returns true if the destination now has every commit. The caller then has to switch before the
// source makes another.
pub fn advance(source: Records, edit destination: Replica) -> Bool {
  proved require destination.has_whole_log()
  claim destination.has_whole_log()
  claim if is_faithful(source, old destination) { is_faithful(source, destination) }
  claim if succeeds { result == is_near_enough(source, old destination) }
  claim if succeeds and result {
    destination.role() is :catching_up(_) and destination.latest() == source.latest()
  }

  claim (old destination).latest()
    <= destination.latest()
    <= max((old destination).latest(), source.latest())
  claim destination.store() == (old destination).store()
    and identical(destination.running, (old destination).running)
  claim destination.role().source() == (old destination).role().source()

  match destination.role() {
    :copying(plan) => {
      last_key = destination.records.last_key()
      page = source.page(destination.latest(), after: last_key, limit: plan.pace.batch)
      destination.load(page)
      if page.size < plan.pace.batch { destination.set_role(:catching_up(plan)) }
      false
    }
    :catching_up(plan) => {
      backlog = source.commits_after(destination.latest())
      decision = plan.pace.decide(backlog)

      // Even an empty backlog is written, so that the source never gives way to a store that has
      // stopped working.
      destination.catch_up(source, if decision is :send(count) { count } else { backlog.size })
      decision is :switch
    }
    else => panic("a destination is copying or catching up")
  }
}

// The bridge ends at the owner's horizon, or else the source needs none.
pub spec fn reaches(owner: Records, source: Replica, bridge: [Writes]) -> Bool {
  bridge.size == max(owner.horizon - source.latest(), 0)
    and if bridge.is_empty() { source.records.is_copy_of(owner) }
}

// Brings a retired source up to date.
pub fn send_back(owner: Records, edit source: Replica, take bridge: List<Writes>) {
  proved require source.latest() <= owner.latest() and reaches(owner, source, bridge)
  claim (old source).latest() <= source.latest() <= owner.latest()
  claim source.store() == (old source).store()
    and source.role() == (old source).role()
    and source.records.horizon == (old source).records.horizon
    and identical(source.running, (old source).running)

  // The owner's transactions could go on at the source.
  claim if succeeds {
    source.latest() == owner.latest()
      and source.records.mirrors(owner, max((old source).latest(), owner.horizon))
  }

  // The source's own see no difference, even after a failure. With a bridge, it has none.
  claim if (old bridge).is_empty() {
    every key: Text {
      every version in 0..=(old source).latest() {
        source.records.get(key, version) == (old source).records.get(key, version)
          and source.records.will_have_changed(owner, key, version)
            == (old source).records.will_have_changed(owner, key, version)
      }
    }
  }

  if not bridge.is_empty() {
    source.add_bridge(bridge)
    if not source.records.has_same_snapshot(owner, source.latest()) {
      panic("a bridge leads to the owner's records")
    }
  }

  // Even an empty backlog is written, so that the owner never gives way to a store that has stopped
  // working.
  source.catch_up(owner, owner.latest() - source.latest())
}
