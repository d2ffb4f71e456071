// Opens a tenant from whatever the last run left in the stores, however that run ended.
part recovery_terms

import system
import ./diagnostics { explain }
import ./journal
import ./replica { Replica }
import ./roles
import ./stores { Name, Place, Root }
import ./tenant { Move, MoveFailed, Tenant }
import ./transfer

// The stores are in a state that no kill can cause, as when one was lost or restored by hand.
pub data Inconsistent { tenant: Name, reason: Text }

pub Inconsistent is Shown {
  fn text(self) -> Text { "{@tenant} can't be opened: {@reason}" }
}

// No store that can be read has the tenant, and this is the alphabetically first that can't be.
pub data OutOfReach { tenant: Name, store: Name }

pub fn OutOfReach.reason(self) -> Text { "{@store} can't be read and may have it" }

pub OutOfReach is Shown {
  fn text(self) -> Text { "{@tenant} can't be opened: {@reason()}" }
}

// Returns none if no store has this tenant.
pub fn open_tenant(root: Root, name: Name) -> Tenant? {
  places = stores.places(root, name)
  check_before_opening(name, places)

  var copies = List<Replica>(), unusable = List<Place>()
  for place in places {
    invariant every opened in copies { is_fresh(opened) }

    found = open_copy(place) catch e {
      explain("can't read {name} in {e.store}: {system.unquoted_line(e.reason)}")
      unusable.push(place)
      continue
    }

    if take found is some(opened) { copies.push(opened) }
  }

  if copies.is_empty() {
    first = unusable.first() else return none
    fail OutOfReach { tenant: name, store: first.store }
  }

  var recovered = recover(name, copies, unusable)
  finish_cancel(name, edit recovered)
  recovered
}

// A kill may have come before the canceled destination was removed.
fn finish_cancel(name: Name, edit recovered: Tenant) {
  if recovered.move is :canceled(_) {
    recovered.cancel_move() catch MoveFailed(MoveFailed { cause }) {
      explain("can't remove {name} in {cause.store}: {system.unquoted_line(cause.reason)}")
    }
  }
}

// Opening a log may change its files, so a loss is first looked for just by reading. That also
// finds a later copy on a disk that's full or can't be written.
fn check_before_opening(name: Name, places: [Place]) {
  present = places.filter(place => place.exists() catch _ { false })
  if present.size < 2 { return }

  standings = present.filter_map(place => journal.peek(place))
  if roles.find_owner(standings) is some(owner) {
    roles.check_not_behind(name, standings[owner], standings)
  }
}

fn recover(name: Name, take copies: List<Replica>, unusable: [Place]) -> Tenant {
  proved require every opened in copies { is_fresh(opened) }
  claim if succeeds { result.is_accepting() and result.has_one_owner() }
  claim if (old copies).size >= 3 { fails Inconsistent }
  claim if succeeds {
    every found in old copies { found.latest() <= result.owner.latest() }
  }

  // The next run carries on from wherever the last one ended, unless it can't complete a switch.
  claim every earlier: Tenant {
    if were_left_by(earlier, old copies) {
      if succeeds {
        carries_on_from(earlier, result)
      } else {
        Replica.set_role failed and not earlier.is_accepting()
      }
    }
  }

  if copies.size > 2 {
    fail Inconsistent { tenant: name, reason: "more than two stores have it" }
  }

  standings = copies.map(found => found.standing())
  position = roles.find_owner(standings)
    else fail Inconsistent { tenant: name, reason: "there isn't exactly one store that owns it" }
  roles.check_not_behind(name, standings[position], standings)

  prove every earlier: Tenant {
    if were_left_by(earlier, copies) { can_carry_on(earlier, copies, position) }
  } by {
    copies_can_carry_on(earlier, copies, position)
  }

  var owner = copies.remove(position)
  if owner.role() is not :owner { owner.set_role(:owner) }
  prove owner.role() is :owner

  // An owner gives up its role before another store gets it. So a store that can't be read isn't a
  // second owner, and needn't stop the tenant's transactions.
  move: Move = match take copies.pop() {
    some(other) => interrupted_move(owner, other)
    none => :idle
  }

  Tenant(owner, move, unusable)
}

fn open_copy(place: Place) -> Replica? {
  claim before Place.remove(_) {
    any Replica.open returned opened { opened.role() is :blank }
  }

  if not place.exists() {
    place.empty_trash()
    return none
  }

  found = Replica.open(place)
  if found.role() is not :blank { return found }
  _ = take found
  place.remove()
  none
}

fn interrupted_move(owner: Replica, take other: Replica) -> Move {
  proved require other.latest() <= owner.latest()

  if other.role() is :retired(_) { return :draining(other) }
  if other.role() is :canceled(_) { return :canceled(other) }

  // If the destination was away for a while, the source may have forgotten commits that it lacks.
  can_resume = other.role().source() == owner.store()
    and owner.records.horizon <= other.latest()
    and transfer.can_continue(owner.records, other)
  if can_resume { :sending(other) } else { :unusable(other.place()) }
}
