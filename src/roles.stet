// What a store's copy of a tenant is for.
import ./pacing { Pace }
import ./stores { Name }
import ./history { Version }

// The destination saves this with its copy. So the source writes nothing before the switch, and
// removing that copy cancels the move.
pub data Plan { from: Name, pace: Pace }

pub type Role =
  | blank               // Its folder was made, but nothing has been saved there.
  | copying(Plan)       // It's receiving the snapshot.
  | catching_up(Plan)   // It has the whole snapshot, and is receiving later commits.
  | owner               // It accepts new transactions.
  | retired(to: Name)   // It has handed the tenant over, and only finishes old transactions.
  | canceled(to: Name)  // It has handed the tenant back to its source, and is to be removed.

// Returns the store that a destination is receiving from.
pub fn Role.source(self) -> Name? {
  if self is :copying(plan) | :catching_up(plan) { plan.from } else { none }
}

// What one store says about its copy.
pub data Standing { store: Name, role: Role, latest: Version }

// Returns the position of the copy that should accept new transactions, if there's exactly one.
pub fn find_owner(copies: [Standing]) -> Int? {
  // It never makes a second owner, and only promotes a copy that has every commit of the last.
  claim if result is some(chosen) {
    0 <= chosen < copies.size
      and (every index, other in copies { index == chosen or other.role is not :owner })
      and (copies[chosen].role is :owner
        or (copies[chosen].role is :catching_up(_) and any source in copies {
          source.role is :retired(_) and source.latest == copies[chosen].latest
        })
        or (copies[chosen].role is :retired(_) and any destination in copies {
          destination.role is :canceled(_) and destination.latest == copies[chosen].latest
        }))
  }

  first = try copies.find_where(candidate => is_entitled(candidate, copies))
  if copies[first + 1..].any(candidate => is_entitled(candidate, copies)) { return none }
  first
}

fn is_entitled(candidate: Standing, copies: [Standing]) -> Bool {
  candidate.role is :owner
    or copies.any(other => is_half_switched(other, candidate) or is_half_canceled(other, candidate))
}

// The source has given the tenant up, and the destination hasn't yet saved that it took over.
fn is_half_switched(source: Standing, destination: Standing) -> Bool {
  source.role == :retired(destination.store)
    and destination.role is :catching_up(plan)
    and plan.from == source.store
    and destination.latest == source.latest
}

// The destination has given the tenant back, and the source hasn't yet saved that it took over.
fn is_half_canceled(destination: Standing, source: Standing) -> Bool {
  destination.role == :canceled(source.store)
    and source.role is :retired(_)
    and source.latest == destination.latest
}

// Another copy has commits that the owner lacks, as when the owner's store was restored.
pub data LostCommits { tenant: Name, owner: Standing, ahead: Standing }

pub LostCommits is Shown {
  fn text(self) -> Text {
    "{@tenant} has lost commits: its owner, {@owner.store}, is at version {@owner.latest}, "
      + "but the copy in {@ahead.store} is at version {@ahead.latest}"
  }
}

pub fn check_not_behind(tenant: Name, owner: Standing, copies: [Standing]) {
  claim succeeds == every other in copies { other.latest <= owner.latest }

  if copies.first_where(other => other.latest > owner.latest) is some(ahead) {
    fail LostCommits { tenant, owner, ahead }
  }
}

// These are all the states in which a kill can leave a move's two stores.
pub spec fn is_stage_of_move(owner: Standing, other: Standing) -> Bool {
  is_half_switched(other, owner)
    or is_half_canceled(other, owner)
    or (owner.role is :owner
      and (other.role.source() == owner.store or other.role is :retired(_) | :canceled(_)))
}

// From each of them, recovery chooses the right store, in whichever order it finds the two.
pub proof fn recovery_finds_the_owner(owner: Standing, other: Standing) {
  require is_stage_of_move(owner, other)

  claim find_owner([owner, other]) == 0 and find_owner([other, owner]) == 1
}
