// A store's tenants, grouped by how far each is from having left it.
import sorted { SortedSet }
import ./stores { Name }
import ./tenant { Tenant }

// How a tenant stands to one store that has a copy of it.
pub type Stage =
  | clearable  // Its source, wherever that is, can be cleared.
  | leaving    // Its move out is taking steps.
  | ready      // It's the store's to move or resume.
  | unopened   // It couldn't be opened, so nothing is known of it.
  | arriving   // Its move in hasn't switched.
  | waiting    // Its source has old transactions, or this store's copy is unusable.

// Returns none if the store has no copy of the tenant.
pub fn stage_in(store: Name, customer: Tenant, is_moving: Bool) -> Stage? {
  // A tenant is only moving in to its move's destination, and only leaves the store that owns it.
  claim (result == :arriving) == (customer.move is :sending(_) and customer.destination() == store)
  claim if result is some(:leaving | :ready) { customer.owner.store() == store }

  if not customer.has_copy_in(store) { return none }

  is_owner = customer.owner.store() == store
  match customer.move {
    :draining(_) => if customer.can_clear_source() { :clearable } else { :waiting }
    :sending(destination) if destination.store() == store => :arriving
    :sending(_) if is_owner and is_moving => :leaving
    :sending(_) | :idle | :canceled(_) | :unusable(_) => if is_owner { :ready } else { :waiting }
  }
}

pub type Roster { by_stage: Map<Stage, SortedSet<Name>> }

pub fn Roster.new() -> Roster { Roster { by_stage: Map() } }

pub fn Roster.size(self) -> Int { @by_stage.map((_, names) => names.size()).sum() }

pub fn Roster.has(self, name: Name) -> Bool { @by_stage.any((_, names) => names.has(name)) }

// Returns every tenant, in alphabetical order.
pub fn Roster.names(self) -> List<Name> {
  @by_stage.values().flat_map(names => names.keys()).sorted()
}

// With no stage, the tenant is removed.
pub fn Roster.put(edit self, name: Name, stage: Stage?) {
  for _, edit names in @by_stage { _ = names.remove(name) }
  if stage is some(current) {
    _ = @by_stage.get_or_insert(current, SortedSet.new()).add(name)
  }
}

// Returns the alphabetically first tenant at this stage.
pub fn Roster.first(self, stage: Stage) -> Name? { (try @by_stage.get(stage)).first() }

// Returns the tenant that an evacuation's turn should clear, move or resume.
pub fn Roster.next(self) -> Name? {
  if @first(:clearable) is some(name) { return name }
  if @first(:leaving) is not none { return none }

  // One that couldn't be opened is tried again when it would be the next to move.
  [Stage.ready, :unopened].filter_map(stage => @first(stage)).min()
}
