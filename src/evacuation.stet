// Empties a closed store, a turn at a time, by the statements that a script would use.
part of session

// The store gains no tenants, so they're found once, and a turn needn't look through them.
type Evacuation { to: Name, pace: Pace, tenants: Roster }

fn Evacuation.order_for(self, customer: Tenant) -> Control {
  match customer.move {
    :draining(_) => :clear
    :sending(_) => :resume
    :idle | :canceled(_) | :unusable(_) => :move(MoveRequest { to: @to, pace: @pace })
  }
}

fn Session.take_turns(edit self) {
  for store in @evacuations.keys().sorted() { @take_turn(store) }
}

fn Session.take_turn(edit self, store: Name) {
  if not @attend_to_next(store) or @evacuations.get(store)?.tenants.size() == 0 {
    @stop_evacuation(store)
  }
}

// Returns false if the turn was refused or failed.
fn Session.attend_to_next(edit self, store: Name) -> Bool {
  while @next_to_evacuate(store) is some(name) {
    if @tenants.get(name) is some(customer) {
      order = @evacuations[store].order_for(customer)
      return @control(name, order) is :done
    }

    // Its files may have changed while it was closed, and then another tenant may come first.
    if not @open_or_report(store, name) { return false }
  }

  true
}

// Returns false if this tenant of the store couldn't be opened.
fn Session.open_or_report(edit self, store: Name, name: Name) -> Bool {
  exists = @try_open(name) catch failure {
    @report_unopened(name, "{failure}")
    return false
  }

  if not exists {
    @report_unopened(name, "{name} can't be opened: its folder in {store} is gone")
  }

  exists
}

fn Session.next_to_evacuate(self, store: Name) -> Name? {
  (try @evacuations.get(store)).tenants.next()
}

// No transaction is left, so if there's nothing to do now, there never will be.
fn Session.finish_evacuation(edit self, store: Name) {
  while @next_to_evacuate(store) is not none {
    @take_turn(store)
    @wait_for_moves()
  }

  // Only unusable copies can be left, and an exit code of 0 would suggest that the store is empty.
  left = @evacuations.get(store)?.tenants.names() else return
  for name in left {
    if @open_or_report(store, name) and @tenants[name].has_copy_in(store) {
      @has_trouble = true
      @show_status(name)
    }
  }

  @stop_evacuation(store)
}

// Does nothing unless the store is being evacuated.
fn Session.stop_evacuation(edit self, store: Name) {
  stopped = @evacuations.swap_remove(store) else return
  say_store(store, "closed", stopped.tenants.size())
}

// Otherwise it would start the move again.
fn Session.stop_evacuating_owner(edit self, name: Name) {
  @stop_evacuation(@tenants[name].owner.store())
}

fn Session.update_rosters(edit self, name: Name) {
  for store, edit evacuation in @evacuations {
    if evacuation.tenants.has(name) {
      evacuation.tenants.put(name, roster.stage_in(store, @tenants[name], @moving.has(name)))
    }
  }
}
