// The statements about a whole store.
part of session

fn Session.control_store(edit self, store: Name, control: StoreControl) {
  {
    if not @root.has_store(store) { fail Mistake { message: "there's no store {store}" } }
    match control {
      :list => @list(store)
      :evacuate(to, pace) => @evacuate(store, to, pace)
      :reopen => @reopen(store)
    }
  } catch failure {
    match failure {
      StoreError(e) => {
        explain(unquoted_line("{e}"))
        @report_trouble("store {store}", "refused, it can't be read")
      }
      io.Error(e) => @report_trouble("store {store}", "failed, {e}")
      Mistake(e) => fail e
    }
  }
}

fn Session.list(edit self, store: Name) {
  state = match @evacuations.get(store) {
    some(evacuation) => "evacuating to {evacuation.to}"
    none => if @root.is_closed(store) { "closed" } else { "open" }
  }

  say_store(store, state, @survey(store, is_listing: true))
}

fn Session.evacuate(edit self, store: Name, to: Name, pace: Pace) {
  // The store isn't reported as closed or evacuating until that has been saved.
  claim before say_store(_) { Root.close(_, store) returned _ }

  tenants = @survey(store)
  if @refusal_to_evacuate(store, to, tenants) is some(reason) {
    return @report_trouble("store {store}", "refused, {reason}")
  }

  @root.close(store)
  @evacuations[store] = Evacuation { to, pace, tenants }
  if tenants.size() == 0 { return @stop_evacuation(store) }
  say_store(store, "evacuating to {to}", tenants)
}

fn Session.refusal_to_evacuate(self, store: Name, to: Name, tenants: Roster) -> Text? {
  if to == store { return "it's the same store" }
  if @root.is_closed(to) { return "{to} is closed" }
  "{try tenants.first(:arriving)} is moving in"
}

fn Session.reopen(edit self, store: Name) {
  tenants = @survey(store)

  // This comes first, as the store may be open even after a failure.
  @evacuations.swap_remove(store)
  @root.reopen(store)
  say_store(store, "open", tenants)
}

// Opens each of the store's tenants, since a folder alone may be what a kill left of a create.
fn Session.survey(edit self, store: Name, is_listing: Bool = false) -> Roster {
  var tenants = Roster()
  for name in @root.tenants_in(store) {
    exists = @try_open(name) catch failure {
      if is_listing { @report_unopened(name, "{failure}") }
      tenants.put(name, :ready)
      continue
    }

    if not exists { continue }
    stage = roster.stage_in(store, @tenants[name], @moving.has(name)) else continue
    if is_listing { @show_status(name) }
    tenants.put(name, stage)
  }

  tenants
}

fn Session.report_unopened(edit self, name: Name, reason: Str) {
  explain(unquoted_line(reason))
  @report_trouble(name, "can't be opened")
}

fn say_store(store: Name, state: Str, tenants: Roster) {
  say("store {store}", "{state}, {tenants.size().with_noun("tenant", "tenants")}")
}
