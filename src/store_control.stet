// The statements about a whole store.
part of session

fn Session.control_store(edit self, store: Name, control: StoreControl) {
  {
    if not @root.has_store(store) { fail Mistake { message: "there's no store {store}" } }
    match control {
      :list => @list(store)
      :evacuate(to, pace) => @evacuate(store, to, pace)
      :reopen => @reopen(store)
    }
  } catch failure {
    match failure {
      StoreError(e) => {
        explain(unquoted_line("{e}"))
        @report_trouble("store {store}", "refused, it can't be read")
      }
      io.Error(e) => @report_trouble("store {store}", "failed, {e}")
      Mistake(e) => fail e
    }
  }
}

fn Session.list(edit self, store: Name) {
  state = match @evacuations.get(store) {
    some(evacuation) => "evacuating to {evacuation.to}"
    none => if @root.is_closed(store) { "closed" } else { "open" }
  }

  var count = 0
  for name in @root.tenants_in(store) {
    stage = @find_stage(store, name) catch failure {
      @report_unopened(name, "{failure}")
      count += 1
      continue
    }

    if stage is none { continue }
    @update_rosters(name)  // It may have vanished from a store, and been created again in this one.
    @show_status(name)
    count += 1
  }

  say_store(store, state, count)
}

fn Session.evacuate(edit self, store: Name, to: Name, pace: Pace) {
  // The store isn't reported as closed or evacuating until that has been saved.
  claim before say_store(_) { Root.close(_, store) returned _ }

  tenants = @survey(store)
  if @refusal_to_evacuate(store, to, tenants) is some(reason) {
    return @report_trouble("store {store}", "refused, {reason}")
  }

  @root.close(store)
  @evacuations[store] = Evacuation { to, pace, tenants }
  if tenants.size() == 0 { return @stop_evacuation(store) }
  say_store(store, "evacuating to {to}", tenants.size())
}

fn Session.refusal_to_evacuate(self, store: Name, to: Name, tenants: Roster) -> Text? {
  if to == store { return "it's the same store" }
  if @root.is_closed(to) { return "{to} is closed" }
  "{try tenants.first(:arriving)} is moving in"
}

fn Session.reopen(edit self, store: Name) {
  tenants = @survey(store)

  // This comes first, as the store may be open even after a failure.
  @evacuations.swap_remove(store)
  @root.reopen(store)
  say_store(store, "open", tenants.size())
}

// Prints nothing. A tenant that can't be opened is reported if an evacuation comes to it.
fn Session.survey(edit self, store: Name) -> Roster {
  var tenants = Roster()
  for name in @root.tenants_in(store) {
    tenants.put(name, @find_stage(store, name) catch _ { :unopened })
  }

  tenants
}

// Opens the tenant, since a folder alone may be what a kill left of a create. Returns none if the
// store has no copy of it.
fn Session.find_stage(edit self, store: Name, name: Name) -> Stage? {
  if not @try_open(name) { return none }
  roster.stage_in(store, @tenants[name], @moving.has(name))
}

fn Session.report_unopened(edit self, name: Name, reason: Str) {
  explain(unquoted_line(reason))
  @report_trouble(name, "can't be opened")
}

fn say_store(store: Name, state: Str, count: Int) {
  say("store {store}", "{state}, {count.with_noun("tenant", "tenants")}")
}
