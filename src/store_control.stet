// The statements about a whole store.
part of session

fn Session.control_store(edit self, store: Name, control: StoreControl) {
  {
    if not @root.has_store(store) { fail Mistake { message: "there's no store {store}" } }
    match control {
      :list => say_store(store, "open", @survey(store, is_listing: true))
    }
  } catch StoreError(e) {
    explain("{e}")
    @report_trouble("store {store}", "refused, it can't be read")
  }
}

// Opens each of the store's tenants, since a folder alone may be what a kill left of a create.
fn Session.survey(edit self, store: Name, is_listing: Bool = false) -> Int {
  var count = 0
  for name in @root.tenants_in(store) {
    exists = @try_open(name) catch failure {
      if is_listing { @report_unopened(name, "{failure}") }
      count += 1
      continue
    }

    if not exists or not @tenants[name].has_copy_in(store) { continue }
    if is_listing { @show_status(name) }
    count += 1
  }

  count
}

fn Session.report_unopened(edit self, name: Name, reason: Str) {
  explain(reason)
  @report_trouble(name, "can't be opened")
}

fn say_store(store: Name, state: Str, tenant_count: Int) {
  say("store {store}", "{state}, {tenant_count.with_noun("tenant", "tenants")}")
}

fn explain(reason: Str) { Log.line("handover: {system.unquoted_line(reason)}") }
