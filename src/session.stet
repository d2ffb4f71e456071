// Runs a script's statements on the tenants, and prints what happens.
import tasks
import ./recovery
import ./replica { Replica, Seen }
import ./script { Mistake, Operation, Statement }
import ./stores { Name, Place }
import ./tenant { Outcome, Tenant }

const killed_exit_code: u8 = 137  // what a shell reports for SIGKILL

pub unique type Session {
  root: Path,
  tenants: Map<Name, Tenant> = Map(),     // those that the script has named so far
  transactions: Map<Text, Name> = Map(),  // the tenant of each that's running
  pub readonly has_trouble: Bool = false,
}

pub fn Session.new(take root: Path) -> Session { Session { root } }

pub fn Session.run(edit self, statement: Statement) {
  match statement {
    :create(name, store) => @create(name, store)
    :begin(id, name) => @begin(id, name)
    :in_transaction(id, operation) => @operate(id, operation)
    :kill => tasks.quit(killed_exit_code)
  }
}

// Rolls back the transactions that the script left running.
pub fn Session.finish(edit self) {
  for id in @transactions.keys().sorted() { @operate(id, :rollback) }
}

// Returns false if there's no such tenant.
fn Session.try_open(edit self, name: Name) -> Bool {
  if not @tenants.has(name) {
    @tenants[name] = recovery.open_tenant(@root, name) else return false
  }

  true
}

fn Session.open(edit self, name: Name) {
  if not @try_open(name) { fail Mistake { message: "there's no tenant {name}" } }
}

fn Session.create(edit self, name: Name, store: Name) {
  if @try_open(name) {
    @report_trouble(name, "refused, it's already in {@tenants[name].owner.store()}")
    return
  }

  @tenants[name] = Tenant(Replica.create(Place { root: @root, store, tenant: name }, :owner, 0))
  say(name, "created in {store}")
}

fn Session.begin(edit self, id: Str, name: Name) {
  if @transactions.has(id) { fail Mistake { message: "{id} is already running" } }
  @open(name)
  @transactions[id] = name

  edit customer = @tenants[name]
  customer.begin(id)
  say(id, "began in {customer.owner.store()} at version {customer.owner.latest()}")
}

fn Session.operate(edit self, id: Str, operation: Operation) {
  name = @transactions.get(id) else fail Mistake { message: "{id} isn't running" }
  if operation is :commit | :rollback { @transactions.swap_remove(id) }

  edit customer = @tenants[name]
  match operation {
    :get(key) => say(id, describe_record(key, customer.get(id, key)))
    :scan => for (key, seen) in customer.scan(id) { say(id, describe_record(key, seen)) }
    :write(key, value) => customer.write(id, key, value)
    :commit => say(id, describe_outcome(customer.commit(id)))
    :rollback => {
      customer.rollback(id)
      say(id, "rolled back")
    }
  }
}

// The script goes on after this, so that running transactions aren't lost.
fn Session.report_trouble(edit self, name: Name, message: Str) {
  @has_trouble = true
  say(name, message)
}

fn say(subject: Str, message: Str) { Console.print("{subject}: {message}") }

fn describe_record(key: Str, seen: Seen?) -> Text {
  match seen {
    none => "{key} is not set"
    some(Seen { value, version: none }) => "{key} = {value} (uncommitted)"
    some(Seen { value, version: some(version) }) => "{key} = {value} (version {version})"
  }
}

fn describe_outcome(outcome: Outcome) -> Text {
  match outcome {
    :committed(version) => "committed as version {version}"
    :read_only => "committed with no writes"
    :conflict(key, store) => "aborted, {key} was changed in {store}"
  }
}
