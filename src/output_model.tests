// Says what each statement of a script should print. It has no files, keeps no old versions and
// copies no records, and it shares no code with the engine. session_vs_output_model.tests compares
// a Session with it.

pub type Customer = acme | beta | core
pub type Client = t1 | t2 | t3 | t4
pub type Setting = a | b | c
pub type Store = east | west | north
pub type Small = Int where 0 <= it <= 2
pub type Batch = Int where 1 <= it <= 3

pub type Action = get(Setting) | scan | put(Setting, Small) | delete(Setting) | commit | rollback
pub type Order = step | wait | pause | resume | cancel | clear | status
pub type StoreOrder = list | evacuate(Plan) | reopen
pub data Plan { to: Store, batch: Batch, lag: Small }

pub type Line =
  | act(Client, Action)
  | begin(Client, Customer)
  | move(Customer, to: Store, batch: Batch, lag: Small, is_paused: Bool)
  | order(Customer, Order)
  | on_store(Store, StoreOrder)

pub fn Line.as_script(self) -> Text {
  match self {
    :act(client, :get(key)) => "get {client} {key}"
    :act(client, :scan) => "scan {client}"
    :act(client, :put(key, value)) => "put {client} {key} {value}"
    :act(client, :delete(key)) => "delete {client} {key}"
    :act(client, :commit) => "commit {client}"
    :act(client, :rollback) => "rollback {client}"
    :begin(client, customer) => "begin {client} {customer}"
    :move(customer, to, batch, lag, is_paused) =>
      "move {customer} {to} batch={batch} lag={lag} {if is_paused { "paused" } else { "" }}"
    :order(customer, order) => "{order} {customer}"
    :on_store(store, :list) => "list {store}"
    :on_store(store, :evacuate(plan)) =>
      "evacuate {store} {plan.to} batch={plan.batch} lag={plan.lag}"
    :on_store(store, :reopen) => "reopen {store}"
  }
}

// Each record is kept as it's printed, such as "2 (version 7)".
type Snapshot = Map<Setting, Text>

type Transaction {
  customer: Customer,
  store: Store,
  snapshot: Snapshot,
  writes: Map<Setting, Small?> = Map(),
  overtaken_in: Map<Setting, Store> = Map(),  // where another commit first wrote each record
}

type Transfer {
  to: Store,
  batch: Batch,
  lag: Small,
  version: Int,
  record_count: Int,
  copied: Int? = 0,         // none once it's catching up
  backlog: List<Int> = [],  // how many writes each commit has
}

type Tenant {
  store: Store = :east,
  version: Int = 0,
  records: Snapshot = Map(),
  transfer: Transfer? = none,
  source: Store? = none,  // from the switch until it's cleared
}

// Every customer starts out empty, in east.
pub type Model {
  tenants: Map<Customer, Tenant>,
  running: Map<Client, Transaction> = Map(),
  moving: List<Customer> = [],
  folders: Set<Store> = Set.of([Store.east]),
  closed: Set<Store> = Set(),
  evacuating: Map<Store, Plan> = Map(),
  printed: Text = "",
  pub readonly has_refused: Bool = false,
}

pub fn Model.new() -> Model {
  Model { tenants: Map.of(Customer.all, name => (name, Tenant {})) }
}

pub fn Model.is_running(self, client: Client) -> Bool { @running.has(client) }

pub fn Model.has_folder(self, store: Store) -> Bool { @folders.has(store) }

// Returns what's printed.
pub fn Model.run(edit self, line: Line) -> Text {
  match line {
    :act(client, action) => @act(client, action)
    :begin(client, customer) => {
      tenant = @tenants[customer]
      @running[client] = Transaction { customer, store: tenant.store, snapshot: tenant.records }
      @say("{client}: began in {tenant.store} at version {tenant.version}")
    }
    :move(customer, to, batch, lag, is_paused) => @start_move(customer, to, batch, lag, is_paused)
    :order(customer, order) => {
      is_undoing = order is :pause | :cancel and @stage(customer) is :sending
      @obey(customer, order)
      if is_undoing { @stop_evacuating(@tenants[customer].store) }
    }
    :on_store(store, order) => @obey_for_store(store, order)
  }

  for customer in copy @moving { @advance(customer) }
  for store in @evacuated_stores() { @take_turn(store) }
  replace(edit @printed, "")
}

// Returns what's printed when the script ends.
pub fn Model.finish(edit self) -> Text {
  for client in Client.all {
    if @is_running(client) { @act(client, :rollback) }
  }

  while @moving.first() is some(customer) { @advance(customer) }
  for store in @evacuated_stores() {
    while @evacuating.has(store) {
      for customer in copy @moving { @advance(customer) }
      @take_turn(store)
    }
  }

  replace(edit @printed, "")
}

// Every commit and every step of a move outlasts a run, however that ends.
pub fn Model.restart(edit self) {
  self = Model { tenants: @tenants, folders: @folders, closed: @closed }
}

fn Model.say(edit self, line: Str) { @printed += "{line}\n" }

fn Model.act(edit self, client: Client, action: Action) {
  transaction = @running[client]
  match action {
    :get(key) => @say("{client}: {transaction.show(key) else "{key} is not set"}")
    :scan => for key in Setting.all {
      if transaction.show(key) is some(record) { @say("{client}: {record}") }
    }
    :put(key, value) => @running[client].writes[key] = value
    :delete(key) => @running[client].writes[key] = none
    :commit | :rollback => {
      @running.swap_remove(client)
      outcome = if action is :commit { @commit(transaction) } else { "rolled back" }
      @say("{client}: {outcome}")

      customer = transaction.customer
      was_old = transaction.store != @tenants[customer].store
      if was_old and @old_count(customer) == 0 { @say_status(customer) }
    }
  }
}

fn Transaction.show(self, key: Setting) -> Text? {
  if @writes.get(key) is some(value) { return "{key} = {try value} (uncommitted)" }
  "{key} = {try @snapshot.get(key)}"
}

fn Model.commit(edit self, transaction: Transaction) -> Text {
  keys = transaction.writes.keys()
  if keys.is_empty() { return "committed with no writes" }

  // A conflict in its own store is named ahead of one at the destination.
  clashes = keys.filter_map(key => (key, try transaction.overtaken_in.get(key)))
  if clashes.min_by(clash => clash.1 != transaction.store) is some((key, store)) {
    return "aborted, {key} was changed in {store}"
  }

  edit tenant = @tenants[transaction.customer]
  tenant.version += 1
  if edit tenant.transfer is some(transfer) { transfer.backlog.push(keys.size) }
  for key, written in transaction.writes {
    match written {
      some(value) => tenant.records[key] = "{value} (version {tenant.version})"
      none => tenant.records.swap_remove(key)
    }

    for client in @running.keys() {
      edit other = @running[client]
      if other.customer == transaction.customer and not other.overtaken_in.has(key) {
        other.overtaken_in[key] = tenant.store
      }
    }
  }

  "committed as version {tenant.version}"
}

fn Model.start_move(
  edit self,
  customer: Customer,
  to: Store,
  batch: Batch,
  lag: Small,
  is_paused: Bool,
) {
  tenant = @tenants[customer]
  if tenant.transfer is not none or tenant.source is not none {
    return @refuse(customer, "its last move has to be cleared or canceled first")
  }

  if to == tenant.store { return @refuse(customer, "it's already in that store") }
  if @closed.has(to) { return @refuse(customer, "{to} is closed") }

  @folders.add(to)
  @tenants[customer].transfer = Transfer {
    to,
    batch,
    lag,
    version: tenant.version,
    record_count: tenant.records.size,
  }

  @obey(customer, if is_paused { :pause } else { :resume })
}

type Stage = settled | sending | source_in_use | source_free

fn Model.stage(self, customer: Customer) -> Stage {
  if @tenants[customer].transfer is not none { return :sending }
  if @tenants[customer].source is none { return :settled }
  if @old_count(customer) > 0 { :source_in_use } else { :source_free }
}

table refusal(order: Order, stage: Stage) -> Str? {
  :wait or :resume or :status | _              => none
  _                           | :settled       => "no move is under way"
  :clear                      | :sending       => "the move hasn't switched yet"
  :clear                      | :source_in_use => "old transactions are still running at the source"
  :clear                      | :source_free   => none
  :cancel                     | _              => none
  _                           | :sending       => none
  _                           | _              => "the move has already switched"
}

fn Model.refuse(edit self, customer: Customer, reason: Str) {
  @has_refused = true
  @say("{customer}: refused, {reason}")
}

fn Model.obey(edit self, customer: Customer, order: Order) {
  stage = @stage(customer)
  if refusal(order, stage) is some(reason) { return @refuse(customer, reason) }

  match order {
    :step => _ = @step(customer)
    :wait if stage is :sending => {
      @moving.push_unique(customer)
      while @moving.has(customer) { @advance(customer) }
      return
    }
    :resume if stage is :sending => @moving.push_unique(customer)
    :pause => @moving.retain(other => other != customer)
    :cancel if @tenants[customer].source is some(source) => {
      if @closed.has(source) { return @refuse(customer, "{source} is closed") }
      @return_to(source, customer)
    }
    :cancel => @end_transfer(customer)
    :clear => @tenants[customer].source = none
    :wait | :resume | :status => {}
  }

  @say_status(customer)
}

fn Model.end_transfer(edit self, customer: Customer) {
  @tenants[customer].transfer = none
  @moving.retain(other => other != customer)
}

// It's then as if the customer had never left.
fn Model.return_to(edit self, source: Store, customer: Customer) {
  @tenants[customer].store = source
  @tenants[customer].source = none
  for _, edit transaction in @running {
    if transaction.customer != customer { continue }
    transaction.store = source
    for _, edit store in transaction.overtaken_in { store = source }
  }
}

fn Model.advance(edit self, customer: Customer) {
  if @step(customer) { @say_status(customer) }
}

// Returns true if the copy has just ended, or the move has switched.
fn Model.step(edit self, customer: Customer) -> Bool {
  edit tenant = @tenants[customer]
  edit transfer = tenant.transfer else panic("only a transfer takes steps")
  if transfer.copied is some(copied) {
    next = copied + transfer.batch
    transfer.copied = if next <= transfer.record_count { next } else { none }
    return transfer.copied is none
  }

  if transfer.backlog.sum() > transfer.lag {
    var sent = transfer.backlog.remove(0)
    while transfer.backlog.first() is some(size) and sent + size <= transfer.batch {
      sent += transfer.backlog.remove(0)
    }

    return false
  }

  (tenant.source, tenant.store) = (tenant.store, transfer.to)
  @end_transfer(customer)
  true
}

fn Model.old_count(self, customer: Customer) -> Int {
  source = @tenants[customer].source
  @running.count((_, running) => running.customer == customer and source == running.store)
}

fn Model.say_status(edit self, customer: Customer) {
  tenant = @tenants[customer]
  var status = "{customer}: in {tenant.store}"
  if tenant.transfer is some(transfer) {
    status += ", {transfer.describe()}"
    if not @moving.has(customer) { status += " (paused)" }
  }

  if tenant.source is some(source) {
    status += match @old_count(customer) {
      0 => ", {source} can be cleared"
      1 => ", 1 old transaction still in {source}"
      count => ", {count} old transactions still in {source}"
    }
  }

  @say(status)
}

fn Transfer.describe(self) -> Text {
  match @copied {
    some(count) =>
      "copying version {@version} to {@to}, {count.with_noun("record", "records")} so far"
    none => "{@to} is catching up, {@backlog.sum().with_noun("write", "writes")} behind"
  }
}

fn Model.customers_in(self, store: Store) -> List<Customer> {
  Customer.all.filter(customer => {
    tenant = @tenants[customer]
    tenant.store == store or tenant.source == store or tenant.transfer?.to == store
  })
}

fn Model.obey_for_store(edit self, store: Store, order: StoreOrder) {
  match order {
    :list => for customer in @customers_in(store) { @say_status(customer) }
    :evacuate(plan) => {
      if @obstacle(store, plan.to) is some(reason) {
        @has_refused = true
        return @say("store {store}: refused, {reason}")
      }

      @closed.add(store)
      @evacuating[store] = plan
      if @customers_in(store).is_empty() { @evacuating.swap_remove(store) }
    }
    :reopen => {
      @closed.swap_remove(store)
      @evacuating.swap_remove(store)
    }
  }

  @say_store(store)
}

fn Model.obstacle(self, store: Store, to: Store) -> Text? {
  if to == store { return "it's the same store" }
  if @closed.has(to) { return "{to} is closed" }
  arriving = try Customer.all.first_where(customer => @tenants[customer].transfer?.to == store)
  "{arriving} is moving in"
}

fn Model.evacuated_stores(self) -> List<Store> { @evacuating.keys().sorted_by(store => store.name) }

fn Model.take_turn(edit self, store: Store) {
  plan = @evacuating[store]
  owned = Customer.all.filter(customer => @tenants[customer].store == store)
  movable = owned.filter(customer => @stage(customer) is not :source_in_use)
  clearable = @customers_in(store).filter(customer => @stage(customer) is :source_free)
  if clearable.first() is some(customer) {
    @obey(customer, :clear)
  } else if not owned.any(other => @moving.has(other)) and movable.first() is some(customer) {
    if @stage(customer) is :sending {
      @obey(customer, :resume)
    } else {
      @start_move(customer, plan.to, plan.batch, plan.lag, is_paused: false)
      if @closed.has(plan.to) { @stop_evacuating(store) }
    }
  }

  if @customers_in(store).is_empty() { @stop_evacuating(store) }
}

fn Model.stop_evacuating(edit self, store: Store) {
  if @evacuating.swap_remove(store) is not none { @say_store(store) }
}

fn Model.say_store(edit self, store: Store) {
  var state = if @closed.has(store) { Text("closed") } else { Text("open") }
  if @evacuating.get(store) is some(plan) { state = "evacuating to {plan.to}" }
  @say("store {store}: {state}, {@customers_in(store).size.with_noun("tenant", "tenants")}")
}
