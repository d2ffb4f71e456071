// Runs a script's statements on the tenants, and prints what happens.
part store_control, evacuation

import io
import system { unquoted_line }
import tasks
import ./diagnostics { explain }
import ./pacing { Pace }
import ./progress
import ./recovery { OutOfReach }
import ./refusals { Refusal }
import ./replica { Replica, Seen, Unrestorable }
import ./roles { LostCommits }
import ./roster { Roster, Stage }
import ./script { Control, Mistake, MoveRequest, Operation, Statement, StoreControl }
import ./stores { Name, Place, Root, StoreClosed, StoreError }
import ./tenant { MoveFailed, Outcome, Tenant }

const killed_exit_code: u8 = 137  // what a shell reports for SIGKILL

// Each open tenant holds files open, so beyond this many the idle ones are closed.
const tenants_kept_open = 32

pub unique type Session {
  root: Root,
  kept_open: Int = tenants_kept_open,
  tenants: Map<Name, Tenant> = Map(),  // those that are open
  transactions: Map<Text, Name> = Map(),  // the tenant of each that's running
  moving: Set<Name> = Set(),  // the tenants whose moves take a step after each statement
  evacuations: Map<Name, Evacuation> = Map(),  // by store
  pub readonly has_trouble: Bool = false,
}
  // A tenant is never closed, or opened afresh, while it has a transaction or a move that's
  // running.
  claim every id, name in @transactions {
    @tenants.get(name) is some(customer) and customer.is_running(id)
  }
  claim every name in @moving {
    @tenants.get(name) is some(customer) and customer.move is :sending(_)
  }
  // Nothing that's done to a move or to another tenant disturbs a transaction.
  claim every method except [run, finish, begin, operate] { @has_views_of(old self) }

spec fn Session.has_views_of(self, earlier: Session) -> Bool {
  identical(@transactions, earlier.transactions) and every id, name in @transactions {
    every key: Text {
      @tenants.get(name)?.view(id, key) == earlier.tenants.get(name)?.view(id, key)
    }
  }
}

spec fn Session.is_settled(self, name: Name) -> Bool {
  @tenants.get(name) is some(customer) and customer.move is not :sending(_) | :unusable(_)
}

pub fn Session.new(take root: Root) -> Session {
  stores.take_stock(root)
  Session { root }
}

pub fn Session.run(edit self, statement: Statement) {
  claim if statement is :create(_, _) | :on_tenant(_, _) | :on_store(_, _) {
    @has_views_of(old self)
  }

  match statement {
    :create(name, store) => @create(name, store)
    :begin(id, name) => @begin(id, name)
    :in_transaction(id, operation) => @operate(id, operation)
    :on_tenant(name, control) => _ = @control(name, control)
    :on_store(store, control) => @control_store(store, control)
    :kill => tasks.quit(killed_exit_code)
  }

  @advance_all()
  @take_turns()
}

// Rolls back the transactions that the script left running, waits for the moves that aren't paused,
// and runs each evacuation to its end.
pub fn Session.finish(edit self) {
  for id in @transactions.keys().sorted() { @operate(id, :rollback) }
  @wait_for_moves()
  for store in @evacuations.keys().sorted() { @finish_evacuation(store) }
}

fn Session.wait_for_moves(edit self) {
  for name in @moving.keys() { @wait_for_switch(name) }
}

// Returns false if there's no such tenant.
fn Session.try_open(edit self, name: Name) -> Bool {
  if @tenants.has(name) { return true }
  if @tenants.size >= @kept_open {
    @tenants.retain((other, customer) => customer.has_transactions() or @moving.has(other))
  }

  @tenants[name] = recovery.open_tenant(@root, name) else return false
  @update_rosters(name)
  true
}

fn Session.open(edit self, name: Name) {
  if not @try_open(name) { fail Mistake { message: "there's no tenant {name}" } }
}

fn Session.create(edit self, name: Name, store: Name) {
  exists = @try_open(name) catch OutOfReach(e) {
    return @report_trouble(name, "refused, {e.reason()}")
  }

  if exists {
    @report_trouble(name, "refused, it's already in {@tenants[name].owner.store()}")
    return
  }

  @root.check_open(store) catch StoreClosed(e) { return @report_trouble(name, "refused, {e}") }
  @tenants[name] = Tenant(Replica.create(Place { root: @root, store, tenant: name }, :owner, 0))
  say(name, "created in {store}")
}

fn Session.begin(edit self, id: Text, name: Name) {
  if @transactions.has(id) { fail Mistake { message: "{id} is already running" } }
  @open(name)
  @transactions[id] = name

  edit customer = @tenants[name]
  customer.begin(id)
  say(id, "began in {customer.owner.store()} at version {customer.owner.latest()}")
}

fn Session.operate(edit self, id: Text, operation: Operation) {
  name = @transactions.get(id) else fail Mistake { message: "{id} isn't running" }
  if operation is :commit | :rollback { @transactions.swap_remove(id) }

  edit customer = @tenants[name]
  earlier = progress.phase(customer)
  match operation {
    :get(key) => say(id, describe_record(key, customer.get(id, key)))
    :scan => for (key, seen) in customer.scan(id) { say(id, describe_record(key, seen)) }
    :write(key, value) => customer.write(id, key, value)
    :commit => say(id, describe_outcome(customer.commit(id)))
    :rollback => {
      customer.rollback(id)
      say(id, "rolled back")
    }
  }

  if progress.phase(customer) != earlier { @track_and_show(name) }
}

type Verdict = done | refused | failed

// An evacuation stops when a move out of its store is held up or undone before the switch.
table stops_evacuation(control: Control, verdict: Verdict, had_switched: Bool) -> Bool {
  _                 | _        | true => false
  _                 | :refused | _    => false
  :pause or :cancel | :done    | _    => true
  _                 | :done    | _    => false
  :clear            | :failed  | _    => false
  _                 | :failed  | _    => true
}

fn Session.control(edit self, name: Name, control: Control) -> Verdict {
  // A `wait` that reports no trouble leaves no move short of its switch, and no unusable copy.
  claim if succeeds and control is :wait { @has_trouble or @is_settled(name) }

  @open(name)
  had_switched = @tenants[name].move is :draining(_)
  var verdict = Verdict.done
  @try_control(name, control) catch failure {
    match failure {
      Refusal(refusal) => {
        @report_refusal(name, refusal)
        verdict = :refused
      }
      MoveFailed(e) => {
        @report_failed_move(name, e)
        verdict = :failed
      }
      StoreError(e) => fail e
      LostCommits(e) => fail e
      Unrestorable(e) => fail e
    }
  }

  if stops_evacuation(control, verdict, had_switched) { @stop_evacuating_owner(name) }
  verdict
}

fn Session.try_control(edit self, name: Name, control: Control) {
  claim if succeeds and control is :wait { @has_trouble or @is_settled(name) }
  claim before Place.remove(removed) {
    if control is :cancel { (old @tenants).get(name)?.destination() == removed.store }
  }

  if control is :step | :pause { @tenants[name].check_sending() }
  if control is :wait | :resume { @tenants[name].check_no_unusable_copy() }

  // The destination may have been closed while its copy, or the owner's, couldn't be read.
  if control is :step | :wait | :resume
      and not @moving.has(name)
      and @tenants[name].move is :sending(destination) {
    @tenants[name].check_open(destination.store())
  }

  match control {
    :move(request) => {
      @tenants[name].start_move(request.to, request.pace)
      if not request.is_paused { @resume(name) }
    }
    :step => @step(name)
    :wait => {
      @resume(name)
      if @moving.has(name) { return @wait_for_switch(name) }
    }
    :pause => @moving.swap_remove(name)
    :resume => @resume(name)
    :cancel => {
      @moving.swap_remove(name)
      @tenants[name].cancel_move()
    }
    :clear => @tenants[name].clear()
    :status => {}
  }

  @track_and_show(name)
}

// After a kill, nobody knows whether a move had switched. So it's fine to resume one that had.
fn Session.resume(edit self, name: Name) {
  if @tenants[name].move is :sending(_) { @moving.add(name) }
}

fn Session.wait_for_switch(edit self, name: Name) {
  claim if succeeds and (old @moving).has(name) { @has_trouble or @is_settled(name) }

  while @moving.has(name) {
    invariant if (old @moving).has(name) { @moving.has(name) or @has_trouble or @is_settled(name) }

    @advance(name)
  }
}

fn Session.step(edit self, name: Name) {
  claim if succeeds and (old @moving).has(name) { @moving.has(name) or @is_settled(name) }

  @tenants[name].advance_move() catch failure {
    @moving.swap_remove(name)
    fail failure
  }

  if @tenants[name].move is not :sending(_) { @moving.swap_remove(name) }
}

fn Session.advance_all(edit self) {
  for name in @moving.keys() { @advance(name) }
}

// Takes a step in the background, which is only reported if it starts a new phase.
fn Session.advance(edit self, name: Name) {
  claim if succeeds and (old @moving).has(name) {
    @moving.has(name) or @has_trouble or @is_settled(name)
  }

  earlier = progress.phase(@tenants[name])
  @step(name) catch MoveFailed(e) {
    @report_failed_move(name, e)
    return @stop_evacuating_owner(name)
  }

  if progress.phase(@tenants[name]) != earlier { @track_and_show(name) }
}

// Each change in a move's phase, and each pause, has to go through this.
fn Session.track_and_show(edit self, name: Name) {
  @update_rosters(name)
  @show_status(name)
}

fn Session.show_status(self, name: Name) {
  is_paused = @tenants[name].move is :sending(_) and not @moving.has(name)
  say(name, progress.describe(@tenants[name]) + if is_paused { " (paused)" } else { "" })
}

fn Session.report_refusal(edit self, name: Name, refusal: Refusal) {
  claim @has_trouble

  if refusal is :source_lost(cause) { explain(unquoted_line("{cause}")) }
  @report_trouble(name, "refused, {refusal}")
}

fn Session.report_failed_move(edit self, name: Name, failure: MoveFailed) {
  claim @has_trouble

  cause = failure.cause
  if cause.is_away { explain("store {cause.store}: it's away") }
  @report_trouble(name, "store {cause.store} failed, {cause.reason}")
  @track_and_show(name)
}

// The script goes on after this, so that running transactions aren't lost.
fn Session.report_trouble(edit self, subject: Str, message: Str) {
  claim @has_trouble

  @has_trouble = true
  say(subject, message)
}

fn say(subject: Str, message: Str) { Console.print("{subject}: {message}") }

fn describe_record(key: Str, seen: Seen?) -> Text {
  match seen {
    none => "{key} is not set"
    some(Seen { value, version: none }) => "{key} = {value} (uncommitted)"
    some(Seen { value, version: some(version) }) => "{key} = {value} (version {version})"
  }
}

fn describe_outcome(outcome: Outcome) -> Text {
  match outcome {
    :committed(version) => "committed as version {version}"
    :read_only => "committed with no writes"
    :conflict(key, store) => "aborted, {key} was changed in {store}"
  }
}
