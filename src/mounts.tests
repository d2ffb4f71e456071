// Runs scripts while disks are unmounted and mounted again, between runs and during them. Once
// they're all back, every tenant has every commit that was reported, and can move.
import io
import random
import system { FakeDisk, FakeStdout, Stdout }
import ./fixtures { data_folder }
import ./script { Mistake }
import ./session { Session }

with Fs, Disk, FileInfo, FileControl = FakeDisk.new(), Stdout, Console = FakeStdout.new()

type Customer = acme | beta
type Store = east | west | north
type Order = step | wait | resume | cancel | clear

type Step =
  | unmount(Store)
  | mount(Store)
  | restart
  | power_cut(seed: u8)
  | upgrade  // The last run was of a version that kept nothing but the copies.
  | create(Customer, Store)
  | commit(Customer)
  | move(Customer, Store)
  | order(Customer, Order)
  | evacuate(Store, to: Store)

type World {
  session: Session? = none,
  used: Set<Store> = Set(),  // those that have had a copy
  away: Set<Store> = Set(),
  commits: Map<Customer, Int> = Map(),  // for each tenant that was created
}

// Returns what the script printed. A failure ends the run, and the next script starts another.
fn World.run(edit self, lines: Str) -> Text {
  Stdout.out = []
  var running = @session.take() else Session(data_folder())
  for line in lines.lines() {
    running.run(script.parse(line) else panic("the line has a statement")) catch failure {
      expect not @away.is_empty()
      if failure is Mistake(_) { panic("a tenant that was created wasn't found") }
      return Stdout.out.utf8_lossy()
    }
  }

  @session = running
  Stdout.out.utf8_lossy()
}

fn has_copy(store: Store) -> Bool {
  Customer.all.any(customer => Fs.files.has("data/{store}/{customer}.handover/log.0"))
}

fn count_copies(customer: Customer) -> Int {
  Fs.files.count((path, _) => path.ends_with("/{customer}.handover/log.0"))
}

fn World.take_step(edit self, step: Step) {
  match step {
    :unmount(store) => if @used.has(store) and not @away.has(store) {
      io.rename("data/{store}", "disks/{store}")
      io.make_folders("data/{store}")
      @away.add(store)
    }
    :mount(store) => if @away.has(store) {
      io.remove("data/{store}")
      io.rename("disks/{store}", "data/{store}")
      @away.swap_remove(store)
    }
    :restart => @session = none
    :power_cut(seed) => {
      @session = none
      Disk.restart(seed)
    }
    :upgrade => if @away.is_empty() { @upgrade() }
    :create(customer, store) => @create(customer, store)
    :commit(customer) => if @commits.get(customer) is some(count) {
      printed = @run("begin t {customer}\nput t count {count + 1}\ncommit t")
      if printed.contains("committed") { @commits[customer] += 1 }
    }
    :move(customer, store) => if @commits.has(customer) {
      _ = @run("move {customer} {store} paused")
    }
    :order(customer, order) => if @commits.has(customer) { @obey(customer, order) }
    :evacuate(store, to) => if @used.has(store) { @evacuate(store, to) }
  }
}

// Leaves out what other tenants' moves print.
fn World.ask(edit self, customer: Customer, statement: Str) -> List<Text> {
  @run(statement).lines().filter_map(line => Text(try line.strip_prefix("{customer}: ")))
}

// A tenant that's in no mounted store never ends the run, whichever stores are away.
fn World.create(edit self, customer: Customer, store: Store) {
  is_in_sight = Store.all.any(other => Fs.files.has("data/{other}/{customer}.handover/log.0"))
  printed = @ask(customer, "create {customer} {store}")
  expect is_in_sight or @session is not none

  if @commits.has(customer) {
    expect not printed.any(line => line.starts_with("created"))
  } else if @away.map(other => other.name).min() is some(first) {
    expect printed == ["refused, {first} can't be read and may have it"]
  } else {
    expect printed == ["created in {store}"]
    @commits[customer] = 0
  }
}

// `wait` and `resume` are refused exactly when the status shows an unusable copy, and `cancel` is
// then refused too.
fn World.obey(edit self, customer: Customer, order: Order) {
  statuses = @ask(customer, "status {customer}")
  printed = @ask(customer, "{order} {customer}")
  if order is not :wait | :resume | :cancel { return }

  status = statuses.last() else return
  match Store.all.first_where(store => status.contains("the copy in {store} is unusable")) {
    some(store) => expect printed == ["refused, the copy in {store} is unusable"]
    none => expect order is :cancel or not printed.any(line => line.starts_with("refused"))
  }
}

// Runs an evacuation to the script's end, and then opens the store for the other steps.
fn World.evacuate(edit self, store: Store, to: Store) {
  _ = @run("evacuate {store} {to}")
  var running = @session.take() else Session(data_folder())
  running.finish() catch _ { expect not @away.is_empty() }
  if Stdout.out.contains("closed, 0 tenants") {
    expect not @away.has(store) and not has_copy(store)
  }

  _ = take running
  _ = @run("reopen {store}")
}

fn remove_hidden(folder: Path) {
  for name in io.list_names(folder) {
    if name.starts_with(".") { io.remove_tree("{folder}/{name}") }
  }
}

fn World.upgrade(edit self) {
  @session = none
  remove_hidden("data")
  for store in @used { remove_hidden("data/{store}") }
  @used.retain(has_copy)
  _ = @run("")
}

fn World.expect_intact(edit self, customer: Customer, count: Int) {
  _ = @run("cancel {customer}\nclear {customer}\nmove {customer} spare\nwait {customer}")
  printed = @run("clear {customer}\nbegin t {customer}\nget t count\nrollback t").lines()
  expect printed[..2] == ["{customer}: in spare", "t: began in spare at version {count}"]
  expect count == 0 or printed[2] == "t: count = {count} (version {count})"
  expect count_copies(customer) == 1
}

fn check(steps: [Step]) {
  io.make_folders("data")
  io.make_folders("disks")
  var world = World {}
  for step in [:create(:acme, :east)] + steps {
    world.take_step(step)
    world.used.extend(Store.all.filter(has_copy))
    for store in world.away { expect io.list_names("data/{store}").is_empty() }
    for customer in Customer.all { expect count_copies(customer) <= 2 }
  }

  for store in Store.all { world.take_step(:mount(store)) }
  world.take_step(:restart)
  for customer, count in copy world.commits { world.expect_intact(customer, count) }
}

test "no disk that's unmounted for a while costs a tenant anything" (steps: List<Step>) {
  check(steps)
}

// Evenly drawn steps seldom let a move finish.
fn draw_step(edit rng: random.Rng) -> Step {
  customer = Customer.all[rng.below(Customer.all.size)]
  store = Store.all[rng.below(Store.all.size)]
  match rng.below(30) {
    0..=1 => :unmount(store)
    2..=7 => :mount(store)
    8..=9 => :restart
    10 => :power_cut(u8(rng.below(10)))
    11 => :upgrade
    12..=13 => :create(customer, store)
    14..=16 => :commit(customer)
    17..=20 => :move(customer, store)
    21..=23 => :order(customer, :wait)
    24..=26 => :order(customer, :clear)
    else => :order(customer, Order.all[rng.below(Order.all.size)])
  }
}

test "no disk that's unmounted for a while costs a tenant anything, through many moves" {
  var rng = random.new(each(0..20))
  check(List.filled_by(200, _ => draw_step(edit rng)))
}

test "no disk that's unmounted for a while costs a tenant anything, through many evacuations" {
  var rng = random.new(each(0..20))
  check(List.filled_by(100, _ => {
    if rng.below(6) > 0 { return draw_step(edit rng) }
    :evacuate(Store.all[rng.below(3)], Store.all[rng.below(3)])
  }))
}
