// Compares every line that a Session prints with output_model.tests, while several tenants move,
// are closed and reopened, compact their logs and lose power.
import io
import random
import system { FakeDisk, FakeStdout, Stdout }
import ./output_model { Client, Customer, Line, Model, Order, Plan, Setting, Store }
import ./script { Mistake }
import ./session { Limits, Session, run_line, start_session, take_printed }

with Fs, Disk, FileInfo, FileControl = FakeDisk.new(), Stdout, Console = FakeStdout.new()

type Event = line(Line) | end_of_script | kill | power_cut(seed: u8)

fn compare_line(edit session: Session, edit model: Model, line: Line) {
  // Either of these would be a mistake, and end the script.
  if line is :act(client, _) and not model.is_running(client) {
    compare_line(edit session, edit model, :begin(client, :acme))
  } else if line is :begin(client, _) and model.is_running(client) {
    compare_line(edit session, edit model, :act(client, :commit))
  }

  statement = line.as_script()
  if line is :on_store(store, _) and not model.has_folder(store) {
    expect run_line(edit session, statement) fails Mistake { .. }
    return
  }

  expect (statement, run_line(edit session, statement)) == (statement, model.run(line))
  expect session.has_trouble == model.has_refused
}

fn compare(events: [Event], limits: Limits) {
  io.make_folders("data")
  var session = start_session(limits), model = Model()
  for customer in Customer.all {
    expect run_line(edit session, "create {customer} east") == "{customer}: created in east\n"
  }

  for event in events {
    if event is :line(line) {
      compare_line(edit session, edit model, line)
      continue
    }

    if event is :end_of_script {
      session.finish()
      expect take_printed() == model.finish()
    }

    session = start_session(limits)
    if event is :power_cut(seed) { Disk.restart(seed) }
    model.restart()
  }

  for customer in Customer.all {
    for line in [Line.begin(:t1, customer), :act(:t1, :scan), :order(customer, :status)] {
      compare_line(edit session, edit model, line)
    }
  }
}

test "a session matches the model" (events: List<Event>, limits: Limits) { compare(events, limits) }

// Evenly drawn events seldom let a move finish, or let transactions meet. So these favor one
// tenant, and t4 seldom ends.
fn draw_event(edit rng: random.Rng) -> Event {
  customer = if rng.below(2) == 0 { Customer.acme } else { Customer.all[rng.below(3)] }
  client = Client.all[rng.below(4)]
  brief_client = Client.all[rng.below(3)]
  key = Setting.all[rng.below(3)]
  store = Store.all[rng.below(3)]
  :line(match rng.below(100) {
    0..=6 => :begin(brief_client, customer)
    7..=10 => :act(client, :get(key))
    11..=17 => :act(client, :scan)
    18..=37 => :act(client, :put(key, rng.below(3)))
    38..=44 => :act(client, :delete(key))
    45..=62 => :act(brief_client, :commit)
    63..=65 => :act(:t4, :commit)
    66..=67 => :act(client, :rollback)
    68..=76 => :move(customer, store, 1 + rng.below(3), rng.below(3), rng.below(2) == 0)
    77..=81 => :order(customer, :step)
    82..=87 => :order(customer, :clear)
    88..=96 => :order(customer, Order.all[rng.below(Order.all.size)])
    97 => return :end_of_script
    98 => return :kill
    else => return :power_cut(u8(rng.below(10)))
  })
}

test "a session matches the model through many moves" {
  var rng = random.new(each(0..20))
  compare(List.filled_by(600, _ => draw_event(edit rng)), each(Limits.all))
}

fn draw_store_event(edit rng: random.Rng) -> Event {
  store = Store.all[rng.below(3)]
  plan = Plan { to: Store.all[rng.below(3)], batch: 1 + rng.below(3), lag: rng.below(3) }
  :line(match rng.below(10) {
    0 => :on_store(store, :list)
    1..=5 => :on_store(store, :evacuate(plan))
    else => :on_store(store, :reopen)
  })
}

test "a session matches the model through many evacuations" {
  var rng = random.new(each(0..20))
  one_in = each(3, 8)
  events = List.filled_by(400, _ => {
    if rng.below(one_in) == 0 { draw_store_event(edit rng) } else { draw_event(edit rng) }
  })

  compare(events, each(Limits.all))
}

test "a session matches the model through many cancels" {
  var rng = random.new(each(0..20))
  events = List.filled_by(400, _ => {
    event = if rng.below(20) == 0 { draw_store_event(edit rng) } else { draw_event(edit rng) }
    if event is :line(:order(customer, :clear)) { :line(:order(customer, :cancel)) } else { event }
  })

  compare(events, each(Limits.all))
}
