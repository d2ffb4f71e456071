// Compares a Tenant with a model that has one store and no moves. If they always agree, no
// transaction can tell that a move happened.
import random
import system { FakeDisk }
import ./fixtures { create_acme, is_routine, open_acme }
import ./pacing { Pace }
import ./refusals { Refusal }
import ./replica { Seen }
import ./tenant { Outcome, Tenant }

with Fs, Disk, FileInfo, FileControl = FakeDisk.new()

type Client = t1 | t2 | t3 | t4
type Setting = a | b | c | d
type Store = east | west | north
type Small = Int where 0 <= it <= 2

// A client that isn't running a transaction begins one first.
type Step =
  | look(Client)
  | write(Client, Setting, Small?)
  | commit(Client)
  | rollback(Client)
  | move(Store, batch: Small, lag: Small)
  | advance
  | cancel
  | clear
  | power_cut(seed: u8)

// Each transaction has its own copy of every record, and is told of every commit that overlaps it.
type ModelTransaction {
  view: Map<Setting, Seen>,
  written: Set<Setting> = Set(),
  written_by_others: Set<Setting> = Set(),
}

type Model {
  records: Map<Setting, Seen> = Map(),
  version: Size = 0,
  running: Map<Client, ModelTransaction> = Map(),
}

fn Model.expect_commit(edit self, client: Client, outcome: Outcome) {
  transaction = @running.swap_remove(client) else panic("it has begun")
  clashes = transaction.written.intersection(transaction.written_by_others)
  if transaction.written.is_empty() {
    expect outcome == :read_only
  } else if not clashes.is_empty() {
    expect outcome is :conflict(key, _) and clashes.any(clash => clash.name == key)
  } else {
    @version += 1
    expect outcome == :committed(@version)
    for other in @running.keys() {
      @running[other].written_by_others.add_all(transaction.written)
    }

    for key in transaction.written {
      match transaction.view.get(key) {
        some(seen) => @records[key] = Seen { value: seen.value, version: @version }
        none => @records.swap_remove(key)
      }
    }
  }
}

fn take_step(edit engine: Tenant, edit model: Model, step: Step) {
  if step is :look(client) | :write(client, _, _) | :commit(client) | :rollback(client)
      and not model.running.has(client) {
    engine.begin(client.name)
    model.running[client] = ModelTransaction { view: model.records }
  }

  match step {
    :write(client, key, number) => {
      engine.write(client.name, key.name, number.map(value => "{value}"))
      edit transaction = model.running[client]
      transaction.written.add(key)
      match number {
        some(value) => transaction.view[key] = Seen { value: "{value}", version: none }
        none => transaction.view.swap_remove(key)
      }
    }
    :commit(client) => model.expect_commit(client, engine.commit(client.name))
    :rollback(client) => {
      engine.rollback(client.name)
      model.running.swap_remove(client)
    }
    :move(store, batch, lag) =>
      engine.start_move(store.name, Pace { batch: batch + 1, max_lag: lag })
    :advance => if engine.move is :sending(_) { engine.advance_move() }
    :cancel => engine.cancel_move()
    :clear => engine.clear()
    :look(_) | :power_cut(_) => {}
  }
}

fn compare(steps: [Step]) {
  var engine = create_acme("east"), model = Model {}
  for step in steps {
    if step is :power_cut(seed) {
      _ = take engine
      Disk.restart(seed)
      engine = open_acme()
      model.running.clear()
    }

    take_step(edit engine, edit model, step) catch Refusal(refusal) { expect is_routine(refusal) }
    for client, transaction in model.running {
      expected = Setting.all.filter_map(key => (Text(key.name), try transaction.view.get(key)))
      expect engine.scan(client.name) == expected
    }
  }
}

test "the engine matches the model" (steps: List<Step>) { compare(steps) }

// Evenly drawn steps interrupt most moves before they switch, so these favor finishing them.
fn draw_step(edit rng: random.Rng) -> Step {
  client = Client.all[rng.below(4)]
  key = Setting.all[rng.below(4)]
  match rng.below(100) {
    0..=7 => :look(client)
    8..=29 => :write(client, key, rng.below(3))
    30..=41 => :write(client, key, none)
    // t4 seldom ends, so that its transactions span whole moves.
    42..=64 => :commit(Client.all[rng.below(3)])
    65..=67 => :commit(:t4)
    68..=69 => :rollback(client)
    70..=76 => :move(Store.all[rng.below(3)], rng.below(3), rng.below(3))
    77..=90 => :advance
    91..=97 => :clear
    98 => :cancel
    else => :power_cut(u8(rng.below(10)))
  }
}

test "the engine matches the model through many moves" {
  var rng = random.new(each(0..40))
  compare(List.filled_by(600, _ => draw_step(edit rng)))
}

test "the engine matches the model through many cancels after the switch" {
  var rng = random.new(each(0..40))
  compare(List.filled_by(400, _ => {
    step = draw_step(edit rng)
    if step is :clear { :cancel } else { step }
  }))
}
