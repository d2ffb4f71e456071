// Moves a tenant about while stores go away and come back, and to names that can't be stores.
// Whatever the operator does, the tenant can still be opened, with its record, and moved again.
import io
import random
import system { FakeDisk }
import ./fixtures { create_acme, data_folder, is_routine, open_acme, save }
import ./pacing { Pace }
import ./refusals { Refusal }
import ./stores { Name }
import ./tenant { MoveFailed, Tenant }

with Fs, Disk, FileInfo, FileControl = FakeDisk.new()

type Store = east | west | north | south

table BadStore | store: Name {
  too_long     | "too-long".repeat(40)
  file         | "notes"
  capitals     | "vault"
}

type Step =
  | restart(unreadable: List<Store>)
  | repair(Store)
  | move(Store)
  | move_astray(BadStore)
  | advance
  | cancel
  | clear

fn set_up() -> Tenant {
  for store in Store.all { io.make_folders("data/{store}") }
  Fs.files["data/notes"] = []
  Fs.ignores_case = true
  io.make_folders("data/Vault")
  var acme = create_acme("east")
  save(edit acme, "a", "kept")
  expect acme.owner.latest() == 1
  acme
}

fn count_copies() -> Int {
  Fs.files.count((path, _) => path.ends_with("/acme.handover/log.0"))
}

fn take_step(edit acme: Tenant, step: Step) {
  match step {
    :repair(store) => Fs.denied.retain(path => path != "data/{store}")
    :move(store) => acme.start_move(store.name, Pace {})
    :move_astray(bad) => acme.start_move(bad.store, Pace {})
    :advance => if acme.move is :sending(_) { acme.advance_move() }
    :cancel => acme.cancel_move()
    :clear => acme.clear()
    :restart(_) => {}
  }
}

fn expect_movable(edit acme: Tenant) {
  if acme.move is :sending(_) | :draining(_) {
    acme.cancel_move() catch Refusal(refusal) { expect is_routine(refusal) }
  }

  // Each store may have an unusable copy.
  for _ in Store.all {
    acme.clear() catch Refusal(refusal) { expect is_routine(refusal) }
  }

  acme.start_move("spare", Pace {})
  while acme.move is :sending(_) { acme.advance_move() }
  acme.clear()
}

fn check(steps: [Step]) {
  var acme = set_up()
  for step in steps {
    if step is :restart(unreadable) {
      away = unreadable.filter(store => store.name != acme.owner.store())
      Fs.denied = away.map(store => "data/{store}")
      _ = take acme
      acme = open_acme()
    }

    take_step(edit acme, step) catch failure {
      match failure {
        Refusal(:unusable_copy(_)) | MoveFailed(_) => {}
        Refusal(refusal) if is_routine(refusal) => {}
        else => panic("the owner's store works")
      }
    }

    expect stores.places(data_folder(), "acme").any(place => place.store == acme.owner.store())
    expect count_copies() <= if acme.move is :idle { 1 } else { 2 }
  }

  Fs.denied = []
  expect_movable(edit acme)
  _ = take acme

  var reopened = open_acme()
  reopened.begin("t")
  expect reopened.get("t", "a")?.value == "kept" and count_copies() == 1
}

test "no outage leaves a copy that's forgotten" (steps: List<Step>) { check(steps) }

test "a move that fails to start reports a copy exactly when it left one" {
  var acme = set_up()
  store: Name = if each(true, false) { each("west", "new") } else { each(BadStore.all).store }
  Fs.failing_changes = [each(0..25)]
  acme.start_move(store, Pace {}) catch MoveFailed(_) {}
  Fs.failing_changes = []

  expect acme.has_copy_in(store) == Fs.is_folder("data/{store}/acme.handover")
}

// Evenly drawn steps seldom let a move finish.
fn draw_step(edit rng: random.Rng) -> Step {
  match rng.below(22) {
    0..=1 => :restart(Store.all.filter(_ => rng.below(2) == 0))
    2..=7 => :repair(Store.all[rng.below(Store.all.size)])
    8..=11 => :move(Store.all[rng.below(Store.all.size)])
    12..=16 => :advance
    17 => :cancel
    18..=19 => :move_astray(BadStore.all[rng.below(BadStore.all.size)])
    else => :clear
  }
}

test "no outage leaves a copy that's forgotten, through many moves" {
  var rng = random.new(each(0..20))
  check(List.filled_by(200, _ => draw_step(edit rng)))
}
