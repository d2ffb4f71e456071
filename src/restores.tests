// Moves a tenant about while stores are backed up, restored, and can't be read for a while. No
// copy that can be read, and is ahead of the owner, is ever passed over or removed.
import io
import random
import system { FakeDisk }
import ./fixtures { acme_in, create_acme, find_acme, is_routine, open_acme, save }
import ./pacing { Pace }
import ./refusals { Refusal }
import ./replica { Replica }
import ./roles { Standing }
import ./stores { Place, Root }
import ./tenant { MoveFailed, Tenant }

with Fs, Disk, FileInfo, FileControl = FakeDisk.new()

type Store = east | west | north

type Step =
  | back_up
  | restore_owner(unreadable: List<Store>)
  | repair
  | commit
  | move(Store)
  | advance
  | cancel
  | clear

type Files = Map<Text, List<u8>>

fn files_in(store: Str) -> Files {
  prefix = "data/{store}/acme.handover/"
  Map.of_pairs(Fs.files.filter_map((path, bytes) => (Text(try path.strip_prefix(prefix)), bytes)))
}

fn put_files(target: Place, files: Files) {
  io.remove_tree(target.folder())
  io.make_folders(target.folder())
  for name, bytes in files { io.save("{target.folder()}/{name}", bytes) }
}

// Opens a duplicate of each copy, so that the stores' own files aren't touched.
fn readable_copies() -> List<Standing> {
  var found = List<Standing>()
  for store in Store.all {
    if Fs.denied.has("data/{store}") or files_in(store.name).is_empty() { continue }
    duplicate = acme_in(store.name, Root { path: "scratch" })
    put_files(duplicate, files_in(store.name))
    found.push(Replica.open(duplicate).standing())
  }

  found
}

fn copies_after(version: Int) -> List<(Text, Files)> {
  ahead = readable_copies().filter(found => found.latest > version)
  ahead.map(found => (Text(found.store), files_in(found.store)))
}

// Where the tenant is refused, this accepts the loss by hand.
fn reopen(owner: Str) -> Tenant {
  restored = readable_copies().first_where(found => found.store == owner) else panic("it's there")
  ahead = copies_after(restored.latest)
  if not ahead.is_empty() {
    owner_files = files_in(owner)
    expect find_acme() fails _
    expect copies_after(restored.latest) == ahead and files_in(owner) == owner_files
    for (store, _) in ahead { io.remove_tree(acme_in(store).folder()) }
  }

  open_acme()
}

fn take_step(edit acme: Tenant, step: Step) {
  match step {
    :repair => Fs.denied = []
    :commit => save(edit acme, "a", "{acme.owner.latest()}")
    :move(store) => acme.start_move(store.name, Pace {})
    :advance => if acme.move is :sending(_) { acme.advance_move() }
    :cancel => acme.cancel_move()
    :clear => acme.clear()
    :back_up | :restore_owner(_) => {}
  }
}

fn check(steps: [Step]) {
  var acme = create_acme("east")
  var backups = Map.of_pairs([(Text("east"), files_in("east"))])
  for step in steps {
    owner = copy acme.owner.store()
    if step is :back_up { backups[owner] = files_in(owner) }
    if step is :restore_owner(unreadable) and backups.get(owner) is some(backup) {
      _ = take acme
      Fs.denied = unreadable.filter(store => store.name != owner).map(store => "data/{store}")
      put_files(acme_in(owner), backup)
      acme = reopen(owner)
    }

    version = acme.owner.latest()
    ahead = copies_after(version)
    take_step(edit acme, step) catch failure {
      expect (failure is Refusal(refusal) and is_routine(refusal))
        or failure is Refusal(:unusable_copy(_)) | MoveFailed(_)
        or not ahead.is_empty()
    }

    for (store, files) in ahead { expect files_in(store) == files }
  }
}

test "no restore costs a copy that's ahead of the owner" (steps: List<Step>) { check(steps) }

// Evenly drawn steps seldom let a move finish.
fn draw_step(edit rng: random.Rng) -> Step {
  match rng.below(20) {
    0 => :back_up
    1..=2 => :restore_owner(Store.all.filter(_ => rng.below(2) == 0))
    3..=5 => :repair
    6..=8 => :commit
    9..=11 => :move(Store.all[rng.below(Store.all.size)])
    12..=16 => :advance
    17 => :cancel
    else => :clear
  }
}

test "no restore costs a copy that's ahead of the owner, through many moves" {
  var rng = random.new(each(0..20))
  check(List.filled_by(100, _ => draw_step(edit rng)))
}
