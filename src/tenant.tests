import io
import system { FakeDisk }
import ./fixtures { create_acme, save }

with Fs, Disk, FileInfo, FileControl = FakeDisk.new()

fn Tenant.move_to(edit self, store: Name) {
  @start_move(store, Pace {})
  while @move is :sending(_) { @advance_move() }
}

// The transaction "old" has begun in east, where it sees a.
fn busy_tenant() -> Tenant {
  var tenant = create_acme("east")
  save(edit tenant, "a", "first")
  tenant.begin("old")
  tenant
}

test "an old transaction keeps its snapshot, and commits after the switch" {
  var tenant = busy_tenant()
  save(edit tenant, "a", "second")
  tenant.move_to("west")
  save(edit tenant, "a", "third")

  expect tenant.get("old", "a") == Seen { value: "first", version: 1 }
  expect tenant.clear() fails :source_in_use
  tenant.write("old", "b", "mine")
  expect tenant.commit("old") == :committed(4)
  tenant.clear()
  expect io.list_names("data/east") == [".store.handover"]
}

test "whichever side commits first wins" {
  var tenant = busy_tenant()
  tenant.move_to("west")
  tenant.begin("new")
  for id in ["old", "new"] { tenant.write(id, "a", id) }

  (first, second) = each(("old", "new"), ("new", "old"))
  expect tenant.commit(first) == :committed(2)
  expect tenant.commit(second) == :conflict("a", "west")
}

test "a deletion before the move's snapshot is a conflict that only the source knows" {
  var tenant = busy_tenant()
  save(edit tenant, "a", none)
  tenant.move_to("west")
  tenant.write("old", "a", "mine")
  expect tenant.commit("old") == :conflict("a", "east")
}

test "the destination remembers a deletion for as long as an old transaction runs" {
  var tenant = busy_tenant()
  tenant.move_to("west")
  save(edit tenant, "a", none)
  save(edit tenant, "b", "a later commit, which sweeps")
  tenant.write("old", "a", "mine")
  expect tenant.commit("old") == :conflict("a", "west")
}

test "a destination that fails stops the move, and not the transactions" {
  var tenant = busy_tenant()
  tenant.start_move("west", Pace {})
  for _ in 0..each(0, 1) { tenant.advance_move() }
  Fs.failing_changes = [0]
  expect tenant.advance_move() fails MoveFailed { .. }

  tenant.write("old", "a", "mine")
  expect tenant.commit("old") == :committed(2) and tenant.owner.store() == "east"
  tenant.clear()
  tenant.move_to("west")
}

test "a move to a store that can't be made doesn't stop the next" {
  var tenant = busy_tenant()
  expect tenant.start_move("too-long".repeat(40), Pace {}) fails MoveFailed { .. }
  tenant.move_to("west")
}

// Otherwise a move to a third store could leave three copies, and the tenant wouldn't open.
test "a destination that fails as it's created has to be removed before the next move" {
  var tenant = busy_tenant()
  Fs.failing_changes = [15]
  expect tenant.start_move("west", Pace {}) fails MoveFailed { .. }
  expect Fs.is_folder("data/west/acme.handover")
  expect tenant.start_move("north", Pace {}) fails :unusable_copy("west")
  tenant.clear()
  tenant.move_to("north")
}

test "a cancel that failed can be repeated, and disturbs no transaction" {
  var tenant = busy_tenant()
  tenant.move_to("west")
  tenant.begin("new")
  save(edit tenant, "a", "second")

  Fs.failing_calls = [each(0..80)]
  tenant.cancel_move() catch failure {
    if failure is StoreError(_) | replica.Unrestorable(_) { return }  // These end the run.
  }

  Fs.failing_calls = []
  if tenant.move is :draining(_) { tenant.cancel_move() }
  if tenant.move is :unusable(_) { tenant.clear() }  // The destination couldn't be removed.
  expect tenant.owner.store() == "east" and tenant.owner.latest() == 2
  for id in ["old", "new"] {
    expect tenant.get(id, "a") == Seen { value: "first", version: 1 }
    tenant.write(id, "a", id)
    expect tenant.commit(id) == :conflict("a", "east")
  }
}
