import system { FakeDisk }
import ./stores { Root }

with Fs, Disk, FileInfo, FileControl = FakeDisk.new()

fn Replica.save(edit self, key: Text, value: Text?) { @commit(Map.of_pairs([(key, value)])) }

// Transaction t has just begun, and sees a and b.
fn replica_with_transaction() -> Replica {
  var replica =
    Replica.create(Place { root: Root { path: "data" }, store: "east", tenant: "acme" }, :owner, 0)
  replica.save("b", "1")
  replica.save("a", "2")
  replica.begin("t")
  replica
}

test "a transaction sees its snapshot and its own writes" {
  var replica = replica_with_transaction()
  replica.save("b", none)
  replica.save("d", "later")
  replica.forget_before(replica.latest())
  replica.write("t", "a", none)
  replica.write("t", "aa", "mine")

  expect replica.scan("t")
    == [("aa", Seen { value: "mine", version: none }), ("b", Seen { value: "1", version: 1 })]
}

test "only a later change to the same record is a conflict" {
  var replica = replica_with_transaction()
  replica.save("b", each(some("changed"), none))
  replica.write("t", "a", "mine")
  expect replica.find_conflict(replica.running["t"].writes, since: 2) is none

  replica.write("t", "b", "mine")
  expect replica.find_conflict(replica.end("t").writes, since: 2) == "b"
}
