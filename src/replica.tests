import system { FakeDisk }
import ./fixtures { acme_in, writes_of }

with Fs, Disk, FileInfo, FileControl = FakeDisk.new()

// Transaction t has just begun, and sees a and b.
fn replica_with_transaction() -> Replica {
  var replica = Replica.create(acme_in("east"), :owner, 0)
  replica.commit(writes_of("b", "1"))
  replica.commit(writes_of("a", "2"))
  replica.begin("t")
  replica
}

test "a transaction sees its snapshot and its own writes" {
  var replica = replica_with_transaction()
  replica.commit(writes_of("b", none))
  replica.commit(writes_of("d", "later"))
  replica.forget_before(replica.latest())
  replica.write("t", "a", none)
  replica.write("t", "aa", "mine")

  expect replica.scan("t")
    == [("aa", Seen { value: "mine", version: none }), ("b", Seen { value: "1", version: 1 })]
}

test "only a later change to the same record is a conflict" {
  var replica = replica_with_transaction()
  replica.commit(writes_of("b", each(some("changed"), none)))
  replica.write("t", "a", "mine")
  expect replica.find_conflict(replica.running["t"].writes, since: 2) is none

  replica.write("t", "b", "mine")
  expect replica.find_conflict(replica.end("t").writes, since: 2) == "b"
}
