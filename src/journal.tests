import system { FakeDisk }
import ./fixtures { acme_in, writes_of }
import ./history { Record }
import ./stores { StoreError }

with Fs, Disk, FileInfo, FileControl = FakeDisk.new()

test "what was added survives a power cut" {
  var journal = Journal.create(acme_in("east"), :blank, 7)
  journal.add_page(Map.of_pairs([("a", Record { value: "1", version: 3 })]))
  journal.add_commits([writes_of("b", "2"), writes_of("a", none)])
  journal.set_role(:owner)
  _ = take journal
  Disk.restart(each(0..10))

  (reopened, records) = Journal.open(acme_in("east"))
  expect reopened.role == :owner and records.latest() == 9
  expect records.get("a", 8) == Record { value: "1", version: 3 }
  expect records.page(9, after: none, limit: 9).keys() == ["b"]
}

test "compacting shrinks the log, and keeps every snapshot from the horizon on" {
  var journal = Journal.create(acme_in("east"), :owner, 0), records = Records(0)
  for round in 0..10 {
    var writes = Writes()
    for key in 0..=records_per_checkpoint_page { writes["{key}"] = "round {round}" }
    journal.add_commits([writes])
    records.commit(writes)
  }

  records.forget_before(8)
  journal.log.set_checkpoint_size(1)
  journal.compact_if_due(records)
  _ = take journal

  (reopened, found) = Journal.open(acme_in("east"))
  expect reopened.role == :owner and found.horizon == 8 and found.latest() == 10
  for version in 8..=10 {
    expect found.page(version, none, 9999) == records.page(version, none, 9999)
  }

  expect not Fs.files.any((_, contents) => contents.contains("round 0"))
}

test "a damaged log is refused" {
  var journal = Journal.create(acme_in("east"), :owner, 0)
  for value in ["first", "second"] { journal.add_commits([writes_of("a", value)]) }
  _ = take journal
  var log = copy Fs.files["data/east/acme.handover/log.0"]
  log[log.find_bytes("first") else panic("the value is in the log")] = 'w'
  Fs.files["data/east/acme.handover/log.0"] = log

  expect Journal.open(acme_in("east")) fails StoreError { store: "east", .. }
}

test "a log with an entry that can't be decoded is refused" {
  var journal = Journal.create(acme_in("east"), :owner, 0)
  journal.log.append("not an entry")
  _ = take journal
  expect Journal.open(acme_in("east")) fails StoreError { store: "east", .. }
}

test "after a power cut, a log isn't opened until what it holds is safe from another" {
  var journal = Journal.create(acme_in("east"), :owner, 0)
  journal.add_commits([writes_of("a", "too long to copy on a full disk".repeat(10_000))])
  journal.set_role(:retired("west"))
  _ = take journal
  Disk.restart(0)

  Fs.free_bytes = 0
  expect Journal.open(acme_in("east")) fails StoreError {
    reason: "the log can't be recovered, and the disk may be full",
    ..,
  }

  Fs.free_bytes = 1_000_000
  expect Journal.open(acme_in("east")).0.role == :retired("west")
}

test "a copy isn't created over another, until that's removed" {
  _ = Journal.create(acme_in("east"), :owner, 0)
  expect Journal.create(acme_in("east"), :owner, 0) fails StoreError { .. }

  acme_in("east").remove()
  expect Fs.files.keys().sorted() == ["data/.stores.handover/east", "data/east/.store.handover"]
  _ = Journal.create(acme_in("east"), :owner, 0)
}
