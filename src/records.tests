type Letter = a | b | c
type Commit = List<(Letter, Text?)>

// Returns the records after these commits, and a full copy of every snapshot.
fn build(commits: [Commit]) -> (Records, List<Page>) {
  var records = Records(0), snapshots: List<Page> = [Page()]
  for commit in commits {
    writes: Writes = Map.of(commit, ((key, value)) => (Text(key.name), value))
    var snapshot = copy snapshots[snapshots.size - 1]
    for key, written in writes {
      match written {
        some(value) => snapshot[key] = Record { value, version: snapshots.size }
        none => snapshot.swap_remove(key)
      }
    }

    snapshots.push(snapshot)
    records.commit(writes)
  }

  (records, snapshots)
}

test "forgetting old versions leaves later snapshots alone" (commits: List<Commit>, cut: u8) {
  var (records, snapshots) = build(commits)
  horizon = Int(cut) % snapshots.size
  records.forget_before(horizon)

  for version in horizon..snapshots.size {
    expect records.commits_after(version).size == commits.size - version
    for key in Letter.all {
      expect records.get(key.name, version) == snapshots[version].get(key.name)
      expect records.has_changed(key.name, since: version)
        == commits[version..].any(commit => commit.any(write => write.0 == key))
    }
  }
}

test "a snapshot can be copied a page at a time" (commits: List<Commit>, cut: u8) {
  (records, snapshots) = build(commits)
  version = Int(cut) % snapshots.size
  var copied = Records(version)
  for _ in 0..2 {
    copied.load(records.page(version, after: copied.last_key(), limit: 2))
  }

  expect copied.page(version, after: none, limit: 9) == snapshots[version]
}

test "a deleted record takes no memory once no snapshot can see it" {
  var (records, _) = build([[(:a, "1")], [(:a, none)]])
  records.forget_before(1)
  expect records.last_key() == "a"
  records.forget_before(2)
  expect records.last_key() is none
}

// Each change is a commit that sets a record, or deletes it.
fn records_after(changes: [(Bool, Bool)]) -> Records {
  var records = Records(0)
  for (key, is_set) in changes {
    var writes = Writes()
    writes["{key}"] = if is_set { "set" } else { none }
    records.commit(writes)
  }

  records
}

test "two snapshots are the same exactly when their records are, whatever was forgotten" (
  common: List<(Bool, Bool)>,
  our_last: (Bool, Bool),
  their_last: (Bool, Bool),
) {
  ours = records_after(common + [our_last])
  var theirs = records_after(common + [their_last])
  latest = ours.latest()
  if each(false, true) { theirs.forget_before(latest) }

  is_same = ours.page(latest, none, 9) == theirs.page(latest, none, 9)
  expect ours.has_same_snapshot(theirs, latest) == is_same
  expect theirs.has_same_snapshot(ours, latest) == is_same
}

test "a bridge brings an earlier copy up to date, whatever was forgotten" (
  shared: List<Commit>,
  later: List<Commit>,
  cut: u8,
) {
  var (earlier, _) = build(shared)
  var (records, snapshots) = build(shared + later)
  records.forget_before(Int(cut) % snapshots.size)

  earlier.commit_all(records.bridge_from(earlier) else panic("the copy agrees"))
  expect earlier.latest() == max(shared.size, records.horizon)
  expect earlier.page(earlier.latest(), after: none, limit: 9) == snapshots[earlier.latest()]
}

test "there's no bridge from a copy that has another history" {
  (earlier, _) = build([[each((Letter.a, "other"), (:b, "1"))]])
  var (records, _) = build([[(:a, "1")], [(:c, "2")]])
  records.forget_before(each(0..=2))
  expect records.bridge_from(earlier) is none
}
