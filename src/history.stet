// The versions of one record.

// A tenant's commits are numbered from 1, in one sequence that follows it from store to store. The
// snapshot at version n shows the first n commits.
pub type Version = Size

// A record's value, and the version of the commit that wrote it.
pub data Record { value: Text, version: Version }

data Change {
  version: Version,
  value: Text?,  // none for a deletion
}

pub type History { changes: List<Change> = [] }
  claim every later in 0..@changes.size {
    every earlier in 0..later { @changes[earlier].version < @changes[later].version }
  }

// A commit that wrote `value` as this version leaves this record.
pub spec fn is_written(record: Record?, value: Text?, version: Int) -> Bool {
  match record {
    some(found) => value == found.value and found.version == version
    none => value is none
  }
}

pub fn History.new() -> History { History {} }

pub fn History.is_empty(self) -> Bool { @changes.is_empty() }

// Returns 0, which is older than any commit, if no change is remembered.
pub fn History.last_changed(self) -> Version { @changes.last()?.version else 0 }

pub fn History.at(self, snapshot: Version) -> Record? {
  change = try @changes.get(@count_through(snapshot) - 1)
  Record { value: try change.value, version: change.version }
}

pub fn History.add(edit self, version: Version, take value: Text?) {
  require version > @last_changed()
  claim @last_changed() == version
  claim every snapshot: Version {
    if snapshot < version {
      @at(snapshot) == (old self).at(snapshot)
    } else {
      is_written(@at(snapshot), old value, version)
    }
  }

  @changes.push(Change { version, value })
}

// Drops the changes that no snapshot from `horizon` on can see.
pub fn History.forget_before(edit self, horizon: Version) {
  claim max(@last_changed(), horizon) == max((old self).last_changed(), horizon)
  claim every snapshot: Version {
    if snapshot >= horizon { @at(snapshot) == (old self).at(snapshot) }
  }

  count = @count_through(horizon)
  is_visible = count > 0 and @changes[count - 1].value is not none
  @changes.remove_range(0, if is_visible { count - 1 } else { count })
}

fn History.count_through(self, snapshot: Version) -> Int {
  claim 0 <= result <= @changes.size
  claim every index, change in @changes { (index < result) == (change.version <= snapshot) }

  @changes.partition_point(change => change.version <= snapshot)
}
