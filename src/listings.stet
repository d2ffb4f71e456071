// Finds a snapshot's keys without going through all those that are kept for other snapshots.
//
// A search that does much extra work leaves a listing of the keys that it found. Later ones start
// from the nearest listing, and apply the commits in between. The extra work all comes from writes,
// so the listings only take memory in step with the commits that are kept.
import sorted { Entry, SortedMap }
import ./history { Version }
import ./records { Records }

// The keys of some snapshots, in order.
pub type Listings { by_snapshot: SortedMap<Version, List<Text>> = SortedMap.new() }

pub fn Listings.new() -> Listings { Listings {} }

// Returns the keys that have a record in this snapshot, in order.
pub fn Listings.keys_at(edit self, records: Records, snapshot: Version) -> List<Text> {
  require records.horizon <= snapshot <= records.latest()

  (keys, extra) = match @nearest(snapshot) {
    some(listing) => update(listing.value, records, from: listing.key, to: snapshot)
    none => {
      found = records.keys_at(snapshot)
      skipped = records.key_count() - found.size
      (found, skipped)
    }
  }

  if 2 * extra > keys.size { _ = @by_snapshot.put(snapshot, keys) }
  keys
}

// Call this when the records forget, since a listing is no use without the commits that follow it.
pub fn Listings.forget_before(edit self, horizon: Version) { @by_snapshot.remove_range(0, horizon) }

fn Listings.nearest(self, snapshot: Version) -> read Entry<Version, List<Text>>? {
  earlier = @by_snapshot.iter().at_most(snapshot).descending().next()
  later = @by_snapshot.iter().greater_than(snapshot).next() else return earlier
  if earlier is some(found) and snapshot - found.key <= later.key - snapshot {
    found
  } else {
    later
  }
}

// Turns one snapshot's keys into another's. Also returns how many writes lie between them.
fn update(listed: [Text], records: Records, from: Version, to: Version) -> (List<Text>, Int) {
  between = records.commits_after(min(from, to))[..(to - from).abs()]
  written = between.flat_map(writes => writes.keys())
  changed = Set.of(written)

  var keys = listed.filter(key => not changed.has(key))
  keys.append(changed.keys().filter(key => records.get(key, to) is not none))
  keys.sort()
  (keys, written.size)
}
