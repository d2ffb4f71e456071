import random
import ./records { Writes }

type Key = Int where 0 <= it <= 7

// A snapshot is chosen from those that the records have.
type Step = commit(List<(Key, Bool)>) | look(u8) | forget(u8)

fn check(steps: [Step]) {
  var records = Records(0), listings = Listings()
  for step in steps {
    count = records.latest() - records.horizon + 1
    match step {
      :commit(changes) => {
        var writes = Writes()
        for (key, is_set) in changes {
          writes["{key}"] = if is_set { "set" } else { none }
        }

        records.commit(writes)
      }
      :look(choice) => {
        snapshot = records.horizon + choice % count
        expect listings.keys_at(records, snapshot) == records.page(snapshot, none, 9).keys()
      }
      :forget(choice) => {
        records.forget_before(records.horizon + choice % count)
        listings.forget_before(records.horizon)
      }
    }
  }
}

test "a snapshot's keys are right, whichever were listed or forgotten before" (steps: List<Step>) {
  check(steps)
}

test "the same holds through a long run with many deletions" {
  var rng = random.new(each(0..20))
  check(List.filled_by(500, _ => match rng.below(40) {
    0 => :forget(u8(rng.below(8)))
    1..=19 => :look(u8(rng.below(256)))
    else => :commit(List.filled_by(rng.below(4), _ => (rng.below(8), rng.below(3) == 0)))
  }))
}

test "listings take memory in step with the commits, however often they're scanned" {
  var records = Records(0), listings = Listings()
  for round in 1..=1000 {
    writes: Writes = Map.of_pairs([("{round}", some("set")), ("{round - 50}", none)])
    records.commit(writes)
    for snapshot in [round, round / 2, round] { _ = listings.keys_at(records, snapshot) }
  }

  expect 0 < listings.by_snapshot.values().sum(keys => keys.size) <= 2 * 2000
}
