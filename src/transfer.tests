import system { FakeDisk }
import ./pacing { Pace }
import ./roles { Plan }
import ./stores { Place, Root }

with Fs, Disk, FileInfo, FileControl = FakeDisk.new()

fn Records.save(edit self, key: Text, value: Text?) { @commit(Map.of_pairs([(key, value)])) }

test "changes on both sides of the copy's position reach the destination" {
  var source = Records(0)
  for key in ["b", "d", "f"] { source.save(key, "old") }
  place = Place { root: Root { path: "data" }, store: "west", tenant: "acme" }
  plan = Plan { from: "east", pace: Pace { batch: 2, max_lag: 1 } }
  var destination = Replica.create(place, :copying(plan), source.latest())

  expect not advance(source, edit destination)
  for key in ["a", "e"] { source.save(key, "new") }
  for key in ["b", "f"] { source.save(key, none) }
  source.save("d", "new")

  expect not advance(source, edit destination)
  expect destination.records.keys_at(destination.latest()) == ["b", "d", "f"]
    and destination.role() is :catching_up(_)
  expect not advance(source, edit destination) and destination.latest() == 5
  expect not advance(source, edit destination) and destination.latest() == 7
  expect advance(source, edit destination) and destination.latest() == 8
  expect destination.records.page(8, none, 9) == source.page(8, none, 9)
}
