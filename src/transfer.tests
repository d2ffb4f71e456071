import system { FakeDisk }
import ./fixtures { acme_in, writes_of }
import ./pacing { Pace }
import ./roles { Plan }

with Fs, Disk, FileInfo, FileControl = FakeDisk.new()

test "changes on both sides of the copy's position reach the destination" {
  var source = Records(0)
  for key in ["b", "d", "f"] { source.commit(writes_of(key, "old")) }
  plan = Plan { from: "east", pace: Pace { batch: 2, max_lag: 1 } }
  var destination = Replica.create(acme_in("west"), :copying(plan), source.latest())

  expect not advance(source, edit destination)
  for key in ["a", "e"] { source.commit(writes_of(key, "new")) }
  for key in ["b", "f"] { source.commit(writes_of(key, none)) }
  source.commit(writes_of("d", "new"))

  expect not advance(source, edit destination)
  expect destination.records.keys_at(destination.latest()) == ["b", "d", "f"]
    and destination.role() is :catching_up(_)
  expect not advance(source, edit destination) and destination.latest() == 5
  expect not advance(source, edit destination) and destination.latest() == 7
  expect advance(source, edit destination) and destination.latest() == 8
  expect destination.records.page(8, none, 9) == source.page(8, none, 9)
}
