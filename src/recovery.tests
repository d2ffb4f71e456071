import file_details
import io
import system { FakeDisk }
import ./fixtures { acme_in, data_folder, find_acme, open_acme }
import ./pacing { Pace }
import ./roles { LostCommits, Plan, Role }
import ./stores { StoreError }

with Fs, Disk, FileInfo, FileControl = FakeDisk.new()

const from_east = Plan { from: "east", pace: Pace {} }

fn leave_copy(store: Name, role: Role, latest: Size = 5) {
  _ = Replica.create(acme_in(store), role, latest)
}

test "a switch that was half made is completed" {
  leave_copy("east", :retired("west"))
  leave_copy("west", :catching_up(from_east))
  expect open_acme().move is :draining(source) and source.store() == "east"
  expect Replica.open(acme_in("west")).role() == :owner
}

test "a copy that's incomplete, or wasn't chosen, is never made the owner" {
  leave_copy("east", :retired("west"))
  match each(0..5) {
    0 => leave_copy("west", :copying(from_east))
    1 => leave_copy("west", :catching_up(from_east), latest: 4)
    2 => leave_copy("north", :catching_up(from_east))
    3 => leave_copy("west", :catching_up(Plan { ..from_east, from: "north" }))
    else => {}
  }

  expect open_acme() fails Inconsistent { .. }
}

test "a cancel that was half made is completed" {
  leave_copy("east", each(Role.retired("west"), :owner))
  leave_copy("west", :canceled("east"))
  expect open_acme().move is :idle and not acme_in("west").exists()
  expect Replica.open(acme_in("east")).role() == :owner
}

test "a canceled copy is kept unless its source is there, with every commit" {
  leave_copy("west", :canceled("east"))
  match each(0..5) {
    0 => leave_copy("east", :retired("west"), latest: 4)
    1 => leave_copy("north", :retired("west"))
    2 => leave_copy("east", :copying(Plan { ..from_east, from: "west" }))
    3 => {}
    else => {
      leave_copy("east", :owner, latest: 4)
      expect open_acme() fails LostCommits { .. }
      io.remove_tree("data/east")
    }
  }

  expect open_acme() fails Inconsistent { .. }
  expect acme_in("west").exists()
}

test "a canceled copy that can't be removed doesn't stop the owner" {
  leave_copy("east", :owner)
  leave_copy("west", :canceled("east"))
  Fs.denied = ["data/west/.trash.handover"]
  expect open_acme().move is :unusable(place) and place.store == "west"
}

test "two owners are refused" {
  leave_copy("east", :owner)
  leave_copy("west", :owner)
  expect open_acme() fails Inconsistent { .. }
}

test "three copies are refused, and none is removed" {
  leave_copy("east", :owner)
  leave_copy("west", :catching_up(from_east))
  leave_copy("north", each(Role.retired("east"), :copying(from_east)))
  expect open_acme() fails Inconsistent { reason: "more than two stores have it", .. }
  expect stores.places(data_folder(), "acme").count(found => found.exists()) == 3
}

test "a retired copy is still the move's source, unless it's ahead of the owner" {
  latest = each(0, 4, 5, 6)
  leave_copy("east", :retired("west"), latest)
  leave_copy("west", :owner)
  if latest == 6 {
    expect open_acme() fails LostCommits { .. }
  } else {
    expect open_acme().move is :draining(_)
  }
}

test "a copy that was being filled from another store isn't resumed" {
  leave_copy("north", :owner)
  leave_copy("west", each(Role.copying(from_east), :catching_up(from_east)))
  expect open_acme().move is :unusable(place) and place.store == "west"
}

test "a move resumes only if the source has every commit that the destination lacks" {
  latest = each(4, 5, 6)
  leave_copy("east", :owner)
  leave_copy("west", :catching_up(from_east), latest)
  if latest == 6 {
    expect open_acme() fails LostCommits { .. }
    return
  }

  acme = open_acme()
  move = acme.move
  expect if latest == 5 { move is :sending(_) } else { move is :unusable(_) }
}

test "a later copy that can be read is noticed, even if it can't be opened" {
  leave_copy("east", :owner)
  leave_copy("west", :catching_up(from_east), latest: 6)
  for file in ["log.0", "log.1"] { file_details.chmod("data/west/acme.handover/{file}", 0o400) }
  expect Replica.open(acme_in("west")) fails StoreError { .. }
  expect open_acme() fails LostCommits { .. }
}

test "one failed read doesn't hide a later copy" {
  leave_copy("east", :owner)
  leave_copy("west", :catching_up(from_east), latest: 6)
  Fs.failing_calls = [each(0..80)]
  {
    var acme = open_acme()
    acme.clear()
  } catch _ {}

  Fs.failing_calls = []
  expect open_acme() fails LostCommits { .. }
}

test "a move that had saved nothing is canceled" {
  leave_copy("east", :owner)
  acme_in("west").create()
  expect open_acme().move is :idle and not acme_in("west").exists()
}

test "a destination that can't be read doesn't stop the owner" {
  leave_copy("east", :owner)
  leave_copy("west", :copying(from_east))
  Fs.denied = ["data/west/acme.handover/log.0"]
  expect open_acme().move is :unusable(place) and place.store == "west"
}

test "clearing one store that couldn't be read doesn't forget the copy in another" {
  leave_copy("east", :owner)
  leave_copy("west", :copying(from_east))
  io.make_folders("data/north")
  Fs.denied = ["data/north", "data/west"]
  var acme = open_acme()
  Fs.denied = []

  acme.clear()
  expect acme.start_move("south", Pace {}) fails :unusable_copy("west")
  acme.clear()
  expect acme.move is :idle and not acme_in("west").exists()
}

test "an owner that can't be read isn't replaced, or taken for missing" {
  leave_copy("east", :owner)
  Fs.denied = ["data/east/acme.handover/log.0"]
  expect open_acme() fails OutOfReach { store: "east", .. }

  leave_copy("west", :catching_up(from_east))
  expect open_acme() fails Inconsistent { .. }
}

test "a removal that was interrupted is finished" {
  leave_copy("east", :owner)
  Fs.files["data/west/.trash.handover/log.0"] = []
  expect open_acme().move is :idle
  expect io.list_names("data/west") == [".store.handover"]
}

test "a folder that only shares the tenant's name is left alone" {
  Fs.files["data/clients/acme/contract.txt"] = []
  expect find_acme() is none
  expect Fs.files.keys() == ["data/clients/acme/contract.txt"]
}

test "the owner's copy isn't cleared through a link to its store" {
  leave_copy("east", :owner)
  file_details.make_symlink("east", "data/{each("alias", "west")}")
  var acme = open_acme()
  expect acme.clear() fails tenant.MoveFailed { .. }
  expect acme_in("east").exists()
}

// The fake disk can't mount a store twice, so a link stands in for that.
test "a copy isn't removed if it's the owner's own folder under another name" {
  leave_copy("east", :owner)
  file_details.make_symlink("east", "data/west")
  var acme = open_acme()
  expect acme.clear() fails tenant.MoveFailed {
    cause: StoreError { reason: "it's another name for east", .. },
  }
}

test "a copy that's only a link to the owner's can be cleared" {
  leave_copy("east", :owner)
  io.make_folders("data/west")
  file_details.make_symlink("../east/acme.handover", "data/west/acme.handover")
  var acme = open_acme()
  acme.clear()
  _ = take acme
  expect open_acme().move is :idle
}
