import system { FakeDisk }
import ./fixtures { acme_in, data_folder }

with Fs, Disk, FileInfo, FileControl = FakeDisk.new()

fn west() -> Place { acme_in("west") }

test "a copy outlasts a power cut, in a store that a killed run had only just made" {
  io.make_folders("data")
  io.make_folders("data/west", durable: false)
  west().create()
  Disk.restart(0)
  expect west().exists()
}

test "a store that's a link isn't read or written" {
  io.make_folders("data/east")
  file_details.make_symlink("east", "data/west")
  expect west().exists() fails StoreError { reason: "a store can't be a symbolic link", .. }
  expect west().create() fails StoreError { reason: "a store can't be a symbolic link", .. }
}

test "what a failed removal left behind doesn't stop the next" {
  Fs.files["data/west/.trash.handover/log.0"] = []
  Fs.files["data/west/acme.handover/log.0"] = []
  west().remove()
  expect Fs.files.keys() == ["data/west/.store.handover"]
}

test "a power cut doesn't make a store look away, as it's made again or loses its last copy" {
  west().create()
  is_removed = each(true, false)
  io.remove_tree(if is_removed { "data/west" } else { "data/west/.store.handover" })
  Disk.power_loss_after = each(0..12)
  (if is_removed { west().create() } else { west().remove() }) catch _ {}
  Disk.restart(each(0..10))
  expect not west().home().is_away()
}

test "a store that can't be marked is still protected" {
  Fs.files["data/west/acme.handover/log.0"] = []
  io.make_folders("data/west/.store.handover")  // It can't be opened as a file.
  take_stock(data_folder())
  io.remove_tree("data/west")
  io.make_folders("data/west")
  expect west().exists() fails StoreError { reason: away_reason, is_away: true, .. }
}

test "a store can have the longest name that the disk allows" {
  place = acme_in("w".repeat(255))
  place.create()
  expect place.exists()
}
