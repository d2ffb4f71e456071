import system { FakeDisk }

with Fs, Disk, FileInfo, FileControl = FakeDisk.new()

fn west() -> Place {
  Place { root: Root { path: "data" }, store: "west", tenant: "acme" }
}

test "a copy outlasts a power cut, in a store that a killed run had only just made" {
  io.make_folders("data")
  io.make_folders("data/west", durable: false)
  west().create()
  Disk.restart(0)
  expect west().exists()
}

test "a store that's a link isn't read or written" {
  io.make_folders("data/east")
  file_details.make_symlink("east", "data/west")
  expect west().exists() fails StoreError { reason: "a store can't be a symbolic link", .. }
  expect west().create() fails StoreError { reason: "a store can't be a symbolic link", .. }
}

test "what a failed removal left behind doesn't stop the next" {
  Fs.files["data/west/.trash.handover/log.0"] = []
  Fs.files["data/west/acme.handover/log.0"] = []
  west().remove()
  expect Fs.files.is_empty()
}
