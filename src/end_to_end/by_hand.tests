// Helpers that look at the data folder's files, or change them behind the program's back.
import io
import server/scenarios { main_host, read_file_bytes, run_command, write_file }

pub fn has_log(store: Str, name: Str) -> Bool {
  read_file_bytes("data/{store}/{name}.handover/log.0") is not none
}

pub fn log_in(store: Str) -> List<u8> {
  read_file_bytes("data/{store}/acme.handover/log.0") else panic("the store has a copy")
}

// A log has two files, and its first compaction fills the second and empties the first.
pub fn is_compacted(store: Str) -> Bool {
  sizes = [0, 1].map(file => read_file_bytes("data/{store}/acme.handover/log.{file}")?.size else 0)
  sizes[1] > sizes[0]
}

// Copies each store to a data folder of its own, and returns those that accept a transaction there.
pub fn accepting_stores(folder: Str) -> List<Str> {
  ["east", "west"].filter(store => {
    for file in ["log.0", "log.1"] {
      path = "{store}/acme.handover/{file}"
      if read_file_bytes("data/{path}") is some(saved) {
        write_file("{folder}-{store}/{path}", saved)
      }
    }

    run_command("{folder}-{store}", input: "begin t acme").exit_code == 0
  })
}

pub fn spoil_copy(store: Str, name: Str) {
  for file in ["log.0", "log.1"] {
    write_file(
      "data/{store}/{name}.handover/{file}",
      "this is not a log, but it is long enough to be taken for the header of one, and more\n",
    )
  }
}

pub fn remove_by_hand(path: Path) { main_host().run_function(() => io.remove_tree(path)) }

// Takes the store's files elsewhere, and leaves an empty folder.
pub fn unmount(store: Str) {
  main_host().run_function(() => {
    io.rename("data/{store}", "./{store}-disk")
    io.make_folders("data/{store}")
  })
}

// This fails if anything was written to the empty folder.
pub fn mount(store: Str) {
  main_host().run_function(() => {
    io.remove("data/{store}")
    io.rename("./{store}-disk", "data/{store}")
  })
}
