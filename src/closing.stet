// A closed store takes no new tenants. It has an empty file, ROOT/.closed.handover/STORE. That's
// outside the store, so that a full disk can be closed, and restoring a backup doesn't open it.
part of stores

pub data StoreClosed { store: Name }

pub StoreClosed is Shown {
  fn text(self) -> Text { "{@store} is closed" }
}

pub fn Root.is_closed(self, store: Name) -> Bool {
  (io.exists(@closed()) and io.list_names(@closed()).has(store)) catch e {
    fail StoreError { store, reason: "{e}" }
  }
}

pub fn Root.check_open(self, store: Name) {
  if @is_closed(store) { fail StoreClosed { store } }
}

pub fn Root.close(self, store: Name) {
  io.make_folders(@closed())
  _ = io.open_to_write("{@closed()}/{store}")
}

pub fn Root.reopen(self, store: Name) {
  if io.exists(@closed()) { io.remove("{@closed()}/{store}") }
}

fn Root.closed(self) -> Path { "{@path}/.closed.handover" }
