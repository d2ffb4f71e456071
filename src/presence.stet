// Tells a store that's away from one that's new, or that its tenants have left.
//
// A store that's been used has a mark, ROOT/STORE/.store.handover, which goes wherever its disk
// does, and a note, ROOT/.stores.handover/STORE, which stays behind. Both are empty files. While
// there's a note, the store always has a file of ours that's safe from a power cut. So only a
// missing disk makes it look away.
part of stores

const away_reason = "it's away, as its folder holds nothing that this program put there"

type Store { root: read Root, name: read Name }

// Each run begins with this. It gives up the stores whose folders were removed, and protects those
// that have no note or no mark, as after an older version or a restore. A store that it can't deal
// with is left for the next run, so that the others' tenants still open.
pub fn take_stock(root: Root) {
  listed = io.list_names(root.path)
  for notes in [root.notes(), root.closed()] {
    keep_notes(notes, listed) catch e { explain("can't update the list of stores: {e}") }
  }

  for name in listed.filter_map(name => Name.of(name)) {
    store = Store { root, name }
    store.adopt() catch e { explain("store {name}: {system.unquoted_line("{e}")}") }
  }
}

fn keep_notes(notes: Path, listed: [Text]) {
  if not io.exists(notes) { return }
  for name in io.list_names(notes) {
    if not listed.has(name) { io.remove("{notes}/{name}") }
  }

  io.sync(notes)  // A killed run may have changed them.
}

fn Store.adopt(self) {
  if io.exists(@mark()) and io.exists(@note()) { return }
  if @metadata()?.kind != :folder or not @has_our_files() { return }

  // The note comes first, so that a store that can't be written is protected too.
  io.sync(@folder())
  @add_note()
  @add_mark()
}

// Makes the store if it's new.
fn Store.make(self) {
  // With its old note, a folder that's made again would look away until it was marked.
  if not io.exists(@folder()) and io.exists(@note()) { io.remove(@note()) }
  io.make_folders(@folder())
}

// A disk can go at any time, so this comes before each look, creation and removal.
fn Store.check(self) {
  // A link could give one store two names. Clearing the "other" copy would remove the only one.
  found = @metadata() catch e { fail @error("{e}") }
  if found?.kind == :link { fail @error("a store can't be a symbolic link") }

  is_away = @is_away() catch e { fail @error("{e}") }
  if is_away {
    fail StoreError { store: @name, reason: away_reason, is_away: true }
  }
}

fn Store.error(self, reason: Str) -> StoreError { StoreError { store: @name, reason } }

fn Store.is_away(self) -> Bool {
  if io.exists(@mark()) or not io.exists(@folder()) { return false }

  // A store that has our files is there, even if the notes can't be read.
  is_used = io.exists(@note()) catch e {
    if @has_our_files() { true } else { fail e }
  }

  is_used and not @has_our_files()
}

fn Store.has_our_files(self) -> Bool {
  io.list_names(@folder()).any(name => name.ends_with(".handover"))
}

fn Store.metadata(self) -> unix.Metadata? { file_details.metadata(@folder(), follow: false) }

fn Store.add_mark(self) { _ = io.open_to_write(@mark()) }

fn Store.add_note(self) {
  io.make_folders(@root.notes())
  _ = io.open_to_write(@note())
}

fn Store.folder(self) -> Path { "{@root.path}/{@name}" }
fn Store.mark(self) -> Path { "{@folder()}/.store.handover" }
fn Store.note(self) -> Path { "{@root.notes()}/{@name}" }
fn Root.notes(self) -> Path { "{@path}/.stores.handover" }
