// Tells what a kill left of a new copy from a folder that someone else has filled.
part of journal

const log_files: List<Text> = ["log.0", "log.1"]

// Opening a log saves any entry that was cut off here.
const torn_file = "log.torn"

// A log's header and first entry take less than this, apart from the zeros that pad them.
const max_leftover_bytes = 1024

// Opening a log writes to its folder, and a copy that proves to be blank is then removed. So this
// fails unless the folder has a saved log, or nothing but what a kill could have left.
fn check_folder(place: Place) {
  {
    if not probe_for_saved_log(place) { check_only_leftovers(place) }
  } catch failure {
    match failure {
      error.Error(e) => fail place.error("\"{place.folder()}\": {e}")
      io.Error(e) => fail place.error("{e}")
      StoreError(e) => fail e
    }
  }
}

// Returns true if the folder's log has a whole entry. It may write to the store's trash.
fn probe_for_saved_log(place: Place) -> Bool {
  has_entry(place.folder()) catch error.Error { cause: :missing, .. } {
    lone = log_files.first_where(name => has_bytes("{place.folder()}/{name}")) else return false
    copy_to_trash_and_probe(place, lone)
  }
}

// One of a log's two files is a spare, which opening makes again if it's missing. Reading needs
// both, so a lone file is read from a duplicate, beside an empty spare.
fn copy_to_trash_and_probe(place: Place, lone: Str) -> Bool {
  place.with_scratch(scratch => {
    for name in log_files { io.save("{scratch}/{name}", "", durable: false) }
    io.copy_file("{place.folder()}/{lone}", "{scratch}/{lone}", durable: false)
    has_entry(scratch)
  })
}

fn has_entry(folder: Path) -> Bool {
  var is_found = false
  wal.read(folder, log_name, _ => {
    is_found = true
    false
  }) catch e {
    if not is_found { fail e }  // Refusing the first entry is just a way to stop there.
  }

  is_found
}

// Fails if a kill couldn't have left this folder, which has no saved log.
fn check_only_leftovers(place: Place) {
  folder = place.folder()
  if file_details.metadata(folder, follow: false)?.kind == :link {
    fail not_leftovers(place, "is a link")
  }

  names = io.list_names(folder)
  was_written = had_begun_writing(folder, names)
  for name in names {
    if not is_leftover(folder, name, was_written) { fail not_leftovers(place, "holds {name}") }
  }
}

fn not_leftovers(place: Place, why: Str) -> StoreError {
  place.error("\"{place.folder()}\": it has no saved log, but {why}")
}

// Both of a log's files are made before anything is written to either.
fn had_begun_writing(folder: Path, names: [Text]) -> Bool {
  if not log_files.all(name => names.has(name)) { return false }
  log_files.any(name => has_bytes("{folder}/{name}"))
}

fn is_leftover(folder: Path, name: Str, was_written: Bool) -> Bool {
  limit = leftover_limit(name, was_written) else return false
  path: Path = "{folder}/{name}"
  if file_details.metadata(path, follow: false)?.kind != :file { return false }
  io.read(path).count(byte => byte != 0) <= limit
}

// Returns how many bytes that aren't zeros a kill could have left in a file of this name, or none
// if it couldn't have left that file at all.
fn leftover_limit(name: Str, was_written: Bool) -> Int? {
  if not was_written {
    return if log_files.has(name) { 0 } else { none }
  }

  if log_files.has(name) or name == torn_file { max_leftover_bytes } else { none }
}

fn has_bytes(path: Path) -> Bool { io.stat(path) is some(found) and found.size > 0 }
