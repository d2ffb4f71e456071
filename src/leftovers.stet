// Tells what a kill left of a new copy from a folder that someone else has filled.
part of journal

const log_files: List<Text> = ["log.0", "log.1"]

// Opening a log saves any entry that was cut off here.
const torn_file = "log.torn"

// A log's header and first entry take less than this, apart from the zeros that pad them.
const max_leftover_bytes = 1024

// Opening a log writes to its folder, and a copy that proves to be blank is then removed. So this
// fails unless the folder has a saved log, or nothing but what a kill could have left.
fn check_folder(place: Place) {
  folder = place.folder()
  stranger = (if has_saved_log(place) { none } else { find_stranger(folder) }) catch failure {
    fail place.error(match failure {
      error.Error(e) => "\"{folder}\": {e}"
      io.Error(e) => "{e}"
      StoreError(e) => e.reason
    })
  }

  if stranger is some(what) {
    fail place.error("\"{folder}\": it has no saved log, but {what}")
  }
}

fn has_saved_log(place: Place) -> Bool {
  has_entry(place.folder()) catch error.Error { cause: :missing, .. } { has_lone_log(place) }
}

fn has_entry(folder: Path) -> Bool {
  var is_found = false
  wal.read(folder, log_name, _ => {
    is_found = true
    false
  }) catch e {
    if not is_found { fail e }  // Refusing the first entry is just a way to stop there.
  }

  is_found
}

// One of a log's two files is a spare, which opening makes again if it's missing. Reading needs
// both, so it's done on a duplicate.
fn has_lone_log(place: Place) -> Bool {
  lone = log_files.first_where(name => has_bytes("{place.folder()}/{name}")) else return false
  place.with_scratch(scratch => {
    for name in log_files { io.save("{scratch}/{name}", "", durable: false) }
    io.copy_file("{place.folder()}/{lone}", "{scratch}/{lone}", durable: false)
    has_entry(scratch)
  })
}

// Describes something in a folder with no saved log that a kill couldn't have left.
fn find_stranger(folder: Path) -> Text? {
  if file_details.metadata(folder, follow: false)?.kind == :link { return "is a link" }

  // Both files are made before anything is written.
  names = io.list_names(folder)
  was_written =
    log_files.all(name => names.has(name)) and log_files.any(name => has_bytes("{folder}/{name}"))

  stranger = try names.first_where(name => {
    path: Path = "{folder}/{name}"
    is_ours = log_files.has(name) or (was_written and name == torn_file)
    not is_ours
      or file_details.metadata(path, follow: false)?.kind != :file
      or io.read(path).count(byte => byte != 0) > if was_written { max_leftover_bytes } else { 0 }
  })

  "holds {stranger}"
}

fn has_bytes(path: Path) -> Bool { io.stat(path) is some(found) and found.size > 0 }
