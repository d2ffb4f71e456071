// The layout of the data folder. ROOT/STORE/TENANT.handover holds one store's copy of one tenant.
// There's no catalog of tenants, so nothing can disagree with what the stores say themselves.
part presence, closing

import file_details
import io
import system
import unix
import ./diagnostics { explain }

// The name of a store or a tenant. It has no capitals, since some disks ignore case.
pub type Name = Text where is_name(it)

fn is_name(text: Str) -> Bool {
  text.size > 0 and text.bytes.all(byte => byte is 'a'..='z' | '0'..='9' | '_' | '-')
}

// With ".handover" after it, a tenant's name has to fit the 255 bytes that disks allow a folder.
pub const max_tenant_name_size = 246

pub type TenantName = Name where it.size <= max_tenant_name_size

// A file couldn't be read or written. A write that failed may still have been saved.
pub data StoreError { store: Name, reason: Text, is_away: Bool = false }

pub StoreError is Shown {
  fn text(self) -> Text { "store {@store}: {@reason}" }
}

// The data folder.
pub data Root {
  path: Path,
  compaction_bytes: Int = usual_compaction_bytes,  // a log grows by this much before it's compacted
}

pub const usual_compaction_bytes = 4 << 20

// Where a store keeps its copy of a tenant, if it has one.
pub data Place { root: Root, store: Name, tenant: Name }

// Returns the tenant's place in each store, in alphabetical order.
pub fn places(root: Root, tenant: Name) -> List<Place> {
  io.list_names(root.path).filter_map(name => Place { root, store: try Name.of(name), tenant })
}

// Returns false if the store has no folder. A link counts as a store, which can't be read.
pub fn Root.has_store(self, name: Name) -> Bool {
  store = Store { root: self, name }
  (io.list_names(@path).has(name) and store.metadata()?.kind is some(:folder | :link)) catch e {
    fail store.error("{e}")
  }
}

// Returns the tenants that have a folder in this store, in alphabetical order.
pub fn Root.tenants_in(self, name: Name) -> List<Name> {
  store = Store { root: self, name }
  store.check()
  folders = io.list_names(store.folder()) catch e { fail store.error("{e}") }

  // The folders are in another order, as a-b.handover comes before a.handover.
  folders.filter_map(folder => Name.of(try folder.strip_suffix(".handover"))).sorted()
}

// The suffix keeps recovery from taking someone else's folder for an empty copy, and removing it.
pub fn Place.folder(self) -> Path { "{@root.path}/{@store}/{@tenant}.handover" }

pub fn Place.error(self, reason: Str) -> StoreError { StoreError { store: @store, reason } }

// Returns true if `places` would find this store.
pub fn Place.is_listed(self) -> Bool {
  names = io.list_names(@root.path) catch e { fail @error("{e}") }
  names.has(@store)
}

pub fn Place.exists(self) -> Bool {
  @home().check()
  io.exists(@folder()) catch e { fail @error("{e}") }
}

pub fn Place.create(self) {
  @home().check()

  // The store is made separately, so that its name is synced even if a killed run made it.
  store = @home()
  store.make() catch e { fail @error("{e}") }

  // A disk that ignores case may have used a folder with capitals, where no later run would look.
  if not @is_listed() { fail @error("the disk spells its name another way") }
  {
    store.add_mark()
    store.add_note()
    io.make_folders(@folder())
  } catch e {
    fail @error("{e}")
  }
}

// One store can be mounted under two names. The "other" copy is then the owner's own.
pub fn Place.check_apart_from(self, owner: Place) {
  if @metadata() is some(found) and owner.metadata() is some(owned) and found.is_same_file(owned) {
    fail @error("it's another name for {owner.store}")
  }
}

fn Place.metadata(self) -> unix.Metadata? {
  file_details.metadata(@folder(), follow: false) catch e { fail @error("{e}") }
}

// The folder is renamed first, so that a kill can't leave part of a copy under the tenant's name.
pub fn Place.remove(self) {
  @empty_trash()
  if @exists() {
    io.rename(@folder(), @trash()) catch e { fail @error("{e}") }
  }

  @empty_trash()
}

// Finishes a removal that was interrupted.
pub fn Place.empty_trash(self) {
  {
    if io.exists(@trash()) {
      @home().add_mark()  // If it has no mark, the trash may be the last of our files there.
      io.remove_tree(@trash())
    }
  } catch e {
    fail @error("{e}")
  }
}

// Lends an empty folder in this store. It's the trash, so that what a kill leaves there is removed.
pub fn Place.with_scratch<E>(self, use: fn(Path) -> Bool fails E) -> Bool {
  @empty_trash()
  io.make_folders(@trash())
  answer = use(@trash()) catch e {
    @empty_trash()
    fail e
  }

  @empty_trash()
  answer
}

fn Place.home(self) -> Store { Store { root: @root, name: @store } }

fn Place.trash(self) -> Path { "{@root.path}/{@store}/.trash.handover" }
