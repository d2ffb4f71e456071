// The setup that the tests on a fake disk share. Their tenant is acme.
import ./records { Writes }
import ./recovery
import ./refusals { Refusal }
import ./replica { Replica }
import ./stores { Name, Place, Root }
import ./tenant { Tenant }

pub fn data_folder() -> Root { Root { path: "data" } }

pub fn acme_in(store: Name, root: Root = data_folder()) -> Place {
  Place { root, store, tenant: "acme" }
}

pub fn create_acme(store: Name, root: Root = data_folder()) -> Tenant {
  Tenant(Replica.create(acme_in(store, root), :owner, 0))
}

// Returns none if no store has it.
pub fn find_acme() -> Tenant? { recovery.open_tenant(data_folder(), "acme") }

pub fn open_acme() -> Tenant { find_acme() else panic("the tenant was lost") }

// Gives each of these keys the value, or with none deletes them.
pub fn writes_of(keys: Str, value: Text?) -> Writes {
  Map.of(keys.words().list(), key => (Text(key), value))
}

// Commits those writes in a transaction of their own.
pub fn save(edit acme: Tenant, keys: Str, value: Text?) {
  acme.begin("save")
  for key, written in writes_of(keys, value) { acme.write("save", key, written) }
  expect acme.commit("save") is :committed(_)
}

// These need nothing to have gone wrong with a store, and none to be closed.
pub fn is_routine(refusal: Refusal) -> Bool {
  refusal is not :source_lost(_) | :store_closed(_) | :unusable_copy(_)
}
