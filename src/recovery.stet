// Opens a tenant from whatever the last run left in the stores, however that run ended.
import ./replica { Replica }
import ./stores { Name }
import ./tenant { Tenant }

// The stores are in a state that no kill can cause, as when one was lost or restored by hand.
pub data Inconsistent { tenant: Name, reason: Text }

// Returns none if no store has this tenant.
pub fn open_tenant(root: Path, name: Name) -> Tenant? {
  var owner: Replica? = none
  for place in stores.places(root, name) {
    if not place.exists() { continue }
    found = Replica.open(place)
    match found.role() {
      :blank | :copying(_) | :catching_up(_) => place.remove()
      :retired(_) => {}
      :owner if owner is none => owner = found
      :owner => fail Inconsistent { tenant: name, reason: "two stores own it" }
    }
  }

  Tenant(try owner)
}
