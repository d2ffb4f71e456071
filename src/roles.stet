// What a store's copy of a tenant is for.

pub type Role =
  | blank  // Its folder was made, but nothing has been saved there.
  | owner  // It accepts new transactions.
