// The bundles on the drying rack.
import server/backend { Tx, User }
import ./access
import ./account
import ./state { State }

pub type Details = state.BundleDetails

// A bundle as the page shows it.
pub data Bundle { key number: Int, details: Details, owner: Text }

pub fn shown(db: State, number: Int, saved: state.Bundle) -> Bundle {
  Bundle { number, details: saved.details, owner: account.name_of(db, saved.owner_id) }
}

export query list(user: User, db: State) -> List<Bundle> {
  access.all_bundles(db, user).map(((number, saved)) => shown(db, number, saved))
}

// Returns the number to write on the bundle's tag.
export mutation add(edit db: State, edit tx: Tx, details: Details) -> Int {
  db.last_number += 1
  db.bundles.insert(db.last_number, state.Bundle { owner_id: tx.user_id, details })
  db.last_number
}
