// Claiming a bundle for a chair, and releasing it again.
import calls
import server/backend { User }
import ./access
import ./bundles { Bundle }
import ./state { State }

// The bundles that the user could claim.
export query free_bundles(user: User, db: State) -> List<Bundle> {
  bundles.list(user, db).filter(it => it.may_change and it.chair is none)
}

export mutation add(user: User, edit db: State, chair_id: Text, number: Int) {
  _ = access.chair_to_change(db, user, chair_id)
  var bundle = access.bundle_to_change(db, user, number)
  if db.chair_of(bundle) is some(chair) {
    fail calls.invalid("No. {number} is already claimed for {chair.details.name}.")
  }

  bundle.chair_id = chair_id
  db.bundles.put(number, bundle)
}

// This names the chair, so that a screen that's behind can't take the bundle from another one.
export mutation release(user: User, edit db: State, chair_id: Text, number: Int) {
  var bundle = access.bundle_to_change(db, user, number)
  if bundle.chair_id != chair_id {
    fail calls.invalid("No. {number} is no longer claimed for this chair.")
  }

  bundle.chair_id = none
  db.bundles.put(number, bundle)
}
