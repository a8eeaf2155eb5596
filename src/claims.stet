// Claiming a bundle for a chair, and releasing it again.
import calls
import server/backend { User }
import ./access
import ./bundles { Bundle }
import ./state { State }

// For claims: whether the user may change this bundle, and no chair has it.
spec fn is_free(db: State, user: User, number: Int) -> Bool {
  access.is_open_bundle(db, user, number)
    and db.bundles.row(number) is some(saved)
    and db.chair_of(saved) is none
}

// For claims: whether the bundle now has this `chair_id`, and nothing else has changed.
spec fn sets_chair(before: State, after: State, number: Int, chair_id: Text?) -> Bool {
  before.bundles.row(number) is some(was)
    and after.differs_by_bundle(before, number, state.Bundle { ..was, chair_id })
}

// The bundles that the user could claim.
export query free_bundles(user: User, db: State) -> List<Bundle> {
  claim succeeds and every it in result { it.is_true_to(db, user) }
  claim succeeds and every number: Int {
    (any it in result { it.number == number }) == is_free(db, user, number)
  }

  bundles.list(user, db).filter(it => it.may_change and it.chair is none)
}

export mutation add(user: User, edit db: State, chair_id: Text, number: Int) {
  claim succeeds == (access.is_open_chair(old db, user, chair_id) and is_free(old db, user, number))
  claim if succeeds { sets_chair(old db, db, number, chair_id) }

  _ = access.chair_to_change(db, user, chair_id)
  var bundle = access.bundle_to_change(db, user, number)
  if db.chair_of(bundle) is some(chair) {
    fail calls.invalid("No. {number} is already claimed for {chair.details.name}.")
  }

  bundle.chair_id = chair_id
  db.bundles.put(number, bundle)
}

// This names the chair, so that a screen that's behind can't take the bundle from another one.
export mutation release(user: User, edit db: State, chair_id: Text, number: Int) {
  claim succeeds
    == (access.is_open_bundle(old db, user, number)
      and (old db).bundles.row(number)?.chair_id == chair_id)
  claim if succeeds { sets_chair(old db, db, number, none) }

  var bundle = access.bundle_to_change(db, user, number)
  if bundle.chair_id != chair_id {
    fail calls.invalid("No. {number} is no longer claimed for this chair.")
  }

  bundle.chair_id = none
  db.bundles.put(number, bundle)
}
