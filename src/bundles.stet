// The bundles on the drying rack.
import calls { Edit, Seen }
import server/backend { Tx, User }
import ../share/drying { Stage, Tolerance, Weighing, Weighings }
import ./access
import ./account
import ./state { Spares, State }

pub type Details = state.BundleDetails

pub data ChairName { id: Text, name: Text }

// A bundle as the page shows it.
pub data Bundle {
  key number: Int,
  details: Details,
  owner: Text,
  may_change: Bool,
  weighings: Weighings,
  tolerance: Tolerance,
  stage: Stage,
  chair: ChairName?,
  is_built: Bool,
  is_green: Bool,  // Its part is green on its chair's list, so it needn't be dry.
  spares: Spares?,
  spare_of: Int?,
}

// For claims: whether this is a saved bundle as it stands, judged under the right tolerance.
pub spec fn Bundle.is_true_to(self, db: State, user: User) -> Bool {
  saved = db.bundles.row(@number) else return false
  chair = if saved.chair_id is some(id) { db.chairs.row(id) } else { none }
  @details == saved.details
    and @weighings == saved.weighings
    and (@spares, @spare_of) == (saved.spares, saved.spare_of)
    and @tolerance == (chair?.joined?.tolerance else db.settings.tolerance)
    and @stage == drying.stage(saved.weighings, @tolerance)
    and @is_built == (chair?.joined is not none)
    and @is_green == (chair is some(it) and it.details.list.is_green(saved.details.part))
    and @may_change == access.is_open_bundle(db, user, @number)
    and @chair?.id == if chair is none { none } else { saved.chair_id }
}

fn shown(db: State, user: User, number: Int, saved: state.Bundle) -> Bundle {
  tolerance = db.chair_of(saved)?.joined?.tolerance else db.settings.tolerance
  Bundle {
    number,
    details: saved.details,
    owner: account.name_of(db, saved.owner_id),
    may_change: access.may_change(user, saved.owner_id) and not db.is_built(saved),
    weighings: saved.weighings,
    tolerance,
    stage: drying.stage(saved.weighings, tolerance),
    chair: chair_name(db, saved),
    is_built: db.is_built(saved),
    is_green: db.is_green(saved),
    spares: saved.spares,
    spare_of: saved.spare_of,
  }
}

fn chair_name(db: State, saved: state.Bundle) -> ChairName? {
  ChairName { id: try saved.chair_id, name: (try db.chair_of(saved)).details.name }
}

export query list(user: User, db: State) -> List<Bundle> {
  claim succeeds and every it in result { it.is_true_to(db, user) }

  // Every bundle is listed, once.
  claim succeeds and every number: Int {
    db.bundles.row(number) is none or any it in result { it.number == number }
  }

  claim succeeds
    and result.map(it => it.number) == db.bundles.entries().map(((number, _)) => number)

  access.all_bundles(db, user).map(((number, saved)) => shown(db, user, number, saved))
}

export query one(user: User, db: State, number: Int) -> Bundle {
  claim succeeds == (db.bundles.row(number) is not none)
  claim if succeeds { result.number == number and result.is_true_to(db, user) }

  // Whatever the chairmaker does to the tolerance, no finished chair is said to have wet wood in
  // it, but for a green part, and that's never the rungs.
  claim if succeeds and db.is_valid() and result.is_built {
    result.stage is :dry or (result.is_green and result.details.part is not :rungs)
  }

  shown(db, user, number, access.bundle(db, user, number))
}

// Returns the number to write on the bundle's tag.
export mutation add(user: User, edit db: State, details: Details) -> Int {
  spec owned = (old db).bundles.count_by(it => it.owner, user.id)
  claim succeeds == (owned < 1000 or access.is_chairmaker(user))

  // It starts with no weighings and no chair, and takes no other bundle's place.
  claim if succeeds {
    db.bundles.row(result) == state.Bundle { owner_id: user.id, details }
  }

  claim if succeeds {
    (old db).bundles.row(result) is none and db.bundles.differs_only_at(old db.bundles, result)
  }

  access.check_may_add(user, db.bundles.count_by(it => it.owner, user.id), "bundles")
  db.last_number += 1
  db.bundles.insert(db.last_number, state.Bundle { owner_id: user.id, details })
  db.last_number
}

export mutation update(
  user: User,
  edit db: State,
  edit tx: Tx,
  number: Int,
  typed: Edit<Details>,
) -> Details {
  // It's accepted exactly when it should be, so refusing every edit of a weighed bundle wouldn't
  // pass.
  claim succeeds
    == (access.is_open_bundle(old db, user, number)
      and (old db).bundles.row(number) is some(was)
      and typed.over(was.details) succeeds
      and access.may_edit(user, was, typed.over(was.details)))

  spec today = (old db).settings.day_at(old tx.now)
  claim if succeeds {
    (old db).bundles.row(number) is some(was)
      and result == typed.over(was.details)
      and db.differs_by_bundle(old db, number, state.Bundle {
        ..was,
        details: result,
        pieces_added_on: if was.was_ever_weighed() and result.pieces > was.details.pieces {
          today
        } else {
          was.pieces_added_on
        },
      })
  }

  var saved = access.bundle_to_change(db, user, number)
  details = typed.over(saved.details)
  access.check_may_edit(user, saved, details)
  saved.set_details(details, db.settings.day_at(tx.now))
  db.bundles.put(number, saved)
  saved.details
}

// What removing a bundle would lose.
pub data Entry { number: Int, details: Details, weighings: List<Weighing> }

export mutation remove(user: User, edit db: State, seen: Seen<Entry>) {
  claim if succeeds { db.differs_by_bundle(old db, seen.value.number, none) }

  number = seen.value.number
  saved = access.bundle_to_change(db, user, number)
  seen.check_unchanged(Entry { number, details: saved.details, weighings: saved.weighings })
  check_unclaimed(db, number, saved)
  db.bundles.remove(number)
}

// A bundle can't leave the rack while a chair has it, whether it's removed or tied into another.
pub fn check_unclaimed(db: State, number: Int, saved: state.Bundle) {
  if db.chair_of(saved) is some(chair) {
    fail calls.invalid("Release No. {number} from {chair.details.name} first.")
  }
}
