// What the three rules in `State.invariants` test. They hold of all the rows, and not just of a
// change.
part of rules

// A claim can be left dangling by saving a bundle, or by removing a chair.
pub fn claimed_chairs_exist(before: State, after: State) -> Bool {
  new_claims_are_real = after.bundles.all_changes(before.bundles, (_, was, now) => {
    id = now?.chair_id else return true
    after.chairs.has(id) or was?.chair_id == id
  })

  new_claims_are_real
    and after.chairs.all_changes(
      before.chairs,
      (id, _, now) => now is not none or not after.has_claims(id),
    )
}

// Wet wood can get into a joined chair by saving the bundle, or by saving the chair.
pub fn built_bundles_are_dry(before: State, after: State) -> Bool {
  saved_bundles_are_dry = after.bundles.all_changes(before.bundles, (_, _, now) => {
    bundle = now else return true
    chair = after.chair_of(bundle) else return true
    joining = chair.joined else return true
    chair.details.list.is_green(bundle.details.part)
      or drying.is_dry(bundle.weighings, joining.tolerance)
  })

  saved_bundles_are_dry and after.chairs.all_changes(before.chairs, (id, _, now) => {
    chair = now else return true
    joining = chair.joined else return true
    after.claimed_for(id).all(
      it => chair.details.list.is_green(it.part) or drying.is_dry(it.weighings, joining.tolerance)
    )
  })
}

pub fn numbers_are_counted(before: State, after: State) -> Bool {
  after.last_number >= before.last_number
    and after.bundles.all_changes(
      before.bundles,
      (number, was, _) => was is not none or number <= after.last_number,
    )
}
