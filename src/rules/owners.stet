// The rules about whose a bundle or a chair is, and how many a student may have.
part of rules

pub fn about_owners(before: State, after: State, edit tx: Tx) {
  kept_owners = tx.keeps_rule(
    "a bundle or a chair belongs for good to whoever added it, and spares to their bundle's owner",
    bundles_keep_owners(before, after, tx.user_id)
      and chairs_keep_owners(before, after, tx.user_id),
  )
  proved require kept_owners

  kept_own_work = tx.keeps_rule(
    "a student changes only their own bundles and chairs",
    is_by_chairmaker(tx) or changes_only_own(before, after, tx.user_id),
  )
  proved require kept_own_work

  kept_own_chairs = tx.keeps_rule(
    "a student claims bundles only for their own chairs",
    is_by_chairmaker(tx) or claims_only_for_own(before, after, tx.user_id),
  )
  proved require kept_own_chairs

  kept_within_share = tx.keeps_rule(
    "a student adds a bundle or a chair only while they're under the limit",
    is_by_chairmaker(tx) or owners_stay_within(before, after, max_per_student),
  )
  proved require kept_within_share
}

fn bundles_keep_owners(before: State, after: State, user_id: Str) -> Bool {
  after.bundles.all_changes(before.bundles, (_, was, now) => {
    bundle = now else return true
    if was is some(earlier) { return bundle.owner_id == earlier.owner_id }
    match bundle.spare_of {
      some(first) => before.bundles.get(first)?.owner_id == bundle.owner_id
      none => bundle.owner_id == user_id
    }
  })
}

fn chairs_keep_owners(before: State, after: State, user_id: Str) -> Bool {
  after.chairs.all_changes(before.chairs, (_, was, now) => {
    now is none or now?.owner_id == (was?.owner_id else user_id)
  })
}

fn changes_only_own(before: State, after: State, user_id: Str) -> Bool {
  after.bundles.all_old_rows(before.bundles, bundle => bundle.owner_id == user_id)
    and after.chairs.all_old_rows(before.chairs, chair => chair.owner_id == user_id)
}

// A student may still weigh a bundle of theirs that the chairmaker has claimed for someone else.
fn claims_only_for_own(before: State, after: State, user_id: Str) -> Bool {
  after.bundles.all_changes(before.bundles, (_, was, now) => {
    id = now?.chair_id else return true
    was?.chair_id == id or after.chairs.get(id)?.owner_id == user_id
  })
}

// This tests only those who have added something, since a former chairmaker may be past the limit.
fn owners_stay_within(before: State, after: State, limit: Int) -> Bool {
  after.bundles.all_new_values(
    before.bundles,
    bundle => bundle.owner_id,
    id => after.bundles.count_by(it => it.owner, id) <= limit,
  )
    and after.chairs.all_new_values(
      before.chairs,
      chair => chair.owner_id,
      id => after.chairs.count_by(it => it.owner, id) <= limit,
    )
}
