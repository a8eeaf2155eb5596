// The rules about names, invitations and the settings.
part of rules

pub fn about_people(before: State, after: State, edit tx: Tx) {
  kept_settings = tx.keeps_rule(
    "only the chairmaker changes the settings",
    is_by_chairmaker(tx) or after.settings == before.settings,
  )
  proved require kept_settings

  kept_names = tx.keeps_rule(
    "only the chairmaker can set someone else's name",
    changes_only_own_name(before, after, tx.user_id) or is_by_chairmaker(tx),
  )
  proved require kept_names

  kept_names_apart = tx.keeps_rule(
    "nobody is given a name that another account has",
    new_names_are_free(before, after, tx.user_id),
  )
  proved require kept_names_apart

  // The proofs don't follow what the library does to accounts, so these three are only guarded.
  tx.guard_rule(
    "no student is given the name Chairmaker",
    title_is_for_chairmakers(before, after, tx.members),
  )
  tx.guard_rule(
    "an invitation's sender is never forged, or forgotten while it's pending",
    senders_are_true(before, after, tx.members, tx.user_id),
  )
  tx.guard_rule(
    "a pending invitation's sender is a chairmaker who isn't disabled",
    senders_are_serving(after, tx.members),
  )
}

fn changes_only_own_name(before: State, after: State, user_id: Str) -> Bool {
  after.names.all_changes(before.names, (id, _, _) => id == user_id)
}

// Only a chairmaker who's added from the server's settings gives her own account its first name.
fn new_names_are_free(before: State, after: State, user_id: Str) -> Bool {
  after.names.all_changes(before.names, (id, was, now) => {
    name = now else return true
    is_from_settings = id == user_id and was is none and name == chairmaker_name
    is_from_settings or not after.is_name_taken(name, id)
  })
}

fn title_is_for_chairmakers(before: State, after: State, accounts: Members) -> Bool {
  after.names.all_changes(before.names, (id, _, now) => {
    name = now else return true
    not spelling.is_same_ignoring_case(name, chairmaker_name)
      or roles.is_chairmaker(accounts.get(id))
  })
}

fn senders_are_true(before: State, after: State, accounts: Members, user_id: Str) -> Bool {
  after.senders.all_changes(before.senders, (invitee_id, _, now) => match now {
    some(sender_id) => sender_id == user_id
    none => accounts.get(invitee_id)?.invited != true
  })
}

// A rule isn't told which accounts have changed, so this looks at every pending invitation.
fn senders_are_serving(after: State, accounts: Members) -> Bool {
  after.senders.all().values().all(id => {
    sender = accounts.get(id)
    roles.is_chairmaker(sender) and sender?.disabled == false
  })
}
