// What each rule in `State.rules` and `State.invariants` tests. Each compares the State before a
// change with the State after it. A row is none before it's added, and after it's removed.
import time { Date }
import server/members { Members }
import ../share/drying { Weighing }
import ../share/parts { Part }
import ./readiness
import ./roles
import ./spelling
import ./state { Bundle, Joining, State, chairmaker_name }

// Only a chairmaker who's added from the server's settings gives her own account its first name.
pub fn new_names_are_free(before: State, after: State, user_id: Str) -> Bool {
  after.names.all_changes(before.names, (id, was, now) => {
    name = now else return true
    is_from_settings = id == user_id and was is none and name == chairmaker_name
    is_from_settings or not after.is_name_taken(name, id)
  })
}

pub fn title_is_for_chairmakers(before: State, after: State, accounts: Members) -> Bool {
  after.names.all_changes(before.names, (id, _, now) => {
    name = now else return true
    not spelling.is_same_ignoring_case(name, chairmaker_name)
      or roles.is_chairmaker(accounts.get(id))
  })
}

pub fn senders_are_true(before: State, after: State, accounts: Members, user_id: Str) -> Bool {
  after.senders.all_changes(before.senders, (invitee_id, _, now) => match now {
    some(sender_id) => sender_id == user_id
    none => accounts.get(invitee_id)?.invited != true
  })
}

// A rule isn't told which accounts have changed, so this looks at every pending invitation.
pub fn senders_are_serving(after: State, accounts: Members) -> Bool {
  after.senders.all().values().all(id => {
    sender = accounts.get(id)
    roles.is_chairmaker(sender) and sender?.disabled == false
  })
}

pub fn bundles_keep_owners(before: State, after: State, user_id: Str) -> Bool {
  after.bundles.all_changes(before.bundles, (_, was, now) => {
    bundle = now else return true
    if was is some(earlier) { return bundle.owner_id == earlier.owner_id }
    match bundle.spare_of {
      some(first) => before.bundles.get(first)?.owner_id == bundle.owner_id
      none => bundle.owner_id == user_id
    }
  })
}

pub fn chairs_keep_owners(before: State, after: State, user_id: Str) -> Bool {
  after.chairs.all_changes(before.chairs, (_, was, now) => {
    now is none or now?.owner_id == (was?.owner_id else user_id)
  })
}

pub fn changes_only_own(before: State, after: State, user_id: Str) -> Bool {
  after.bundles.all_old_rows(before.bundles, bundle => bundle.owner_id == user_id)
    and after.chairs.all_old_rows(before.chairs, chair => chair.owner_id == user_id)
}

// A student may still weigh a bundle of theirs that the chairmaker has claimed for someone else.
pub fn claims_only_for_own(before: State, after: State, user_id: Str) -> Bool {
  after.bundles.all_changes(before.bundles, (_, was, now) => {
    id = now?.chair_id else return true
    was?.chair_id == id or after.chairs.get(id)?.owner_id == user_id
  })
}

pub fn no_weighed_bundle_grows(before: State, after: State) -> Bool {
  after.bundles.all_changes(before.bundles, (_, was, now) => {
    earlier = was else return true
    bundle = now else return true
    bundle.details.pieces <= earlier.details.pieces or not earlier.was_ever_weighed()
  })
}

pub fn weighed_bundles_keep_kind(before: State, after: State) -> Bool {
  after.bundles.all_changes(before.bundles, (_, was, now) => {
    earlier = was else return true
    bundle = now else return true
    not earlier.was_ever_weighed()
      or (bundle.details.part == earlier.details.part
        and spelling.is_same_ignoring_case(bundle.details.wood, earlier.details.wood))
  })
}

// This tests only those who have added something, since a former chairmaker may be past the limit.
pub fn owners_stay_within(before: State, after: State, limit: Int) -> Bool {
  after.bundles.all_new_values(
    before.bundles,
    bundle => bundle.owner_id,
    id => after.bundles.count_by(it => it.owner, id) <= limit,
  )
    and after.chairs.all_new_values(
      before.chairs,
      chair => chair.owner_id,
      id => after.chairs.count_by(it => it.owner, id) <= limit,
    )
}

// A claim's chair always exists, but a proof starts from any rows at all, so this has to ask.
pub fn releases_come_first(before: State, after: State) -> Bool {
  after.bundles.all_changes(before.bundles, (_, was, now) => {
    id = was?.chair_id else return true
    if not before.chairs.has(id) { return true }
    now is some(bundle) and (bundle.chair_id is none or bundle.chair_id == id)
  })
}

// Every number that has ever been used is at most `last_number`, by the invariant below. So one
// that's past it is new, even if the others' bundles have been removed.
pub fn new_numbers_are_fresh(before: State, after: State) -> Bool {
  after.bundles.all_changes(
    before.bundles,
    (number, was, _) => was is not none or number > before.last_number,
  )
}

pub fn numbers_are_counted(before: State, after: State) -> Bool {
  after.last_number >= before.last_number
    and after.bundles.all_changes(
      before.bundles,
      (number, was, _) => was is not none or number <= after.last_number,
    )
}

// A move to a time zone further west can leave an old weighing ahead of today, so this tests only
// the days that are new.
pub fn no_weighing_is_ahead(before: State, after: State, today: Date) -> Bool {
  after.bundles.all_changes(before.bundles, (_, was, now) => {
    bundle = now else return true
    if was?.weighings == bundle.weighings { return true }
    bundle.weighings.all(
      it => it.day <= today or (was is some(earlier) and earlier.was_weighed_on(it.day))
    )
  })
}

pub fn first_entries_stay(before: State, after: State) -> Bool {
  after.bundles.all_changes(before.bundles, (_, was, now) => {
    earlier = was else return true
    bundle = now else return true
    earlier.first_entries.all((day, first) => bundle.first_entries.get(day) == first)
  })
}

// Every weighing has a first entry, by the `where` on Bundle. So none gets in without passing this.
pub fn first_entries_record(before: State, after: State, today: Date) -> Bool {
  after.bundles.all_changes(before.bundles, (_, was, now) => {
    bundle = now else return true
    bundle.first_entries.all((day, first) => {
      (was is some(earlier) and earlier.first_entries.has(day))
        or (first.entered_on == today
          and bundle.weighings.has(Weighing { day, grams: first.grams }))
    })
  })
}

// Nothing but such a gain sets the day, moves it or clears it.
pub fn gains_are_dated(before: State, after: State, today: Date) -> Bool {
  after.bundles.all_changes(before.bundles, (_, was, now) => {
    bundle = now else return true
    earlier = was else return bundle.pieces_added_on is none
    if earlier.was_ever_weighed() and bundle.details.pieces > earlier.details.pieces {
      bundle.pieces_added_on == today
    } else {
      bundle.pieces_added_on == earlier.pieces_added_on
    }
  })
}

// A claim can be left dangling by saving a bundle, or by removing a chair.
pub fn claimed_chairs_exist(before: State, after: State) -> Bool {
  new_claims_are_real = after.bundles.all_changes(before.bundles, (_, was, now) => {
    id = now?.chair_id else return true
    after.chairs.has(id) or was?.chair_id == id
  })

  new_claims_are_real
    and after.chairs.all_changes(
      before.chairs,
      (id, _, now) => now is not none or not after.has_claims(id),
    )
}

pub fn joins_only_ready(before: State, after: State) -> Bool {
  after.chairs.all_changes(before.chairs, (id, _, now) => {
    chair = now else return true
    chair.joined is none or after.is_ready(id, chair.details.list)
  })
}

pub fn joinings_meet_counts(before: State, after: State) -> Bool {
  after.chairs.all_changes(before.chairs, (id, _, now) => {
    chair = now else return true
    if chair.joined is none { return true }
    built = after.claimed_for(id)
    Part.all.all(part => {
      count = chair.details.list.line(part)?.count else return true
      readiness.pieces_of(built, part) == count
    })
  })
}

// A change that joins a chair leaves the workshop with as many pieces of each part as it had.
pub fn joinings_keep_pieces(before: State, after: State) -> Bool {
  after.chairs.all_changes(before.chairs, (_, _, now) => {
    now?.joined is none or Part.all.all(part => keeps_pieces_of(before, after, part))
  })
}

fn keeps_pieces_of(before: State, after: State, part: Part) -> Bool {
  claim if after.has_as_many(before, part) { result }

  after.bundles.total_change(before.bundles, it => it.pieces_of_part(part)) == 0
}

pub fn spares_are_true(before: State, after: State) -> Bool {
  after.bundles.all_changes(before.bundles, (number, was, now) => {
    bundle = now else return true
    if was is some(earlier) {
      return bundle.spare_of == earlier.spare_of
        and (bundle.spares == earlier.spares or was_just_divided(before, after, number))
    }

    if bundle.spares is not none { return false }
    first = bundle.spare_of else return true
    after.bundles.get(first)?.spares?.number == number and was_just_divided(before, after, first)
  })
}

// Whether this change builds in some of a bundle, and makes a new one of just the rest.
fn was_just_divided(before: State, after: State, number: Int) -> Bool {
  was = before.bundles.get(number) else return false
  now = after.bundles.get(number) else return false
  spares = now.spares else return false
  after.is_built(now)
    and now.details.pieces + spares.pieces == was.details.pieces
    and not before.bundles.has(spares.number)
    and after.bundles.get(spares.number) == Bundle {
      owner_id: was.owner_id,
      details: state.BundleDetails { ..was.details, pieces: spares.pieces, note: "" },
      spare_of: number,
    }
}

pub fn joinings_record(before: State, after: State, in_force: Joining) -> Bool {
  after.chairs.all_changes(
    before.chairs,
    (_, _, now) => now?.joined is none or now?.joined == in_force,
  )
}

// Wet wood can get into a joined chair by saving the bundle, or by saving the chair.
pub fn built_bundles_are_dry(before: State, after: State) -> Bool {
  saved_bundles_are_dry = after.bundles.all_changes(before.bundles, (_, _, now) => {
    bundle = now else return true
    chair = after.chair_of(bundle) else return true
    joining = chair.joined else return true
    chair.details.list.is_green(bundle.details.part)
      or drying.is_dry(bundle.weighings, joining.tolerance)
  })

  saved_bundles_are_dry and after.chairs.all_changes(before.chairs, (id, _, now) => {
    chair = now else return true
    joining = chair.joined else return true
    after.claimed_for(id).all(
      it => chair.details.list.is_green(it.part) or drying.is_dry(it.weighings, joining.tolerance)
    )
  })
}

pub fn joined_chairs_stay(before: State, after: State) -> Bool {
  after.chairs.all_old_rows(before.chairs, chair => chair.joined is none)
}

// No bundle leaves a joined chair, changes while it's in one, or is added to one.
pub fn built_bundles_stay(before: State, after: State) -> Bool {
  after.bundles.all_changes(before.bundles, (_, was, now) => {
    not (was is some(earlier) and before.is_built(earlier))
      and not (now is some(bundle) and before.is_built(bundle))
  })
}
