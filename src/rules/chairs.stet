// The rules about claims, joinings and their spares. invariants.stet has two more: that a claimed
// bundle's chair exists, and that built bundles are dry.
part of rules

pub fn about_chairs(before: State, after: State, edit tx: Tx, today: Date) {
  kept_released_first = tx.keeps_rule(
    "a claimed bundle is released before it's moved or removed",
    releases_come_first(before, after),
  )
  proved require kept_released_first

  kept_only_ready =
    tx.keeps_rule("a chair is joined only when it's ready", joins_only_ready(before, after))
  proved require kept_only_ready

  kept_joining_true = tx.keeps_rule(
    "a joining records the day and the tolerance that are in force",
    joinings_record(before, after, Joining { day: today, tolerance: after.settings.tolerance }),
  )
  proved require kept_joining_true

  kept_counts_met = tx.keeps_rule(
    "a line with a count gets exactly that many pieces",
    joinings_meet_counts(before, after),
  )
  proved require kept_counts_met

  kept_pieces =
    tx.keeps_rule("a joining neither makes nor loses a piece", joinings_keep_pieces(before, after))
  proved require kept_pieces

  kept_built = tx.keeps_rule(
    "a joined chair and its bundles never change",
    joined_chairs_stay(before, after) and built_bundles_stay(before, after),
  )
  proved require kept_built

  kept_spares_true = tx.keeps_rule(
    "spares are the rest of a bundle that's being built in, and each names the other for good",
    spares_are_true(before, after),
  )
  proved require kept_spares_true

  kept_own_notices = tx.keeps_rule(
    "nobody adds, changes or dismisses someone else's notice",
    changes_only_own_notices(before, after, tx.user_id),
  )
  proved require kept_own_notices
}

// ## Claims

// A claim's chair always exists, but a proof starts from any rows at all, so this has to ask.
fn releases_come_first(before: State, after: State) -> Bool {
  after.bundles.all_changes(before.bundles, (_, was, now) => {
    id = was?.chair_id else return true
    if not before.chairs.has(id) { return true }
    now is some(bundle) and (bundle.chair_id is none or bundle.chair_id == id)
  })
}

// ## Joinings

fn joins_only_ready(before: State, after: State) -> Bool {
  after.chairs.all_changes(before.chairs, (id, _, now) => {
    chair = now else return true
    chair.joined is none or after.is_ready(id, chair.details.list)
  })
}

fn joinings_record(before: State, after: State, in_force: Joining) -> Bool {
  after.chairs.all_changes(
    before.chairs,
    (_, _, now) => now?.joined is none or now?.joined == in_force,
  )
}

fn joinings_meet_counts(before: State, after: State) -> Bool {
  after.chairs.all_changes(before.chairs, (id, _, now) => {
    chair = now else return true
    if chair.joined is none { return true }
    built = after.claimed_for(id)
    Part.all.all(part => {
      count = chair.details.list.line(part)?.count else return true
      readiness.pieces_of(built, part) == count
    })
  })
}

// A change that joins a chair leaves the workshop with as many pieces of each part as it had.
fn joinings_keep_pieces(before: State, after: State) -> Bool {
  after.chairs.all_changes(before.chairs, (_, _, now) => {
    now?.joined is none or Part.all.all(part => keeps_pieces_of(before, after, part))
  })
}

fn keeps_pieces_of(before: State, after: State, part: Part) -> Bool {
  claim if after.has_as_many(before, part) { result }

  after.bundles.total_change(before.bundles, it => it.pieces_of_part(part)) == 0
}

fn joined_chairs_stay(before: State, after: State) -> Bool {
  after.chairs.all_old_rows(before.chairs, chair => chair.joined is none)
}

// No bundle leaves a joined chair, changes while it's in one, or is added to one.
fn built_bundles_stay(before: State, after: State) -> Bool {
  after.bundles.all_changes(before.bundles, (_, was, now) => {
    not (was is some(earlier) and before.is_built(earlier))
      and not (now is some(bundle) and before.is_built(bundle))
  })
}

// ## Spares, and the notices about their tags

fn spares_are_true(before: State, after: State) -> Bool {
  after.bundles.all_changes(before.bundles, (number, was, now) => {
    bundle = now else return true
    if was is some(earlier) {
      return bundle.spare_of == earlier.spare_of
        and (bundle.spares == earlier.spares or was_just_divided(before, after, number))
    }

    if bundle.spares is not none { return false }
    first = bundle.spare_of else return true
    after.bundles.get(first)?.spares?.number == number and was_just_divided(before, after, first)
  })
}

// Whether this change builds in some of a bundle, and makes a new one of just the rest.
fn was_just_divided(before: State, after: State, number: Int) -> Bool {
  was = before.bundles.get(number) else return false
  now = after.bundles.get(number) else return false
  spares = now.spares else return false
  after.is_built(now)
    and now.details.pieces + spares.pieces == was.details.pieces
    and not before.bundles.has(spares.number)
    and after.bundles.get(spares.number) == Bundle {
      owner_id: was.owner_id,
      details: state.BundleDetails { ..was.details, pieces: spares.pieces, note: "" },
      spare_of: number,
    }
}

fn changes_only_own_notices(before: State, after: State, user_id: Str) -> Bool {
  after.notices.all_changes(before.notices, (key, _, _) => key.0 == user_id)
}
