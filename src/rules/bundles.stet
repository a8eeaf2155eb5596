// The rules about a bundle's tag, its log, and what may change once it has been weighed.
// invariants.stet has one more, which keeps the tags' numbers within their counter.
part of rules

pub fn about_bundles(before: State, after: State, edit tx: Tx, today: Date) {
  kept_fresh_numbers =
    tx.keeps_rule("a tag's number is never used again", new_numbers_are_fresh(before, after))
  proved require kept_fresh_numbers

  kept_none_ahead = tx.keeps_rule(
    "no weighing is entered for a day that hasn't come",
    no_weighing_is_ahead(before, after, today),
  )
  proved require kept_none_ahead

  kept_first_entries = tx.keeps_rule(
    "what was first entered for a day never changes while its bundle exists",
    first_entries_stay(before, after),
  )
  proved require kept_first_entries

  kept_entries_true = tx.keeps_rule(
    "a first entry records today, and the weight that's entered with it",
    first_entries_record(before, after, today),
  )
  proved require kept_entries_true

  kept_counts_honest = tx.keeps_rule(
    "no student raises the pieces of a bundle that has had a weighing",
    is_by_chairmaker(tx) or no_weighed_bundle_grows(before, after),
  )
  proved require kept_counts_honest

  kept_kinds_honest = tx.keeps_rule(
    "no student changes the part or the wood of a bundle that has had a weighing",
    is_by_chairmaker(tx) or weighed_bundles_keep_kind(before, after),
  )
  proved require kept_kinds_honest

  kept_gains_dated = tx.keeps_rule(
    "a bundle that has had a weighing keeps the day when it last gained pieces",
    gains_are_dated(before, after, today),
  )
  proved require kept_gains_dated
}

// ## Tags

// Every number that has ever been used is at most `last_number`, by an invariant. So one that's
// past it is new, even if the others' bundles have been removed.
fn new_numbers_are_fresh(before: State, after: State) -> Bool {
  after.bundles.all_changes(
    before.bundles,
    (number, was, _) => was is not none or number > before.last_number,
  )
}

// ## Weighings

// A move to a time zone further west can leave an old weighing ahead of today, so this tests only
// the days that are new.
fn no_weighing_is_ahead(before: State, after: State, today: Date) -> Bool {
  after.bundles.all_changes(before.bundles, (_, was, now) => {
    bundle = now else return true
    if was?.weighings == bundle.weighings { return true }
    bundle.weighings.all(
      it => it.day <= today or (was is some(earlier) and earlier.was_weighed_on(it.day))
    )
  })
}

fn first_entries_stay(before: State, after: State) -> Bool {
  after.bundles.all_changes(before.bundles, (_, was, now) => {
    earlier = was else return true
    bundle = now else return true
    earlier.first_entries.all((day, first) => bundle.first_entries.get(day) == first)
  })
}

// Every weighing has a first entry, by the `where` on Bundle. So none gets in without passing this.
fn first_entries_record(before: State, after: State, today: Date) -> Bool {
  after.bundles.all_changes(before.bundles, (_, was, now) => {
    bundle = now else return true
    bundle.first_entries.all((day, first) => {
      (was is some(earlier) and earlier.first_entries.has(day))
        or (first.entered_on == today
          and bundle.weighings.has(Weighing { day, grams: first.grams }))
    })
  })
}

// ## A bundle that has had a weighing

fn no_weighed_bundle_grows(before: State, after: State) -> Bool {
  after.bundles.all_changes(before.bundles, (_, was, now) => {
    earlier = was else return true
    bundle = now else return true
    bundle.details.pieces <= earlier.details.pieces or not earlier.was_ever_weighed()
  })
}

fn weighed_bundles_keep_kind(before: State, after: State) -> Bool {
  after.bundles.all_changes(before.bundles, (_, was, now) => {
    earlier = was else return true
    bundle = now else return true
    not earlier.was_ever_weighed()
      or (bundle.details.part == earlier.details.part
        and spelling.is_same_ignoring_case(bundle.details.wood, earlier.details.wood))
  })
}

// Nothing but such a gain sets the day, moves it or clears it.
fn gains_are_dated(before: State, after: State, today: Date) -> Bool {
  after.bundles.all_changes(before.bundles, (_, was, now) => {
    bundle = now else return true
    earlier = was else return bundle.pieces_added_on is none
    if earlier.was_ever_weighed() and bundle.details.pieces > earlier.details.pieces {
      bundle.pieces_added_on == today
    } else {
      bundle.pieces_added_on == earlier.pieces_added_on
    }
  })
}
