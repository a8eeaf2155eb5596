// The warnings about a chair's bundles that are called dry, but may not be.
//
// This is a part of joining.stet because a call's address names its module, and pages and scripts
// ask for these at /_calls/joining/warnings.
part of joining

// After this long, rungs may have taken up moisture again.
const max_days_unweighed = 14

// The tolerance is in grams, so a light bundle can be within it while it loses more than this.
const max_percent_lost = 2

// The warnings for one dry bundle.
pub data Warnings {
  number: Int,
  is_altered: Bool,
  days_unweighed: Int?,    // This is none unless it's too many.
  pieces_added_on: Date?,  // This is none once there's a weighing for a later day.
  is_losing_weight: Bool,
}

// For claims: whether these are just the warnings that NOTES.md gives a saved bundle.
spec fn Warnings.is_true_to(self, db: State, today: Date) -> Bool {
  saved = db.bundles.row(@number) else return false
  last = saved.weighings.last() else return false
  third_last = saved.weighings.get(saved.weighings.size - 3) else return false
  days = today.day_number() - last.day.day_number()
  @is_altered == logbook.is_altered(saved.weighings, saved.first_entries)
    and if days > 14 { @days_unweighed == days } else { @days_unweighed is none }
    and every day: Date {
      (@pieces_added_on == day)
        == (saved.pieces_added_on == day and every it in saved.weighings { it.day <= day })
    }
    and @is_losing_weight == (100 * last.grams.units < 98 * third_last.grams.units)
}

// One for each dry bundle of a chair that isn't joined, unless its part is green. They never stop a
// joining.
export query warnings(user: User, db: State, now: Now, chair_id: Text) -> List<Warnings> {
  claim succeeds == (db.chairs.row(chair_id) is not none)
  claim if succeeds {
    every it in result { it.is_true_to(db, db.settings.day_at(now)) }
  }

  claim if succeeds {
    every number: Int {
      (any it in result { it.number == number })
        == (db.bundles.row(number) is some(saved)
          and saved.chair_id == chair_id
          and not db.is_built(saved)
          and not db.is_green(saved)
          and drying.is_dry(saved.weighings, db.settings.tolerance))
    }
  }

  if access.chair(db, user, chair_id).joined is not none { return [] }
  today = db.settings.day_at(now)
  claimed = db.bundles.all_with_key(it => it.chair, chair_id).to_list()
  dry = claimed.filter(
    ((_, bundle)) => not db.is_green(bundle)
      and drying.is_dry(bundle.weighings, db.settings.tolerance)
  )
  prove every number: Int {
    if db.bundles.row(number) is some(saved) and saved.chair_id == chair_id {
      any it in claimed { it.0 == number and it.1 == saved }
    }
  }

  all = dry.map(((number, bundle)) => warnings_for(number, bundle, today))
  prove every number: Int {
    (any it in all { it.number == number }) == any it in dry { it.0 == number }
  }

  all
}

fn warnings_for(number: Int, bundle: Bundle, today: Date) -> Warnings {
  last = bundle.weighings.last() else panic("a dry bundle has been weighed")
  days: Int = today.day_number() - last.day.day_number()
  Warnings {
    number,
    is_altered: logbook.is_altered(bundle.weighings, bundle.first_entries),
    days_unweighed: if days > max_days_unweighed { days } else { none },
    pieces_added_on: unweighed_gain(bundle),
    is_losing_weight: is_losing_weight(bundle),
  }
}

// A weighing for the day of the gain may have been made before it.
fn unweighed_gain(bundle: Bundle) -> Date? {
  day = try bundle.pieces_added_on
  if bundle.weighings.any(it => it.day > day) { none } else { day }
}

fn is_losing_weight(bundle: Bundle) -> Bool {
  [first, _, last] = drying.latest(bundle.weighings, 3) else panic("a dry bundle has three")
  100 * (first.grams.units - last.grams.units) > max_percent_lost * first.grams.units
}
