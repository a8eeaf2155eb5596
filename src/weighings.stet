// Entering, correcting and erasing a bundle's weighings, and the log that shows what was done.
import calls { Edit, Seen }
import time { Date }
import server/backend { Tx, User }
import ../share/drying { Weighing, Weighings, Weight }
import ./access
import ./logbook { FirstEntry, LogDay }
import ./state { Bundle, State }

// Anything older is likelier to be a mistyped year than a page from a notebook.
const max_days_late = 365

// Whether this has each day that was ever weighed, with its weight and just the right marks.
spec fn is_log_of(days: [LogDay], bundle: Bundle) -> Bool {
  every it in days { it.is_true_to(bundle.weighings, bundle.first_entries) } and every day: Date {
    (any it in days { it.day == day }) == bundle.first_entries.has(day)
  }
}

export query log(user: User, db: State, number: Int) -> List<LogDay> {
  claim succeeds == (db.bundles.row(number) is not none)
  claim if succeeds {
    db.bundles.row(number) is some(bundle) and is_log_of(result, bundle)
  }

  saved = access.bundle(db, user, number)
  logbook.log(saved.weighings, saved.first_entries)
}

// Whether bundle `number` now has `grams` on `day`, or no weighing then if `grams` is none, and
// nothing else in the workshop has changed, apart from the first entry of a day that had none.
spec fn sets_one_day(before: State, after: State, number: Int, day: Date, grams: Weight?) -> Bool {
  was = before.bundles.row(number) else return false
  now = after.bundles.row(number) else return false
  after.differs_by_bundle(before, number, Bundle {
    ..was,
    weighings: now.weighings,
    first_entries: now.first_entries,
  })
    and every it: Date {
      now.first_entries.get(it) == was.first_entries.get(it)
        or (it == day and not was.first_entries.has(day))
    }
    and every it: Weighing {
      now.weighings.has(it) == if it.day == day { it.grams == grams } else { was.weighings.has(it) }
    }
}

// A screen suggests today's date, so `seen_today` is the day that it took for today. A phone that
// has just woken may be days behind.
export mutation add(
  user: User,
  edit db: State,
  edit tx: Tx,
  number: Int,
  day: Date,
  grams: Weight,
  seen_today: Seen<Date>,
) {
  claim if succeeds { sets_one_day(old db, db, number, day, grams) }

  // It's saved exactly when it should be, so refusing everyone wouldn't pass.
  spec today = (old db).settings.day_at(old tx.now)
  spec is_day_free = (old db).bundles.row(number) is some(was)
    and every it in was.weighings { it.day != day }
  spec is_in_time = day <= today and today.day_number() - day.day_number() <= 365
  claim succeeds
    == (access.is_open_bundle(old db, user, number)
      and is_day_free
      and is_in_time
      and seen_today.value == today)

  // A weight that's entered as today's never lands on another day.
  claim if succeeds and day == seen_today.value { sets_one_day(old db, db, number, today, grams) }

  // This follows from `sets_one_day`, but the proof of the rule "no weighing is entered for a day
  // that hasn't come" needs it spelled out.
  claim if succeeds {
    (old db).bundles.row(number) is some(was)
      and db.bundles.row(number) is some(now)
      and every it in now.weighings { it.day == day or was.was_weighed_on(it.day) }
  }

  var bundle = access.bundle_to_change(db, user, number)
  entered_on = db.settings.day_at(tx.now)
  check_day(day, seen_today, entered_on)
  _ = bundle.first_entries.get_or_insert(day, FirstEntry { grams, entered_on })
  bundle.weighings = drying.with_weighing(bundle.weighings, Weighing { day, grams })
    else fail calls.invalid(
      "No. {number} already has a weighing for that day. You can correct that one."
    )

  db.bundles.put(number, bundle)
}

fn check_day(day: Date, seen_today: Seen<Date>, today: Date) {
  seen_today.check_unchanged(
    today,
    message: "The day has changed. Check the date, and save it again.",
  )
  if day > today {
    fail calls.invalid("That day hasn't come yet.", field: "day")
  }

  if today.day_number() - day.day_number() > max_days_late {
    fail calls.invalid("That's over a year ago. Check the date.", field: "day")
  }
}

export mutation correct(
  user: User,
  edit db: State,
  number: Int,
  day: Date,
  typed: Edit<Weight>,
) -> Weight {
  claim if succeeds { sets_one_day(old db, db, number, day, result) }
  claim if succeeds {
    (old db).bundles.row(number) is some(was)
      and any it in was.weighings { it.day == day and result == typed.over(it.grams) }
  }

  // This follows from the two above, but the proof of the rule "no weighing is entered for a day
  // that hasn't come" needs it spelled out.
  claim if succeeds {
    (old db).bundles.row(number) is some(was)
      and db.bundles.row(number) is some(now)
      and every it in now.weighings { was.was_weighed_on(it.day) }
  }

  var bundle = access.bundle_to_change(db, user, number)
  grams = typed.over(weighing_on(bundle.weighings, day).grams)
  others = drying.without_day(bundle.weighings, day)
  bundle.weighings =
    drying.with_weighing(others, Weighing { day, grams }) else panic("that day has just been freed")
  db.bundles.put(number, bundle)
  grams
}

export mutation erase(user: User, edit db: State, number: Int, seen: Seen<Weighing>) {
  claim if succeeds { sets_one_day(old db, db, number, seen.value.day, none) }

  var bundle = access.bundle_to_change(db, user, number)
  seen.check_unchanged(weighing_on(bundle.weighings, seen.value.day))
  bundle.weighings = drying.without_day(bundle.weighings, seen.value.day)
  db.bundles.put(number, bundle)
}

fn weighing_on(weighings: Weighings, day: Date) -> Weighing {
  weighings.first_where(it => it.day == day)
    else fail calls.not_found("That weighing has been erased.")
}
