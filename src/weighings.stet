// Entering, correcting and erasing a bundle's weighings.
import calls { Edit, Seen }
import time { Date }
import server/backend { Tx, User }
import ../share/drying { Weighing, Weighings, Weight }
import ./access
import ./state { State }

// Anything older is likelier to be a mistyped year than a page from a notebook.
const max_days_late = 365

export mutation add(
  user: User,
  edit db: State,
  edit tx: Tx,
  number: Int,
  day: Date,
  grams: Weight,
) {
  var bundle = access.bundle_to_change(db, user, number)
  check_day(day, db.settings.day_at(tx.now))
  bundle.weighings = drying.with_weighing(bundle.weighings, Weighing { day, grams })
    else fail calls.invalid(
      "No. {number} already has a weighing for that day. You can correct that one."
    )

  db.bundles.put(number, bundle)
}

fn check_day(day: Date, today: Date) {
  if day > today {
    fail calls.invalid("That day hasn't come yet.", field: "day")
  }

  if today.day_number() - day.day_number() > max_days_late {
    fail calls.invalid("That's over a year ago. Check the date.", field: "day")
  }
}

export mutation correct(
  user: User,
  edit db: State,
  number: Int,
  day: Date,
  typed: Edit<Weight>,
) -> Weight {
  var bundle = access.bundle_to_change(db, user, number)
  grams = typed.over(weighing_on(bundle.weighings, day).grams)
  others = drying.without_day(bundle.weighings, day)
  bundle.weighings =
    drying.with_weighing(others, Weighing { day, grams }) else panic("that day has just been freed")
  db.bundles.put(number, bundle)
  grams
}

export mutation erase(user: User, edit db: State, number: Int, seen: Seen<Weighing>) {
  var bundle = access.bundle_to_change(db, user, number)
  seen.check_unchanged(weighing_on(bundle.weighings, seen.value.day))
  bundle.weighings = drying.without_day(bundle.weighings, seen.value.day)
  db.bundles.put(number, bundle)
}

fn weighing_on(weighings: Weighings, day: Date) -> Weighing {
  weighings.first_where(it => it.day == day)
    else fail calls.not_found("That weighing has been erased.")
}
