// What needs weighing, and when.
import time { Date }
import server/backend { Now, User }
import ./bundles { Bundle }
import ./state { DaysBetween, State }

// `days_left` is 0 on the day that a bundle falls due, and negative once it's late.
pub data Due { bundle: Bundle, days_left: Int }

// All but `for_others` are about the bundles that the user may weigh. The most overdue are first.
pub data Agenda {
  day: Date,
  to_weigh: List<Due>,
  weighed: List<Bundle>,
  coming_up: List<Due>,
  for_others: List<Due>,
}

// Returns none for a bundle that needs no more weighing.
fn days_left(bundle: Bundle, days_between: DaysBetween, today: Date) -> Int? {
  // A wet bundle is never forgotten: it's due by the time that its last weighing is this old.
  claim (result is none) == (bundle.stage is :dry)
  claim if result is some(days) {
    (days <= 0)
      == (bundle.weighings.is_empty()
        or today.day_number() - bundle.weighings[bundle.weighings.size - 1].day.day_number()
          >= days_between)
  }

  if bundle.stage is :dry { return none }
  last = bundle.weighings.last() else return 0
  last.day.day_number() + days_between - today.day_number()
}

export query for_today(user: User, db: State, now: Now) -> Agenda {
  (day, rack) = (db.settings.day_at(now), bundles.list(user, db))
  var all_due = List<Due>()
  for bundle in rack {
    days = days_left(bundle, db.settings.days_between, day) else continue
    all_due.push(Due { bundle, days_left: days })
  }

  all_due.sort_by(it => it.days_left)
  Agenda {
    day,
    to_weigh: all_due.filter(it => it.bundle.may_change and it.days_left <= 0),
    weighed: rack.filter(it => it.may_change and was_weighed_on(it, day)),
    coming_up: all_due.filter(
      it => it.bundle.may_change and it.days_left > 0 and not was_weighed_on(it.bundle, day)
    ),
    for_others: all_due.filter(it => not it.bundle.may_change and it.days_left <= 0),
  }
}

fn was_weighed_on(bundle: Bundle, day: Date) -> Bool { bundle.weighings.any(it => it.day == day) }
