// What needs weighing, and when.
import time { Date }
import server/backend { Now, User }
import ../share/drying
import ./access
import ./bundles { Bundle }
import ./state { DaysBetween, State }

// `days_left` is 0 on the day that a bundle falls due, and negative once it's late.
pub data Due { bundle: Bundle, days_left: Int }

// All but `for_others` are about the bundles that the user may weigh. The most overdue are first.
pub data Agenda {
  day: Date,
  to_weigh: List<Due>,
  weighed: List<Bundle>,
  coming_up: List<Due>,
  for_others: List<Due>,
}

fn needs_drying(bundle: Bundle) -> Bool { bundle.stage is not :dry and not bundle.is_green }

// Returns none for a bundle that needs no more weighing.
fn days_left(bundle: Bundle, days_between: DaysBetween, today: Date) -> Int? {
  // A wet bundle is never forgotten: it's due by the time that its last weighing is this old.
  claim (result is none) == (bundle.stage is :dry or bundle.is_green)
  claim if result is some(days) {
    (days <= 0)
      == (bundle.weighings.is_empty()
        or today.day_number() - bundle.weighings[bundle.weighings.size - 1].day.day_number()
          >= days_between)
  }

  if not needs_drying(bundle) { return none }
  last = bundle.weighings.last() else return 0
  last.day.day_number() + days_between - today.day_number()
}

// The bundles that need more weighing, the most overdue first.
fn by_deadline(rack: [Bundle], days_between: DaysBetween, today: Date) -> List<Due> {
  claim every bundle in rack {
    not needs_drying(bundle) or any it in result { it.bundle.number == bundle.number }
  }

  claim every it in result {
    rack.has(it.bundle) and days_left(it.bundle, days_between, today) == it.days_left
  }

  claim is_most_overdue_first(result)

  var all_due =
    rack.filter_map(bundle => Due { bundle, days_left: try days_left(bundle, days_between, today) })
  all_due.sort_by(it => it.days_left)
  all_due
}

export query for_today(user: User, db: State, now: Now) -> Agenda {
  spec today = db.settings.day_at(now)
  claim succeeds and result.day == today
  claim if succeeds and db.is_valid() { lists_just(result.to_weigh, :to_weigh, db, user, today) }
  claim if succeeds and db.is_valid() { lists_just(result.coming_up, :coming_up, db, user, today) }
  claim if succeeds and db.is_valid() {
    lists_just(result.for_others, :for_others, db, user, today)
  }

  claim succeeds
    and is_most_overdue_first(result.to_weigh)
    and is_most_overdue_first(result.coming_up)
    and is_most_overdue_first(result.for_others)
  claim succeeds and every it in result.weighed { it.is_true_to(db, user) }
  claim succeeds and every number: Int {
    (any it in result.weighed { it.number == number })
      == (access.is_open_bundle(db, user, number) and has_weighing(db, number, today))
  }

  // A wet bundle never drops out of its owner's sight, unless it goes in green.
  claim if succeeds and db.is_valid() {
    every number: Int {
      if must_dry(db, number) and db.bundles.row(number)?.owner_id == user.id {
        any it in result.to_weigh { it.bundle.number == number }
          or any it in result.coming_up { it.bundle.number == number }
          or any it in result.weighed { it.number == number }
      }
    }
  }

  (day, rack) = (db.settings.day_at(now), bundles.list(user, db))
  all_due = by_deadline(rack, db.settings.days_between, day)

  // `all_due` has just the bundles that must dry. A built one isn't among them, since it's always
  // dry or green.
  prove every it in all_due {
    it.bundle.is_true_to(db, user) and it.days_left == days_to_go(db, it.bundle.number, today)
  }

  prove if db.is_valid() {
    every it in rack { needs_drying(it) == must_dry(db, it.number) }
  }

  prove if db.is_valid() {
    every it in all_due { must_dry(db, it.bundle.number) }
  }

  prove if db.is_valid() {
    every number: Int {
      if must_dry(db, number) {
        any it in all_due { it.bundle.number == number }
      }
    }
  }

  Agenda {
    day,
    to_weigh: all_due.filter(it => it.bundle.may_change and it.days_left <= 0),
    weighed: rack.filter(it => it.may_change and was_weighed_on(it, day)),
    coming_up: all_due.filter(
      it => it.bundle.may_change and it.days_left > 0 and not was_weighed_on(it.bundle, day)
    ),
    for_others: all_due.filter(it => not it.bundle.may_change and it.days_left <= 0),
  }
}

fn was_weighed_on(bundle: Bundle, day: Date) -> Bool { bundle.weighings.any(it => it.day == day) }

// ## What belongs on each list, for the claims above. These read only the saved rows.

type Heading = to_weigh | coming_up | for_others

// Returns none for a bundle that's on none of those three lists.
spec fn heading_for(db: State, user: User, number: Int, today: Date) -> Heading? {
  saved = db.bundles.row(number) else return none
  if not must_dry(db, number) { return none }
  is_due = days_to_go(db, number, today) <= 0
  if not access.has_a_say(user, saved.owner_id) {
    return if is_due { :for_others } else { none }
  }

  if is_due { :to_weigh } else if has_weighing(db, number, today) { none } else { :coming_up }
}

spec fn must_dry(db: State, number: Int) -> Bool {
  db.bundles.row(number) is some(saved)
    and not db.is_built(saved)
    and not db.is_green(saved)
    and not drying.is_dry(saved.weighings, db.settings.tolerance)
}

spec fn days_to_go(db: State, number: Int, today: Date) -> Int {
  last = db.bundles.row(number)?.weighings.last() else return 0
  db.settings.days_between - (today.day_number() - last.day.day_number())
}

spec fn has_weighing(db: State, number: Int, day: Date) -> Bool {
  db.bundles.row(number) is some(saved) and any it in saved.weighings { it.day == day }
}

// Whether `listed` has all the bundles that belong under `heading` and no others.
spec fn lists_just(listed: [Due], heading: Heading, db: State, user: User, today: Date) -> Bool {
  every it in listed {
    heading_for(db, user, it.bundle.number, today) == heading
      and it.bundle.is_true_to(db, user)
      and it.days_left == days_to_go(db, it.bundle.number, today)
  }
    and every number: Int {
      if heading_for(db, user, number, today) == heading {
        any it in listed { it.bundle.number == number }
      }
    }
}

spec fn is_most_overdue_first(listed: [Due]) -> Bool {
  every i in 0..listed.size {
    every j in i..listed.size { listed[i].days_left <= listed[j].days_left }
  }
}
