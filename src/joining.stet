// Recording that a chair has been put together. This is for good, as the joints are.
import calls { Seen }
import time { Date }
import server/backend { Now, Tx, User }
import ../share/drying
import ./access
import ./chairs { Chair, Plan }
import ./logbook
import ./state { Bundle, Joining, State }

// After this long, rungs may have taken up moisture again.
const max_days_unweighed = 14

// Reasons to doubt a dry bundle. `days_unweighed` is none unless it's too many.
pub data Warnings { number: Int, is_altered: Bool, days_unweighed: Int? }

// For claims: whether these are just the warnings that NOTES.md gives a saved bundle.
spec fn Warnings.is_true_to(self, db: State, today: Date) -> Bool {
  saved = db.bundles.row(@number) else return false
  last = saved.weighings.last() else return false
  days = today.day_number() - last.day.day_number()
  @is_altered == logbook.is_altered(saved.weighings, saved.first_entries)
    and if days > 14 { @days_unweighed == days } else { @days_unweighed is none }
}

// One for each dry bundle of a chair that isn't joined, unless its part is green. They never stop a
// joining.
export query warnings(user: User, db: State, now: Now, chair_id: Text) -> List<Warnings> {
  claim succeeds == (db.chairs.row(chair_id) is not none)
  claim if succeeds {
    every it in result { it.is_true_to(db, db.settings.day_at(now)) }
  }

  claim if succeeds {
    every number: Int {
      (any it in result { it.number == number })
        == (db.bundles.row(number) is some(saved)
          and saved.chair_id == chair_id
          and not db.is_built(saved)
          and not db.is_green(saved)
          and drying.is_dry(saved.weighings, db.settings.tolerance))
    }
  }

  if access.chair(db, user, chair_id).joined is not none { return [] }
  today = db.settings.day_at(now)
  claimed = db.bundles.all_with_key(it => it.chair, chair_id).to_list()
  dry = claimed.filter(
    ((_, bundle)) => not db.is_green(bundle)
      and drying.is_dry(bundle.weighings, db.settings.tolerance)
  )
  prove every number: Int {
    if db.bundles.row(number) is some(saved) and saved.chair_id == chair_id {
      any it in claimed { it.0 == number and it.1 == saved }
    }
  }

  dry.map(((number, bundle)) => warnings_for(number, bundle, today))
}

fn warnings_for(number: Int, bundle: Bundle, today: Date) -> Warnings {
  last = bundle.weighings.last() else panic("a dry bundle has been weighed")
  days: Int = today.day_number() - last.day.day_number()
  Warnings {
    number,
    is_altered: logbook.is_altered(bundle.weighings, bundle.first_entries),
    days_unweighed: if days > max_days_unweighed { days } else { none },
  }
}

export mutation join(user: User, edit db: State, edit tx: Tx, seen: Seen<Plan>) {
  spec chair_id = seen.value.id
  spec settings = (old db).settings
  spec joining = Joining { day: settings.day_at(old tx.now), tolerance: settings.tolerance }
  claim succeeds
    == (access.is_open_chair(old db, user, chair_id)
      and (old db).chairs.row(chair_id) is some(was)
      and (old db).is_ready(chair_id, was.details.list)
      and seen.value == chairs.plan(old db, chair_id, was))
  claim if succeeds {
    (old db).chairs.row(chair_id) is some(was)
      and db.differs_by_chair(old db, chair_id, state.Chair { ..was, joined: joining })
  }

  id = seen.value.id
  var saved = access.chair_to_change(db, user, id)
  if not db.is_ready(id, saved.details.list) {
    fail calls.invalid(why_not_ready(chairs.one(user, db, id)))
  }

  seen.check_unchanged(chairs.plan(db, id, saved))
  saved.joined = Joining { day: db.settings.day_at(tx.now), tolerance: db.settings.tolerance }
  db.chairs.put(id, saved)
}

fn why_not_ready(chair: Chair) -> Text {
  if chair.holdup is some(bundle) {
    return "It can't be joined yet, because No. {bundle.number} isn't dry."
  }

  short = chair.needed.filter(it => it.is_short())
  counted = short.filter_map(it => it.shortfall())
  uncounted = short.filter(it => it.line.count is none).map(it => Text(it.part.name))
  var reasons = List<Text>()
  if not counted.is_empty() { reasons.push("it still needs {counted.join(" and ")}") }
  if not uncounted.is_empty() { reasons.push("it has no {uncounted.join(" or ")}") }
  "It can't be joined yet, because {reasons.join(", and ")}."
}
