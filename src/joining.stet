// Recording that a chair has been put together. This is for good, as the joints are.
import calls { Seen }
import time { Date }
import server/backend { Now, Tx, User }
import ../share/allotting { Lot, Share }
import ../share/drying
import ./access
import ./chairs { Chair }
import ./logbook
import ./state { Bundle, BundleDetails, Joining, Pieces, Spares, State }

// After this long, rungs may have taken up moisture again.
const max_days_unweighed = 14

// Reasons to doubt a dry bundle. `days_unweighed` is none unless it's too many.
pub data Warnings { number: Int, is_altered: Bool, days_unweighed: Int? }

// For claims: whether these are just the warnings that NOTES.md gives a saved bundle.
spec fn Warnings.is_true_to(self, db: State, today: Date) -> Bool {
  saved = db.bundles.row(@number) else return false
  last = saved.weighings.last() else return false
  days = today.day_number() - last.day.day_number()
  @is_altered == logbook.is_altered(saved.weighings, saved.first_entries)
    and if days > 14 { @days_unweighed == days } else { @days_unweighed is none }
}

// One for each dry bundle of a chair that isn't joined, unless its part is green. They never stop a
// joining.
export query warnings(user: User, db: State, now: Now, chair_id: Text) -> List<Warnings> {
  claim succeeds == (db.chairs.row(chair_id) is not none)
  claim if succeeds {
    every it in result { it.is_true_to(db, db.settings.day_at(now)) }
  }

  claim if succeeds {
    every number: Int {
      (any it in result { it.number == number })
        == (db.bundles.row(number) is some(saved)
          and saved.chair_id == chair_id
          and not db.is_built(saved)
          and not db.is_green(saved)
          and drying.is_dry(saved.weighings, db.settings.tolerance))
    }
  }

  if access.chair(db, user, chair_id).joined is not none { return [] }
  today = db.settings.day_at(now)
  claimed = db.bundles.all_with_key(it => it.chair, chair_id).to_list()
  dry = claimed.filter(
    ((_, bundle)) => not db.is_green(bundle)
      and drying.is_dry(bundle.weighings, db.settings.tolerance)
  )
  prove every number: Int {
    if db.bundles.row(number) is some(saved) and saved.chair_id == chair_id {
      any it in claimed { it.0 == number and it.1 == saved }
    }
  }

  dry.map(((number, bundle)) => warnings_for(number, bundle, today))
}

fn warnings_for(number: Int, bundle: Bundle, today: Date) -> Warnings {
  last = bundle.weighings.last() else panic("a dry bundle has been weighed")
  days: Int = today.day_number() - last.day.day_number()
  Warnings {
    number,
    is_altered: logbook.is_altered(bundle.weighings, bundle.first_entries),
    days_unweighed: if days > max_days_unweighed { days } else { none },
  }
}

// What the question before a joining said would be done.
pub data Proposal { id: Text, details: chairs.Details, shares: List<Share> }

fn proposal(db: State, id: Str, saved: state.Chair) -> Proposal {
  lots = db.claimed_for(id).map(it => Lot { number: it.number, part: it.part, pieces: it.pieces })
  Proposal { id, details: saved.details, shares: allotting.allot(saved.details.list, lots) }
}

// The number to write on the spares from a share.
pub data NewTag { number: Int, share: Share }

export mutation join(
  user: User,
  edit db: State,
  edit tx: Tx,
  seen: Seen<Proposal>,
) -> List<NewTag> {
  spec chair_id = seen.value.id
  spec settings = (old db).settings
  spec joining = Joining { day: settings.day_at(old tx.now), tolerance: settings.tolerance }
  claim succeeds
    == (access.is_open_chair(old db, user, chair_id)
      and (old db).chairs.row(chair_id) is some(was)
      and (old db).is_ready(chair_id, was.details.list)
      and seen.value == proposal(old db, chair_id, was)
      and access.may_take(old db, user, seen.value.shares))
  claim if succeeds {
    (old db).chairs.row(chair_id) is some(was)
      and db.chairs.row(chair_id) == state.Chair { ..was, joined: joining }
      and db.chairs.differs_only_at(old db.chairs, chair_id)
  }

  id = seen.value.id
  var saved = access.chair_to_change(db, user, id)
  if not db.is_ready(id, saved.details.list) {
    fail calls.invalid(why_not_ready(chairs.one(user, db, id)))
  }

  current = proposal(db, id, saved)
  seen.check_unchanged(
    current,
    message: "It wasn't joined, because it or its bundles have changed. Look it over, and try again.",
  )
  access.check_may_join(db, user, current.shares)
  tags = take_shares(edit db, current.shares)
  saved.joined = Joining { day: db.settings.day_at(tx.now), tolerance: db.settings.tolerance }
  db.chairs.put(id, saved)
  tags
}

// Leaves just the pieces that are to be built in claimed.
fn take_shares(edit db: State, shares: [Share]) -> List<NewTag> {
  var tags = List<NewTag>()
  for share in shares {
    if share.is_released() {
      _ = db.bundles.update(share.lot.number, bundle => { bundle.chair_id = none })
    } else if share.is_divided() {
      tags.push(NewTag { number: divide(edit db, share), share })
    }
  }

  tags
}

// Returns the spares' number. They get no weighings, since they were never on the scale alone.
fn divide(edit db: State, share: Share) -> Int {
  var bundle = db.bundles.get(share.lot.number) else panic("it's claimed")
  db.last_number += 1
  spares = Spares { number: db.last_number, pieces: share.left_over() }
  db.bundles.insert(spares.number, Bundle {
    owner_id: bundle.owner_id,
    details: BundleDetails { ..bundle.details, pieces: spares.pieces, note: "" },
    spare_of: share.lot.number,
  })

  bundle.details.pieces = share.used
  bundle.spares = spares
  db.bundles.put(share.lot.number, bundle)
  spares.number
}

fn why_not_ready(chair: Chair) -> Text {
  if chair.holdup is some(bundle) {
    return "It can't be joined yet, because No. {bundle.number} isn't dry."
  }

  short = chair.needed.filter(it => it.is_short())
  counted = short.filter_map(it => it.shortfall())
  uncounted = short.filter(it => it.line.count is none).map(it => Text(it.part.name))
  var reasons = List<Text>()
  if not counted.is_empty() { reasons.push("it still needs {counted.join(" and ")}") }
  if not uncounted.is_empty() { reasons.push("it has no {uncounted.join(" or ")}") }
  "It can't be joined yet, because {reasons.join(", and ")}."
}
