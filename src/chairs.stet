// The chairs that are being made.
import calls { Edit, Seen }
import time { Date }
import server/backend { Tx, User }
import ../share/parts { Part }
import ./access
import ./account
import ./bundles { Bundle }
import ./claims
import ./readiness
import ./state { State }

pub type Details = state.ChairDetails
pub type Status = waiting | ready | joined(Date)

// A chair as the page shows it.
pub data Chair {
  key id: Text,
  details: Details,
  owner: Text,
  may_change: Bool,
  status: Status,
  bundles: List<Bundle>,
  needed: List<Part>,
  missing: List<Part>,
  holdup: Bundle?,
}

// What goes into a chair, as someone saw it when they decided about that chair.
pub data Plan { id: Text, details: Details, numbers: List<Int> }

pub fn plan(db: State, id: Str, saved: state.Chair) -> Plan {
  Plan { id, details: saved.details, numbers: db.claimed_for(id).map(it => it.number) }
}

fn shown(db: State, user: User, id: Str, saved: state.Chair) -> Chair {
  (claimed, chosen) = (db.claimed_for(id), saved.details.parts)
  tolerance = saved.joined?.tolerance else db.settings.tolerance
  Chair {
    id,
    details: saved.details,
    owner: account.name_of(db, saved.owner_id),
    may_change: access.may_change(user, saved.owner_id) and saved.joined is none,
    status: status_of(db, id, saved),
    bundles: claimed.map(it => bundles.one(user, db, it.number)),
    needed: readiness.needed_parts(chosen),
    missing: readiness.missing_parts(chosen, claimed),
    holdup: readiness.holdup(claimed, tolerance).map(number => bundles.one(user, db, number)),
  }
}

fn status_of(db: State, id: Str, saved: state.Chair) -> Status {
  if saved.joined is some(joining) { return :joined(joining.day) }
  if db.is_ready(id, saved.details.parts) { :ready } else { :waiting }
}

export query list(user: User, db: State) -> List<Chair> {
  access.all_chairs(db, user).map(((id, saved)) => shown(db, user, id, saved))
}

export query one(user: User, db: State, id: Text) -> Chair {
  shown(db, user, id, access.chair(db, user, id))
}

export mutation add(edit db: State, edit tx: Tx, details: Details) -> Text {
  id = tx.new_id()
  db.chairs.insert(id, state.Chair { owner_id: tx.user_id, details })
  id
}

export mutation update(user: User, edit db: State, id: Text, typed: Edit<Details>) -> Details {
  var saved = access.chair_to_change(db, user, id)
  saved.details = typed.over(saved.details)
  db.chairs.put(id, saved)
  saved.details
}

// Its bundles stay on the rack, free for another chair.
export mutation remove(user: User, edit db: State, seen: Seen<Plan>) {
  id = seen.value.id
  current = plan(db, id, access.chair_to_change(db, user, id))
  seen.check_unchanged(current)
  for number in current.numbers { claims.release(user, edit db, id, number) }
  if db.has_claims(id) { panic("they've all just been released") }
  db.chairs.remove(id)
}
