// The chairs that are being made.
import calls { Edit, Seen }
import time { Date }
import server/backend { Tx, User }
import ../share/cutting { Tally }
import ../share/parts { Part }
import ./access
import ./account
import ./bundles { Bundle }
import ./claims
import ./readiness
import ./state { State }

pub type Details = state.ChairDetails
pub type Status = waiting | ready | joined(Date)

// A chair as the page shows it.
pub data Chair {
  key id: Text,
  details: Details,
  owner: Text,
  may_change: Bool,
  status: Status,
  bundles: List<Bundle>,
  needed: List<Tally>,
  missing: List<Part>,  // Those that have too few pieces.
  holdup: Bundle?,
}

// What goes into a chair, as someone saw it when they decided to remove that chair.
pub data Plan { id: Text, details: Details, numbers: List<Int> }

fn plan(db: State, id: Str, saved: state.Chair) -> Plan {
  Plan { id, details: saved.details, numbers: db.claimed_for(id).map(it => it.number) }
}

// For claims: whether this is a saved chair as it stands.
spec fn Chair.is_true_to(self, db: State, user: User) -> Bool {
  saved = db.chairs.row(@id) else return false
  tolerance = saved.joined?.tolerance else db.settings.tolerance
  @details == saved.details
    and @may_change == access.is_open_chair(db, user, @id)
    and @bundles.map(it => it.number) == db.claimed_for(@id).map(it => it.number)
    and every it in @bundles { it.is_true_to(db, user) }
    and every it: Tally {
      @needed.has(it)
        == (saved.details.list.line(it.part) == it.line
          and it.pieces == db.pieces_for_chair(@id, it.part))
    }
    and every part: Part {
      @missing.has(part) == db.is_short_of(@id, saved.details.list, part)
    }
    and @holdup?.number == readiness.holdup(saved.details.list, db.claimed_for(@id), tolerance)
    and match @holdup {
      some(it) =>
        it.is_true_to(db, user) and it.chair?.id == @id and it.stage is not :dry and not it.is_green
      none => db.is_dry_enough(@id, saved.details.list, tolerance)
    }
    and match @status {
      :joined(day) => saved.joined?.day == day
      :ready => saved.joined is none and db.is_ready(@id, saved.details.list)
      :waiting => saved.joined is none and not db.is_ready(@id, saved.details.list)
    }
}

fn shown(db: State, user: User, id: Str, saved: state.Chair) -> Chair {
  proved require db.chairs.row(id) == saved
  claim succeeds and result.id == id and result.is_true_to(db, user)

  // Nobody is kept waiting without a reason, or told to go ahead beside a bundle that's shown wet
  // and doesn't go in green.
  claim if succeeds and result.status is :waiting {
    result.holdup is not none or not result.missing.is_empty()
  }

  claim if succeeds and result.status is :ready {
    every it in result.bundles { it.stage is :dry or it.is_green }
  }

  (claimed, cutting_list) = (db.claimed_for(id), saved.details.list)
  tolerance = saved.joined?.tolerance else db.settings.tolerance
  Chair {
    id,
    details: saved.details,
    owner: account.name_of(db, saved.owner_id),
    may_change: access.may_change(user, saved.owner_id) and saved.joined is none,
    status: status_of(db, id, saved),
    bundles: claimed.map(it => bundles.one(user, db, it.number)),
    needed: readiness.tallies(cutting_list, claimed),
    missing: readiness.missing_parts(cutting_list, claimed),
    holdup: readiness.holdup(cutting_list, claimed, tolerance)
      .map(number => bundles.one(user, db, number)),
  }
}

fn status_of(db: State, id: Str, saved: state.Chair) -> Status {
  if saved.joined is some(joining) { return :joined(joining.day) }
  if db.is_ready(id, saved.details.list) { :ready } else { :waiting }
}

export query list(user: User, db: State) -> List<Chair> {
  claim succeeds and every it in result { it.is_true_to(db, user) }
  claim succeeds and result.map(it => it.id) == db.chairs.entries().map(((id, _)) => id)

  access.all_chairs(db, user).map(((id, saved)) => shown(db, user, id, saved))
}

export query one(user: User, db: State, id: Text) -> Chair {
  claim succeeds == (db.chairs.row(id) is not none)
  claim if succeeds { result.id == id and result.is_true_to(db, user) }

  shown(db, user, id, access.chair(db, user, id))
}

export mutation add(user: User, edit db: State, edit tx: Tx, details: Details) -> Text {
  spec owned = (old db).chairs.count_by(it => it.owner, user.id)
  claim succeeds == (owned < 1000 or access.is_chairmaker(user))
  claim if succeeds {
    (old db).chairs.row(result) is none
      and db.differs_by_chair(old db, result, state.Chair { owner_id: user.id, details })
  }

  access.check_may_add(user, db.chairs.count_by(it => it.owner, user.id), "chairs")
  id = tx.new_id()
  db.chairs.insert(id, state.Chair { owner_id: user.id, details })
  id
}

export mutation update(user: User, edit db: State, id: Text, typed: Edit<Details>) -> Details {
  claim if succeeds {
    (old db).chairs.row(id) is some(was)
      and result == typed.over(was.details)
      and db.differs_by_chair(old db, id, state.Chair { ..was, details: result })
  }

  var saved = access.chair_to_change(db, user, id)
  saved.details = typed.over(saved.details)
  db.chairs.put(id, saved)
  saved.details
}

spec fn released_from(bundle: state.Bundle, chair_id: Str) -> state.Bundle {
  if bundle.chair_id == chair_id { state.Bundle { ..bundle, chair_id: none } } else { bundle }
}

// Its bundles stay on the rack, free for another chair.
export mutation remove(user: User, edit db: State, seen: Seen<Plan>) {
  spec chair_id = seen.value.id
  claim if succeeds {
    db.chairs.row(chair_id) is none and db.chairs.differs_only_at(old db.chairs, chair_id)
  }

  // No bundle or weighing is lost, and no other chair loses a bundle.
  claim if succeeds {
    every number: Int {
      db.bundles.row(number)
        == (old db).bundles.row(number).map(was => released_from(was, chair_id))
    }
  }

  id = seen.value.id
  current = plan(db, id, access.chair_to_change(db, user, id))
  seen.check_unchanged(current)
  for number in current.numbers {
    invariant every other: Int {
      db.bundles.row(other) == (old db).bundles.row(other)
        or db.bundles.row(other) == (old db).bundles.row(other).map(was => released_from(was, id))
    }

    claims.release(user, edit db, id, number)
  }

  if db.has_claims(id) { panic("they've all just been released") }
  db.chairs.remove(id)
}
