// Recording that a chair has been put together. This is for good, as the joints are.
import calls { Seen }
import time { Date }
import server/backend { Now, Tx, User }
import ../share/allotting { Lot, Share }
import ../share/drying
import ../share/parts { Part }
import ./access
import ./chairs { Chair }
import ./dividing { NewTag }
import ./logbook
import ./state { Bundle, Joining, Notice, State }

part warnings

// What the question before a joining said would be done.
pub data Proposal { id: Text, details: chairs.Details, shares: List<Share> }

fn proposal(db: State, id: Str, saved: state.Chair) -> Proposal {
  claim result.id == id and result.details == saved.details

  // There's a share for each of the chair's bundles and no other, in the order of their tags.
  claim every it in result.shares {
    db.bundles.row(it.lot.number) is some(bundle)
      and bundle.chair_id == id
      and bundle.details.part == it.lot.part
      and bundle.details.pieces == it.lot.pieces
  }

  claim every number: Int {
    if db.bundles.row(number)?.chair_id == id {
      any it in result.shares { it.lot.number == number }
    }
  }

  claim dividing.is_in_tag_order(result.shares) and allotting.is_lowest_first(result.shares)
  claim every part: Part {
    allotting.pieces_used(result.shares, part)
      == allotting.wanted(saved.details.list, part, db.pieces_for_chair(id, part))
  }

  lots = db.claimed_for(id).map(it => Lot { number: it.number, part: it.part, pieces: it.pieces })
  Proposal { id, details: saved.details, shares: allotting.allot(saved.details.list, lots) }
}

// Returns the tags to write for its spares. Its first six claims are its promises. The last four
// are there only because the proofs of the rules in src/rules/ need them.
export mutation join(
  user: User,
  edit db: State,
  edit tx: Tx,
  seen: Seen<Proposal>,
) -> List<NewTag> {
  spec chair_id = seen.value.id
  spec settings = (old db).settings
  spec joining = Joining { day: settings.day_at(old tx.now), tolerance: settings.tolerance }

  // It's accepted exactly when the user may join the chair, it's ready, and the question is true.
  claim succeeds
    == (access.is_open_chair(old db, user, chair_id)
      and (old db).chairs.row(chair_id) is some(was)
      and (old db).is_ready(chair_id, was.details.list)
      and seen.value == proposal(old db, chair_id, was)
      and access.may_take(old db, user, seen.value.shares))

  // The chair records the joining, and no other chair changes.
  claim if succeeds {
    (old db).chairs.row(chair_id) is some(was)
      and db.chairs.row(chair_id) == state.Chair { ..was, joined: joining }
      and db.chairs.differs_only_at(old db.chairs, chair_id)
  }

  // Each bundle is built in, released or divided as the question said, and no other changes. No
  // piece is made or lost.
  claim if succeeds {
    dividing.has_taken_just(old db, db, seen.value.shares) and dividing.keeps_pieces(old db, db)
  }

  // The spares get the next numbers, in order.
  claim if succeeds { dividing.are_tags_for(result, seen.value.shares, old db, db) }

  // If there are spares, whoever joined it gets a notice of their tags. No other notice changes.
  claim if succeeds {
    if result.is_empty() {
      identical(db.notices, old db.notices)
    } else {
      key = (user.id, result[0].number)
      (old db).notices.row(key) is none
        and db.notices.row(key)?.tags == result
        and db.notices.differs_only_at(old db.notices, key)
    }
  }

  // Nothing else in the workshop changes.
  claim if succeeds {
    identical(db, State {
      ..old db,
      bundles: db.bundles,
      chairs: db.chairs,
      last_number: db.last_number,
      notices: db.notices,
    })
  }

  // For each rule that looks at the bundles that changed, such as "a student changes only their own
  // bundles and chairs".
  claim if succeeds {
    every number: Int {
      dividing.is_left_by_joining(old db, db, user, chair_id, number)
    }
  }

  // These two are for the invariant "a built bundle is dry under the tolerance that its chair
  // keeps". This chair's bundles are dry or green, and no other chair's bundle changes.
  claim if succeeds {
    db.chairs.row(chair_id) is some(now)
      and db.is_dry_enough(chair_id, now.details.list, settings.tolerance)
  }

  claim if succeeds {
    every number: Int {
      if db.bundles.row(number)?.chair_id is some(its_id) and its_id != chair_id {
        identical(db.bundles.row(number), (old db).bundles.row(number))
      }
    }
  }

  // For the rules "a chair is joined only when it's ready" and "a line with a count gets exactly
  // that many pieces".
  claim if succeeds {
    db.chairs.row(chair_id) is some(now) and every part: Part {
      not db.is_short_of(chair_id, now.details.list, part)
        and if now.details.list.line(part)?.count is some(count) {
          db.pieces_for_chair(chair_id, part) == count
        }
    }
  }

  id = seen.value.id
  var saved = access.chair_to_change(db, user, id)
  if not db.is_ready(id, saved.details.list) {
    fail calls.invalid(why_not_ready(chairs.one(user, db, id)))
  }

  current = proposal(db, id, saved)
  seen.check_unchanged(
    current,
    message: "It wasn't joined, because it or its bundles have changed. Look it over, and try again.",
  )
  tags = dividing.take_shares(user, edit db, current.shares)
  saved.joined = Joining { day: db.settings.day_at(tx.now), tolerance: db.settings.tolerance }
  db.chairs.put(id, saved)
  if tags.first() is some(first) { db.notices.insert((user.id, first.number), Notice { tags }) }
  prove dividing.has_just_shares(db, id, current.shares)
  prove every part: Part {
    db.pieces_for_chair(id, part) == allotting.pieces_used(current.shares, part)
  } by {
    dividing.chair_has_pieces_used(db, id, current.shares, part)
  }

  prove db.is_dry_enough(id, current.details.list, db.settings.tolerance)
  prove every part: Part { not db.is_short_of(id, current.details.list, part) }
  tags
}

fn why_not_ready(chair: Chair) -> Text {
  if chair.holdup is some(bundle) {
    return "It can't be joined yet, because No. {bundle.number} isn't dry."
  }

  short = chair.needed.filter(it => it.is_short())
  counted = short.filter_map(it => it.shortfall())
  uncounted = short.filter(it => it.line.count is none).map(it => Text(it.part.name))
  var reasons = List<Text>()
  if not counted.is_empty() { reasons.push("it still needs {counted.join(" and ")}") }
  if not uncounted.is_empty() { reasons.push("it has no {uncounted.join(" or ")}") }
  "It can't be joined yet, because {reasons.join(", and ")}."
}
