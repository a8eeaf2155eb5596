// What a joining does to a chair's bundles: it releases some, and divides others from their spares.
import server/backend { User }
import ../share/allotting { Share }
import ../share/parts { Part }
import ./access
import ./roles { Role }
import ./state { Bundle, BundleDetails, Spares, State }
import ./totals

// The number to write on the spares from a share.
pub data NewTag { number: Int, share: Share }

// Leaves just the pieces that are to be built in claimed. If it's refused partway, the store saves
// none of it.
pub fn take_shares(user: User, edit db: State, shares: [Share]) -> List<NewTag> {
  proved require every it in shares {
    db.bundles.row(it.lot.number)?.details.pieces == it.lot.pieces
  }

  proved require is_in_tag_order(shares)

  spec is_student = user.role < Role.chairmaker.rank()
  claim succeeds == access.may_take(old db, user, shares)
  claim identical(db, State { ..old db, bundles: db.bundles, last_number: db.last_number })
  claim if succeeds {
    has_taken_just(old db, db, shares) and keeps_pieces(old db, db)
  }

  claim if succeeds { are_tags_for(result, shares, old db, db) }
  claim if succeeds and is_student and not result.is_empty() {
    db.bundles_owned_by(user.id) <= 1000
  }

  var tags = List<NewTag>(), owned = db.bundles_owned_by(user.id)
  spec owned_at_first = owned
  for at, share in shares {
    invariant identical(db, State { ..old db, bundles: db.bundles, last_number: db.last_number })
    invariant has_taken_just(old db, db, shares[..at])
    invariant keeps_pieces(old db, db)
    invariant are_tags_for(tags, shares[..at], old db, db)
    invariant tags.size == shares[..at].count(it => 0 < it.used < it.lot.pieces)
    invariant db.bundles_owned_by(user.id) returns _ and db.bundles_owned_by(user.id) == owned
    invariant if is_student {
      owned == owned_at_first + tags.size and (tags.is_empty() or owned <= 1000)
    }

    invariant if is_student {
      every it in shares[..at] {
        it.is_whole() or (old db).bundles.row(it.lot.number)?.owner_id == user.id
      }
    }

    prove identical(db.bundles.row(share.lot.number), (old db).bundles.row(share.lot.number))
    prove shares[..at + 1].count(it => 0 < it.used < it.lot.pieces)
      == tags.size + if share.is_divided() { 1 } else { 0 }
    prove shares[..at + 1].count(it => 0 < it.used < it.lot.pieces)
      <= shares.count(it => 0 < it.used < it.lot.pieces)
    access.check_may_take(db, user, share, owned)
    if share.is_released() {
      _ = db.bundles.update(share.lot.number, bundle => { bundle.chair_id = none })
    } else if share.is_divided() {
      tags.push(NewTag { number: divide(edit db, share), share })
    }

    owned = db.bundles_owned_by(user.id)
  }

  tags
}

// Returns the spares' number. They get no weighings, since they were never on the scale alone.
fn divide(edit db: State, share: Share) -> Int {
  proved require share.is_divided()
    and db.bundles.row(share.lot.number)?.details.pieces == share.lot.pieces
  claim result == (old db).last_number + 1
  claim identical(db, State { ..old db, bundles: db.bundles, last_number: result })
  claim has_taken(old db, db, share) and db.bundles.row(share.lot.number)?.spares?.number == result
  claim every number: Int {
    number == share.lot.number
      or number == result
      or identical(db.bundles.row(number), (old db).bundles.row(number))
  }

  claim keeps_pieces(old db, db)
  claim every id: Text {
    had = (old db).bundles_owned_by(id)
    if had < 1000 and (old db).bundles.row(share.lot.number)?.owner_id == id {
      db.bundles_owned_by(id) == had + 1
    }
  }

  var bundle = db.bundles.get(share.lot.number) else panic("it's claimed")
  db.last_number += 1
  spares = Spares { number: db.last_number, pieces: share.left_over() }
  db.bundles.insert(spares.number, Bundle {
    owner_id: bundle.owner_id,
    details: BundleDetails { ..bundle.details, pieces: spares.pieces, note: "" },
    spare_of: share.lot.number,
  })

  bundle.details.pieces = share.used
  bundle.spares = spares
  db.bundles.put(share.lot.number, bundle)
  spares.number
}

// ## What a joining does to the bundles, for claims

// Whether the share's bundle is left whole, released or divided, as README.md says.
spec fn has_taken(before: State, after: State, share: Share) -> Bool {
  was = before.bundles.row(share.lot.number) else return false
  now = after.bundles.row(share.lot.number) else return false
  if share.used == was.details.pieces { return identical(now, was) }
  if share.used == 0 { return identical(now, Bundle { ..was, chair_id: none }) }
  now.details.pieces == share.used and has_split_off_spares(before, after, share.lot.number)
}

spec fn has_split_off_spares(before: State, after: State, number: Int) -> Bool {
  was = before.bundles.row(number) else return false
  now = after.bundles.row(number) else return false
  spares = now.spares else return false
  now.details.pieces + spares.pieces == was.details.pieces
    and identical(now, Bundle {
      ..was,
      details: BundleDetails { ..was.details, pieces: now.details.pieces },
      spares,
    })
    and before.last_number < spares.number <= after.last_number
    and before.bundles.row(spares.number) is none
    and identical(
      after.bundles.row(spares.number),
      some(Bundle {
        owner_id: was.owner_id,
        details: BundleDetails { ..was.details, pieces: spares.pieces, note: "" },
        spare_of: number,
      }),
    )
}

// Whether each share has been taken, and no bundle but those and their spares has changed.
pub spec fn has_taken_just(before: State, after: State, shares: [Share]) -> Bool {
  opaque
  every it in shares { has_taken(before, after, it) } and every number: Int {
    identical(after.bundles.row(number), before.bundles.row(number)) or any it in shares {
      it.lot.number == number
        or (it.is_divided() and after.bundles.row(it.lot.number)?.spares?.number == number)
    }
  }
}

// The same from one row's side, which is how `State.rules` sees it.
pub spec fn is_left_by_joining(
  before: State,
  after: State,
  user: User,
  id: Str,
  number: Int,
) -> Bool {
  if identical(after.bundles.row(number), before.bundles.row(number)) { return true }
  now = after.bundles.row(number) else return false
  if before.bundles.row(number) is some(was) {
    return was.chair_id == id
      and access.has_a_say(user, was.owner_id)
      and (identical(now, Bundle { ..was, chair_id: none })
        or has_split_off_spares(before, after, number))
  }

  first = now.spare_of else return false
  before.bundles.row(first) is some(was)
    and was.chair_id == id
    and access.has_a_say(user, was.owner_id)
    and has_split_off_spares(before, after, first)
    and after.bundles.row(first)?.spares?.number == number
}

pub spec fn keeps_pieces(before: State, after: State) -> Bool {
  after.bundles.has_same_origin(before.bundles)
    and every part: Part { after.has_as_many(before, part) }
}

// Whether each divided share has a tag with its spares' number, and those are the next in order.
pub spec fn are_tags_for(tags: [NewTag], shares: [Share], before: State, after: State) -> Bool {
  opaque
  tags.map(it => it.share) == shares.filter(it => it.is_divided())
    and after.last_number == before.last_number + tags.size
    and every i in 0..tags.size {
      tags[i].number == before.last_number + 1 + i
        and after.bundles.row(tags[i].share.lot.number)?.spares?.number == tags[i].number
    }
}

pub spec fn is_in_tag_order(shares: [Share]) -> Bool {
  every j in 0..shares.size {
    every i in 0..j { shares[i].lot.number < shares[j].lot.number }
  }
}

// Whether the chair has just the pieces that the shares use, bundle by bundle.
pub spec fn has_just_shares(db: State, id: Str, shares: [Share]) -> Bool {
  every it in shares { it.used == 0 or has_share(db, id, it) } and every number: Int {
    if db.bundles.row(number)?.chair_id == id {
      any it in shares { it.lot.number == number and has_share(db, id, it) }
    }
  }
}

spec fn has_share(db: State, id: Str, share: Share) -> Bool {
  db.bundles.row(share.lot.number) is some(bundle)
    and bundle.chair_id == id
    and bundle.details.part == share.lot.part
    and bundle.details.pieces == share.used
}

pub proof fn chair_has_pieces_used(db: State, id: Str, shares: [Share], part: Part) {
  require is_in_tag_order(shares) and has_just_shares(db, id, shares)
  claim db.pieces_for_chair(id, part) == allotting.pieces_used(shares, part)

  totals.pieces_add_up(
    db,
    id,
    part,
    shares.map(it => (it.lot.number, if it.lot.part == part { it.used } else { 0 })),
  )
}
