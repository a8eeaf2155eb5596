// Tying all of one bundle's pieces in with another, so that odd ones needn't have their own tag.
import calls { Seen }
import time { Date }
import server/backend { Tx, User }
import ../share/drying { Weighing }
import ../share/parts { Part }
import ./access
import ./bundles
import ./roles { Role }
import ./spelling
import ./state { BundleDetails, Bundle, Pieces, State }

// A bundle that another could be tied into. `chair` is the name of the one that it's claimed for.
pub data Choice { number: Int, label: Text, pieces: Pieces, chair: Text? }

// Lowest tag first. There are none unless the user can change this bundle, and no chair has it.
export query choices(user: User, db: State, number: Int) -> List<Choice> {
  claim succeeds and every into: Int {
    (any it in result { it.number == into }) == is_offered(db, user, number, into)
  }

  claim succeeds and every j in 0..result.size {
    every i in 0..j { result[i].number < result[j].number }
  }

  emptied = access.bundle_to_change(db, user, number) catch _ { return [] }
  if db.chair_of(emptied) is not none { return [] }
  owned = db.bundles.all_with_key(it => it.owner, emptied.owner_id).to_list()
  alike = owned.filter(((other, saved)) => {
    other != number and difference(emptied, saved) is none and not db.is_built(saved)
  })

  prove every into: Int {
    if db.bundles.row(into) is some(saved) and saved.owner_id == emptied.owner_id {
      any it in owned { it.0 == into and it.1 == saved }
    }
  }

  prove every into: Int {
    if is_offered(db, user, number, into) {
      any it in alike { it.0 == into }
    }
  }

  alike.map(((other, saved)) => Choice {
    number: other,
    label: saved.details.label,
    pieces: saved.details.pieces,
    chair: db.chair_of(saved)?.details.name,
  })
}

pub data Contents { number: Int, part: Part, wood: Text, pieces: Pieces }

// What the question before a tying rests on. The weighings are the emptied bundle's.
pub data Tying { emptied: Contents, kept: Contents, weighings: List<Weighing> }

fn contents(number: Int, saved: Bundle) -> Contents {
  Contents {
    number,
    part: saved.details.part,
    wood: saved.details.wood,
    pieces: saved.details.pieces,
  }
}

// `is_kept_dry` isn't part of the Tying, since an answer stands whatever the kept bundle's log
// does.
pub data TyingQuestion { tying: Tying, is_kept_dry: Bool }

// A page asks this before its question, so that nobody agrees to what can only be refused.
export query propose(user: User, db: State, number: Int, into: Int) -> TyingQuestion {
  claim succeeds == may_tie(db, user, number, into)
  claim if succeeds {
    (result.tying.emptied.number, result.tying.kept.number) == (number, into)
      and result.tying.is_true_to(db)
  }

  claim if succeeds {
    db.bundles.row(into) is some(saved)
      and result.is_kept_dry == drying.is_dry(saved.weighings, db.settings.tolerance)
  }

  pair = pair_to_change(db, user, number, into)
  check_may_tie(db, user, pair)
  TyingQuestion {
    tying: pair.tying(),
    is_kept_dry: drying.is_dry(pair.kept.weighings, db.settings.tolerance),
  }
}

export mutation tie(user: User, edit db: State, edit tx: Tx, seen: Seen<Tying>) {
  spec asked = seen.value
  spec today = (old db).settings.day_at(old tx.now)
  claim succeeds
    == (may_tie(old db, user, asked.emptied.number, asked.kept.number) and asked.is_true_to(old db))
  claim if succeeds {
    has_tied(old db, db, asked.emptied.number, asked.kept.number, today)
  }

  claim if fails { identical(db, old db) }

  // Everyone has as many pieces of each part as they had.
  claim every owner_id: Text {
    every part: Part {
      db.bundles.sum_change(old db.bundles, it => if it.owner_id == owner_id {
        it.pieces_of_part(part)
      } else {
        0
      }) == 0
    }
  }

  (number, into) = (seen.value.emptied.number, seen.value.kept.number)
  pair = pair_to_change(db, user, number, into)
  current = pair.tying()
  seen.check_unchanged(
    current,
    message: "It wasn't tied in, because {what_changed(seen.value, current)}. Look it over, and try again.",
  )
  check_may_tie(db, user, pair)
  details = BundleDetails { ..pair.kept.details, pieces: pair.total_pieces() }
  var kept = take pair.kept
  kept.set_details(details, db.settings.day_at(tx.now))
  db.bundles.put(into, kept)
  db.bundles.remove(number)
}

// ## The two bundles

// As they're saved. No. `number` is to be emptied, and No. `into` kept.
data Pair { number: Int, emptied: Bundle, into: Int, kept: Bundle }

fn pair_to_change(db: State, user: User, number: Int, into: Int) -> Pair {
  Pair {
    number,
    emptied: access.bundle_to_change(db, user, number),
    into,
    kept: access.bundle_to_change(db, user, into),
  }
}

fn Pair.total_pieces(self) -> Int { Int(@emptied.details.pieces) + @kept.details.pieces }

fn Pair.tying(self) -> Tying {
  Tying {
    emptied: contents(@number, @emptied),
    kept: contents(@into, @kept),
    weighings: @emptied.weighings,
  }
}

// Fails with the first reason why they can't be tied.
fn check_may_tie(db: State, user: User, pair: Pair) {
  Pair { number, emptied, into, kept } = pair
  if number == into { fail calls.invalid("A bundle can't be tied into itself.") }
  bundles.check_unclaimed(db, number, emptied)
  if difference(emptied, kept) is some(what) {
    fail calls.invalid("No. {number} and No. {into} don't have the same {what}.")
  }

  total = pair.total_pieces()
  if Pieces.of(total) is none {
    fail calls.invalid(
      "No. {into} would have {total.with_commas()} pieces, and a bundle can have up to 999."
    )
  }

  access.check_may_tie_into(user, into, kept)
}

fn difference(a: Bundle, b: Bundle) -> Text? {
  if a.owner_id != b.owner_id { return "owner" }
  if a.details.part != b.details.part { return "part" }
  if not spelling.is_same_ignoring_case(a.details.wood, b.details.wood) { return "wood" }
  none
}

// This is only shown if the two differ.
fn what_changed(seen: Tying, current: Tying) -> Text {
  for (was, now) in [(seen.emptied, current.emptied), (seen.kept, current.kept)] {
    if was.part != now.part { return "No. {now.number}'s part has changed" }
    if was.wood != now.wood { return "No. {now.number}'s wood has changed" }
    if was.pieces != now.pieces { return "No. {now.number}'s pieces have changed" }
  }

  "No. {current.emptied.number}'s weighings have changed"
}

// ## The rules of a tying, for claims

// Whether the user can change both, the first is unclaimed, and they have one owner, part and wood.
spec fn is_offered(db: State, user: User, number: Int, into: Int) -> Bool {
  emptied = db.bundles.row(number) else return false
  kept = db.bundles.row(into) else return false
  number != into
    and access.is_open_bundle(db, user, number)
    and access.is_open_bundle(db, user, into)
    and db.chair_of(emptied) is none
    and (emptied.owner_id, emptied.details.part) == (kept.owner_id, kept.details.part)
    and spelling.is_same_ignoring_case(emptied.details.wood, kept.details.wood)
}

spec fn may_tie(db: State, user: User, number: Int, into: Int) -> Bool {
  emptied = db.bundles.row(number) else return false
  kept = db.bundles.row(into) else return false
  is_offered(db, user, number, into)
    and emptied.details.pieces + kept.details.pieces <= 999
    and (user.role >= Role.chairmaker.rank() or kept.first_entries.size == 0)
}

spec fn Contents.is_true_to(self, db: State) -> Bool {
  details = db.bundles.row(@number)?.details else return false
  @part == details.part and @wood == details.wood and @pieces == details.pieces
}

spec fn Tying.is_true_to(self, db: State) -> Bool {
  @emptied.is_true_to(db)
    and @kept.is_true_to(db)
    and db.bundles.row(@emptied.number) is some(saved)
    and @weighings == saved.weighings
}

// Whether one is gone, the other has gained its pieces and dated that if it has had a
// weighing, and nothing else in the workshop has changed.
spec fn has_tied(before: State, after: State, number: Int, into: Int, today: Date) -> Bool {
  emptied = before.bundles.row(number) else return false
  was = before.bundles.row(into) else return false
  now = after.bundles.row(into) else return false
  after.bundles.row(number) is none
    and now.details.pieces == was.details.pieces + emptied.details.pieces
    and identical(now, Bundle {
      ..was,
      details: BundleDetails { ..was.details, pieces: now.details.pieces },
      pieces_added_on: if was.first_entries.size > 0 { today } else { was.pieces_added_on },
    })
    and identical(after, State { ..before, bundles: after.bundles })
    and every other: Int {
      other == number
        or other == into
        or identical(after.bundles.row(other), before.bundles.row(other))
    }
}
