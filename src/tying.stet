// Tying all of one bundle's pieces in with another, so that odd ones needn't have their own tag.
import calls { Seen }
import server/backend { User }
import ../share/drying { Weighing }
import ../share/parts { Part }
import ./access
import ./state { Bundle, Pieces, State, is_same_name }

// A bundle that another could be tied into. `chair` is the name of the one that it's claimed for.
pub data Choice { number: Int, label: Text, pieces: Pieces, chair: Text? }

// Lowest tag first. There are none unless the user can change this bundle, and no chair has it.
export query choices(user: User, db: State, number: Int) -> List<Choice> {
  emptied = access.bundle_to_change(db, user, number) catch _ { return [] }
  if db.chair_of(emptied) is not none { return [] }
  owned = db.bundles.all_with_key(it => it.owner, emptied.owner_id).to_list()
  alike = owned.filter(((other, saved)) => {
    other != number and difference(emptied, saved) is none and not db.is_built(saved)
  })

  alike.map(((other, saved)) => Choice {
    number: other,
    label: saved.details.label,
    pieces: saved.details.pieces,
    chair: db.chair_of(saved)?.details.name,
  })
}

pub data Contents { number: Int, part: Part, wood: Text, pieces: Pieces }

// What the question before a tying rests on. The weighings are the emptied bundle's.
pub data Tying { emptied: Contents, kept: Contents, weighings: List<Weighing> }

fn contents(number: Int, saved: Bundle) -> Contents {
  Contents {
    number,
    part: saved.details.part,
    wood: saved.details.wood,
    pieces: saved.details.pieces,
  }
}

fn tying_of(number: Int, emptied: Bundle, into: Int, kept: Bundle) -> Tying {
  Tying {
    emptied: contents(number, emptied),
    kept: contents(into, kept),
    weighings: emptied.weighings,
  }
}

// A page asks this before its question, so that nobody agrees to what can only be refused.
export query propose(user: User, db: State, number: Int, into: Int) -> Tying {
  emptied = access.bundle_to_change(db, user, number)
  kept = access.bundle_to_change(db, user, into)
  _ = checked_total(user, db, number, emptied, into, kept)
  tying_of(number, emptied, into, kept)
}

export mutation tie(user: User, edit db: State, seen: Seen<Tying>) {
  (number, into) = (seen.value.emptied.number, seen.value.kept.number)
  emptied = access.bundle_to_change(db, user, number)
  var kept = access.bundle_to_change(db, user, into)
  current = tying_of(number, emptied, into, kept)
  seen.check_unchanged(
    current,
    message: "It wasn't tied in, because {what_changed(seen.value, current)}. Look it over, and try again.",
  )
  total = checked_total(user, db, number, emptied, into, kept)
  kept.details.pieces = total
  db.bundles.put(into, kept)
  db.bundles.remove(number)
}

// Returns how many pieces the bundle that's kept will have, or fails with why they can't be tied.
fn checked_total(
  user: User,
  db: State,
  number: Int,
  emptied: Bundle,
  into: Int,
  kept: Bundle,
) -> Pieces {
  if number == into { fail calls.invalid("A bundle can't be tied into itself.") }
  if db.chair_of(emptied) is some(chair) {
    fail calls.invalid("Release No. {number} from {chair.details.name} first.")
  }

  if difference(emptied, kept) is some(what) {
    fail calls.invalid("No. {number} and No. {into} don't have the same {what}.")
  }

  sum = Int(emptied.details.pieces) + kept.details.pieces
  total = Pieces.of(sum) else fail calls.invalid(
    "No. {into} would have {sum.with_commas()} pieces, and a bundle can have up to 999."
  )

  access.check_may_tie_into(user, into, kept)
  total
}

fn difference(a: Bundle, b: Bundle) -> Text? {
  if a.owner_id != b.owner_id { return "owner" }
  if a.details.part != b.details.part { return "part" }
  if not is_same_name(a.details.wood, b.details.wood) { return "wood" }
  none
}

// This is only shown if the two differ.
fn what_changed(seen: Tying, current: Tying) -> Text {
  for (was, now) in [(seen.emptied, current.emptied), (seen.kept, current.kept)] {
    if was.part != now.part { return "No. {now.number}'s part has changed" }
    if was.wood != now.wood { return "No. {now.number}'s wood has changed" }
    if was.pieces != now.pieces { return "No. {now.number}'s pieces have changed" }
  }

  "No. {current.emptied.number}'s weighings have changed"
}
