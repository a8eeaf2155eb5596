// Who may see and do what. Queries and mutations get their rows from these functions, and don't
// test the user themselves. The workshop is shared, so any User may see every bundle and chair.
import calls { Problem }
import server/backend { User }
import ../share/allotting { Share }
import ./roles
import ./roles { Role }
import ./spelling
import ./state { Bundle, BundleDetails, Chair, Notice, State, max_per_student }

pub fn is_chairmaker(user: User) -> Bool { roles.with_rank(user.role) is :chairmaker }

pub fn is_owner(user: User, owner_id: Str) -> Bool { user.id == owner_id }

pub fn may_change(user: User, owner_id: Str) -> Bool {
  is_owner(user, owner_id) or is_chairmaker(user)
}

// For claims: whether the user is the owner, or has the chairmaker's rank.
pub spec fn has_a_say(user: User, owner_id: Str) -> Bool {
  user.id == owner_id or user.role >= Role.chairmaker.rank()
}

// `owned` is how many of these the user already has.
pub fn check_may_add(user: User, owned: Int, plural: Str) {
  if owned >= max_per_student and not is_chairmaker(user) {
    fail calls.invalid(
      "A student can have up to {max_per_student.with_commas()} {plural}. Remove one first."
    )
  }
}

// ## Bundles

pub fn all_bundles(db: State, _user: User) -> List<(Int, Bundle)> { db.bundles.all().to_list() }

pub fn bundle(db: State, _user: User, number: Int) -> Bundle {
  db.bundles.get(number)
    else fail calls.not_found("There's no bundle with that number. It may have been removed.")
}

// For claims: whether there's such a bundle, the user has a say in it, and it isn't built in.
pub spec fn is_open_bundle(db: State, user: User, number: Int) -> Bool {
  db.bundles.row(number) is some(saved)
    and has_a_say(user, saved.owner_id)
    and not db.is_built(saved)
}

pub fn bundle_to_change(db: State, user: User, number: Int) -> Bundle {
  saved = bundle(db, user, number)
  if not may_change(user, saved.owner_id) {
    fail calls.forbidden(
      "No. {number} isn't your bundle. Only its owner or the chairmaker can change it."
    )
  }

  if db.chair_of(saved) is some(its_chair) and its_chair.joined is not none {
    fail calls.invalid("No. {number} is already built into {its_chair.details.name}.")
  }

  saved
}

// For claims: whether someone who has a say in a bundle may give it these details.
pub spec fn may_edit(user: User, saved: Bundle, details: BundleDetails) -> Bool {
  user.role >= Role.chairmaker.rank()
    or saved.first_entries.size == 0
    or (details.part == saved.details.part
      and spelling.is_same_ignoring_case(details.wood, saved.details.wood)
      and details.pieces <= saved.details.pieces)
}

// A bundle's log speaks only for the wood that was on the scale. Each field gets its own refusal.
pub fn check_may_edit(user: User, saved: Bundle, details: BundleDetails) {
  if is_chairmaker(user) or not saved.was_ever_weighed() { return }
  var problems = List<Problem>()
  if details.part != saved.details.part {
    problems.push(only_chairmaker("part", "change its part."))
  }

  if not spelling.is_same_ignoring_case(details.wood, saved.details.wood) {
    problems.push(only_chairmaker("wood", "change its wood."))
  }

  if details.pieces > saved.details.pieces {
    problems.push(
      only_chairmaker("pieces", "raise its pieces. The extra ones were never on the scale.")
    )
  }

  first = problems.first() else return
  fail calls.CallError { ..calls.invalid(first.message, field: first.field), others: problems[1..] }
}

fn only_chairmaker(field: Str, deed: Str) -> Problem {
  Problem { field, message: "It has been weighed, so only the chairmaker can {deed}" }
}

// A tying raises the pieces of the bundle that's kept, so the same rule holds for it.
pub fn check_may_tie_into(user: User, number: Int, saved: Bundle) {
  if saved.was_ever_weighed() and not is_chairmaker(user) {
    fail calls.invalid(
      "No. {number} has been weighed, so only the chairmaker can tie more into it. The extra pieces were never on the scale with it."
    )
  }
}

// ## Chairs

pub fn all_chairs(db: State, _user: User) -> List<(Text, Chair)> { db.chairs.all().to_list() }

pub fn chair(db: State, _user: User, id: Str) -> Chair {
  db.chairs.get(id) else fail calls.not_found("That chair has been removed.")
}

// For claims: whether there's such a chair, the user has a say in it, and it isn't joined.
pub spec fn is_open_chair(db: State, user: User, id: Str) -> Bool {
  db.chairs.row(id) is some(saved) and has_a_say(user, saved.owner_id) and saved.joined is none
}

pub fn chair_to_change(db: State, user: User, id: Str) -> Chair {
  saved = chair(db, user, id)
  if not may_change(user, saved.owner_id) {
    fail calls.forbidden("That isn't your chair. Only its owner or the chairmaker can change it.")
  }

  if saved.joined is not none { fail calls.invalid("That chair has already been joined.") }

  saved
}

// For claims: whether the user may release and divide these bundles, and keep their spares.
pub spec fn may_take(db: State, user: User, shares: [Share]) -> Bool {
  added = shares.count(it => 0 < it.used < it.lot.pieces)
  user.role >= Role.chairmaker.rank()
    or (every it in shares {
      it.used == it.lot.pieces or db.bundles.row(it.lot.number)?.owner_id == user.id
    } and (added == 0 or db.bundles_owned_by(user.id) + added <= 1000))
}

// A student may build in someone else's bundle whole, since the chairmaker has claimed it for them.
// `owned` is how many bundles the user has so far.
pub fn check_may_take(db: State, user: User, share: Share, owned: Int) {
  claim succeeds
    == (user.role >= Role.chairmaker.rank()
      or share.used == share.lot.pieces
      or (db.bundles.row(share.lot.number)?.owner_id == user.id
        and (share.used == 0 or owned < 1000)))

  if is_chairmaker(user) or share.is_whole() { return }
  number = share.lot.number
  if not is_owner(user, bundle(db, user, number).owner_id) {
    verb = if share.is_released() { "release" } else { "divide" }
    fail calls.forbidden(
      "Joining it would {verb} No. {number}, which isn't your bundle. The chairmaker can join it."
    )
  }

  if share.is_divided() and owned >= max_per_student {
    fail calls.invalid(
      "Its spares would take you past {max_per_student.with_commas()} bundles. The chairmaker can join it."
    )
  }
}

// ## Notices

pub fn own_notices(db: State, user: User) -> List<((Text, Int), Notice)> {
  db.notices.all().under(user.id).to_list()
}
