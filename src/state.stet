// What the server saves, and the rules that it follows. Rows are held in memory, and each change is
// synced to a log on disk before the reply is sent.
import time { Date }
import tzdata
import unicode
import server/members
import server/saved_state
import server/store
import ../share/cutting { CuttingList }
import ../share/drying { Tolerance, Weighings }
import ../share/parts { Part }
import ./dividing { NewTag }
import ./logbook { FirstEntries, FirstEntry }
import ./readiness { Claimed }
import ./roles { Role }
import ./rules
import ./spelling
import ./totals

// A form shows the message that follows each `where`.
pub type UserName = Text
  where not it.is_blank() and it.char_count() <= 100, "Enter a name of up to 100 characters."

// A chairmaker who's added from the server's settings starts with this, and no student may take it.
pub const chairmaker_name = "Chairmaker"

pub type Label = Text
  where not it.is_blank() and it.char_count() <= 60, "Enter up to 60 characters."

pub type Note = Text where it.char_count() <= 500, "Keep the note to 500 characters."
pub type Pieces = Int where 1 <= it <= 999, "Enter from 1 to 999 pieces."

// What a student writes on a bundle's tag.
pub data BundleDetails {
  label: Label,
  part: Part = :rungs,
  wood: Label,
  pieces: Pieces,
  note: Note,
}

// The pieces that a joining left over from a bundle, and the number of the bundle that they became.
pub data Spares { number: Int, pieces: Pieces }

// The claim is kept on the bundle, so there's no way to write down two.
pub data Bundle {
  owner_id: Text,
  details: BundleDetails,
  weighings: Weighings = [],
  chair_id: Text? = none,
  first_entries: FirstEntries = Map(),  // A day stays here when its weighing is erased.
  // If it was divided, `details` counts only the pieces that were built in.
  spares: Spares? = none,
  spare_of: Int? = none,          // The number of the bundle that it was left over from.
  pieces_added_on: Date? = none,  // When it last gained pieces after it had had a weighing.
} where weighings.all(it => first_entries.has(it.day))

pub Bundle is store.Row {
  version = 2

  // A weighing from before first entries were kept counts as entered on its day, as it is now.
  fn upgrade(take old: BundleV1) -> Bundle {
    Bundle {
      owner_id: old.owner_id,
      details: old.details,
      weighings: old.weighings,
      chair_id: old.chair_id,
      first_entries: logbook.entered_on_time(old.weighings),
    }
  }
}

data BundleV1 {
  owner_id: Text,
  details: BundleDetails,
  weighings: Weighings = [],
  chair_id: Text? = none,
}

pub BundleV1 is store.Row

pub data BundleIndexes { chair: store.Index<Text>, owner: store.Index<Text> }

pub BundleIndexes is store.Indexes<Int, Bundle> {
  fn add_keys(edit self, _number: Int, bundle: Bundle) {
    if bundle.chair_id is some(id) { @chair.add(id) }
    @owner.add(bundle.owner_id)
  }
}

pub fn Bundle.was_weighed_on(self, day: Date) -> Bool { @weighings.any(it => it.day == day) }

pub fn Bundle.pieces_of_part(self, part: Part) -> Int {
  if @details.part == part { @details.pieces } else { 0 }
}

// An erased weighing counts, since its first entry stays.
pub fn Bundle.was_ever_weighed(self) -> Bool {
  claim every day: Date { result or not @first_entries.has(day) }
  claim result or @weighings.is_empty()

  @first_entries.size > 0
}

// Its log doesn't speak for any pieces that it gains, so the day of that is kept.
pub fn Bundle.set_details(edit self, take details: BundleDetails, today: Date) {
  if details.pieces > @details.pieces and @was_ever_weighed() { @pieces_added_on = today }
  @details = details
}

pub data ChairDetails { name: Label, list: CuttingList }

// The tolerance is kept so that a built bundle's verdict doesn't change with the settings.
pub data Joining { day: Date, tolerance: Tolerance }

pub data Chair { owner_id: Text, details: ChairDetails, joined: Joining? = none }

pub Chair is store.Row {
  version = 2

  fn upgrade(take old: ChairV1) -> Chair {
    Chair {
      owner_id: old.owner_id,
      details: ChairDetails { name: old.details.name, list: cutting.uncounted(old.details.parts) },
      joined: old.joined,
    }
  }
}

// Before cutting lists, a chair had just the parts that it needed besides rungs.
type ChosenParts = List<Part> where it.size <= 6, "Choose each part only once."
data ChairDetailsV1 { name: Label, parts: ChosenParts = [:legs, :slats] }
data ChairV1 { owner_id: Text, details: ChairDetailsV1, joined: Joining? = none }

pub ChairV1 is store.Row

pub data ChairIndexes { owner: store.Index<Text> }

pub ChairIndexes is store.Indexes<Text, Chair> {
  fn add_keys(edit self, _id: Text, chair: Chair) { @owner.add(chair.owner_id) }
}

// The tags that someone has been told to write, for the spares from one joining.
pub data Notice { tags: List<NewTag> }

// A student may have this many bundles, and as many chairs, since everyone's screens are sent them
// all. Finished ones count too, or joining would be a way round it.
pub const max_per_student = 1000

pub type DaysBetween = Int where 1 <= it <= 30, "Enter from 1 to 30 days."

pub data Settings { tolerance: Tolerance = 2.0, days_between: DaysBetween = 3, zone: Text = "UTC" }

// The date on the workshop's calendar.
pub fn Settings.day_at(self, now: Moment) -> Date {
  zone = tzdata.load(@zone) else panic("a zone is looked up before it's saved")
  zone.to_local(now).date
}

// Nothing here is secret from anyone in the workshop. Email addresses are kept with the accounts.
pub type State {
  pub names: store.Table<Text, UserName> = store.Table(),  // by user id
  pub bundles: store.Table<Int, Bundle, store.InMemory, BundleIndexes> = store.Table(),
  pub chairs: store.Table<Text, Chair, store.InMemory, ChairIndexes> = store.Table(),
  pub last_number: Int = 0,  // A bundle's key is the number on its tag.
  pub settings: Settings = Settings {},

  // Who last sent each pending invitation, by the invitee's id. Old invitations have no row.
  pub senders: store.Table<Text, Text> = store.Table(),

  // By the id of whoever did the joining, and the first tag's number. Dismissing one removes it.
  pub notices: store.Table<(Text, Int), Notice> = store.Table(),
}

pub State is store.Tables

// Whether any account but `user_id` has this name. Old data may share names, so no index is unique.
pub fn State.is_name_taken(self, name: Str, user_id: Str) -> Bool {
  claim result == any id: Text {
    id != user_id
      and @names.row(id) is some(theirs)
      and spelling.is_same_ignoring_case(theirs, name)
  }

  (key, everyone) = (unicode.name_key(name), @names.all().to_list())
  prove every it in everyone { @names.row(it.0) == it.1 }
  everyone.any(((id, theirs)) => id != user_id and unicode.name_key(theirs) == key)
}

pub fn State.bundles_owned_by(self, user_id: Str) -> Int {
  @bundles.count_by(it => it.owner, user_id)
}

pub fn State.chair_of(self, bundle: Bundle) -> Chair? { @chairs.get(try bundle.chair_id) }

// The rules and the mutations share these five, so only their claims would notice a slip in them.
pub fn State.is_built(self, bundle: Bundle) -> Bool {
  claim result == (bundle.chair_id is some(id) and @chairs.row(id)?.joined is not none)

  @chair_of(bundle)?.joined is not none
}

// Whether it's claimed for a green line, or was built in for one.
pub fn State.is_green(self, bundle: Bundle) -> Bool {
  claim result
    == (bundle.chair_id is some(id)
      and @chairs.row(id) is some(chair)
      and chair.details.list.is_green(bundle.details.part))

  @chair_of(bundle) is some(chair) and chair.details.list.is_green(bundle.details.part)
}

pub fn State.has_claims(self, chair_id: Str) -> Bool {
  claim result == any number: Int { @bundles.row(number)?.chair_id == chair_id }

  @bundles.count_by(it => it.chair, chair_id) > 0
}

pub fn State.claimed_for(self, chair_id: Str) -> List<Claimed> {
  // None of the chair's bundles is left out.
  claim every number: Int {
    if @bundles.row(number)?.chair_id == chair_id {
      any it in result { it.number == number }
    }
  }

  // Each is the chair's, with the part, the pieces and the weighings that are saved for it.
  claim every it in result {
    @bundles.row(it.number) is some(saved)
      and saved.chair_id == chair_id
      and saved.details.part == it.part
      and saved.details.pieces == it.pieces
      and saved.weighings == it.weighings
  }

  // Each comes once, in the order of the tags.
  claim every j in 0..result.size {
    every i in 0..j { result[i].number < result[j].number }
  }

  // So they have all of the chair's pieces.
  claim every part: Part {
    result.sum(it => if it.part == part { it.pieces } else { 0 })
      == @pieces_for_chair(chair_id, part)
  }

  claimed = @bundles.all_with_key(it => it.chair, chair_id).to_list().map(((number, bundle)) => {
    Claimed {
      number,
      part: bundle.details.part,
      pieces: bundle.details.pieces,
      weighings: bundle.weighings,
    }
  })

  prove every part: Part {
    claimed.sum(it => if it.part == part { it.pieces } else { 0 })
      == @pieces_for_chair(chair_id, part)
  } by {
    claimed_pieces_add_up(self, chair_id, part, claimed)
  }

  claimed
}

pub fn State.is_ready(self, chair_id: Str, list: CuttingList) -> Bool {
  claim result
    == (every part: Part { not @is_short_of(chair_id, list, part) }
      and @is_dry_enough(chair_id, list, @settings.tolerance))

  readiness.is_ready(list, @claimed_for(chair_id), @settings.tolerance)
}

// For claims. These three look at every saved bundle, and use neither the index nor `claimed_for`.
pub spec fn State.pieces_for_chair(self, chair_id: Str, part: Part) -> Int {
  @bundles.entries().sum(((_, bundle)) => bundle.pieces_for_chair(chair_id, part))
}

pub spec fn State.is_short_of(self, chair_id: Str, list: CuttingList, part: Part) -> Bool {
  list.line(part) is some(line) and @pieces_for_chair(chair_id, part) < (line.count else 1)
}

pub spec fn State.is_dry_enough(
  self,
  chair_id: Str,
  list: CuttingList,
  tolerance: Tolerance,
) -> Bool {
  every number: Int {
    if @bundles.row(number) is some(bundle) and bundle.chair_id == chair_id {
      list.is_green(bundle.details.part) or drying.is_dry(bundle.weighings, tolerance)
    }
  }
}

pub spec fn Bundle.pieces_for_chair(self, chair_id: Str, part: Part) -> Int {
  if @chair_id == chair_id and @details.part == part { @details.pieces } else { 0 }
}

// Any list of what each bundle gives a chair, in the order of the tags, adds up to its pieces.
pub proof fn pieces_add_up(db: State, chair_id: Str, part: Part, amounts: [(Int, Int)]) {
  require totals.is_by_tag(amounts)
  require every it in amounts {
    it.1 == 0
      or (db.bundles.row(it.0) is some(bundle) and bundle.pieces_for_chair(chair_id, part) == it.1)
  }

  require every number: Int {
    if db.bundles.row(number) is some(bundle) and bundle.pieces_for_chair(chair_id, part) != 0 {
      amounts.has((number, bundle.pieces_for_chair(chair_id, part)))
    }
  }

  claim db.pieces_for_chair(chair_id, part) == amounts.sum(it => it.1)

  totals.agree(
    db.bundles.entries()
      .map(((number, bundle)) => (number, bundle.pieces_for_chair(chair_id, part))),
    amounts,
  )
}

proof fn claimed_pieces_add_up(db: State, chair_id: Str, part: Part, claimed: [Claimed]) {
  require every j in 0..claimed.size {
    every i in 0..j { claimed[i].number < claimed[j].number }
  }

  require every number: Int {
    if db.bundles.row(number)?.chair_id == chair_id {
      any it in claimed { it.number == number }
    }
  }

  require every it in claimed {
    db.bundles.row(it.number) is some(saved)
      and saved.chair_id == chair_id
      and saved.details.part == it.part
      and saved.details.pieces == it.pieces
  }

  claim db.pieces_for_chair(chair_id, part)
    == claimed.sum(it => if it.part == part { it.pieces } else { 0 })

  pieces_add_up(
    db,
    chair_id,
    part,
    claimed.map(it => (it.number, if it.part == part { it.pieces } else { 0 })),
  )
}

// For claims: whether the workshop has as many pieces of this part as it had.
pub spec fn State.has_as_many(self, before: State, part: Part) -> Bool {
  @bundles.sum_change(before.bundles, it => it.pieces_of_part(part)) == 0
}

// For claims: whether this is `before` with one bundle replaced, or removed if `bundle` is none.
pub spec fn State.differs_by_bundle(self, before: State, number: Int, bundle: Bundle?) -> Bool {
  identical(self, State { ..before, bundles: @bundles })
    and @bundles.differs_only_at(before.bundles, number)
    and @bundles.row(number) == bundle
}

pub spec fn State.differs_by_chair(self, before: State, id: Str, chair: Chair) -> Bool {
  identical(self, State { ..before, chairs: @chairs })
    and @chairs.differs_only_at(before.chairs, id)
    and @chairs.row(id) == chair
}

// What's true of a new workshop, and stays true through every change.
pub spec fn State.is_valid(self) -> Bool {
  @has_no_stray_claims() and @has_no_wet_joints() and @has_no_uncounted_tags()
}

spec fn State.has_no_uncounted_tags(self) -> Bool {
  every number: Int { @bundles.row(number) is none or number <= @last_number }
}

spec fn State.has_no_stray_claims(self) -> Bool {
  every number: Int {
    if @bundles.row(number)?.chair_id is some(id) { @chairs.row(id) is not none }
  }
}

spec fn State.has_no_wet_joints(self) -> Bool {
  every id: Text {
    if @chairs.row(id) is some(chair) and chair.joined is some(joining) {
      @is_dry_enough(id, chair.details.list, joining.tolerance)
    }
  }
}

pub proof fn new_state_is_valid() { claim State {}.is_valid() }

pub const database = saved_state.Database<State>.new()

// Users sign in with an email address that they've shown is theirs. Their session is in a cookie.
pub const store_options: saved_state.Options = saved_state.Options {
  members: members.Options {
    token_transport: :cookie,
    names: :confirmed_emails,
    top_role: Role.chairmaker.rank(),  // so that one who leaves can be removed by another
  },
}

pub State is saved_state.Stored {
  keeps_members = true
  keeps_jobs = true
  staff_role = Role.chairmaker.rank()  // The lowest rank for an export that takes `Staff`.

  // This runs after every change, whichever mutation, job or sign-up made it. If a rule is broken,
  // nothing is saved. state.tests breaks each on purpose.
  fn rules(before: State, after: State, edit tx: saved_state.Tx) {
    // A new table won't compile until it's listed here. rules.stet reads the others.
    State { names, bundles: _, chairs: _, last_number: _, settings, senders: _, notices } = after
    is_chairmaker = tx.role >= Role.chairmaker.rank()

    only_own_name = names.all_changes(before.names, (member_id, _, _) => member_id == tx.user_id)
    kept_names = tx.keeps_rule(
      "only the chairmaker can set someone else's name",
      only_own_name or is_chairmaker,
    )
    proved require kept_names

    kept_names_apart = tx.keeps_rule(
      "nobody is given a name that another account has",
      rules.new_names_are_free(before, after, tx.user_id),
    )
    proved require kept_names_apart

    // The proofs don't follow what the library does to accounts, so these three are only guarded.
    tx.guard_rule(
      "no student is given the name Chairmaker",
      rules.title_is_for_chairmakers(before, after, tx.members),
    )
    tx.guard_rule(
      "an invitation's sender is never forged, or forgotten while it's pending",
      rules.senders_are_true(before, after, tx.members, tx.user_id),
    )
    tx.guard_rule(
      "a pending invitation's sender is a chairmaker who isn't disabled",
      rules.senders_are_serving(after, tx.members),
    )

    kept_settings = tx.keeps_rule(
      "only the chairmaker changes the settings",
      is_chairmaker or settings == before.settings,
    )
    proved require kept_settings

    kept_owners = tx.keeps_rule(
      "a bundle or a chair belongs for good to whoever added it, and spares to their bundle's owner",
      rules.bundles_keep_owners(before, after, tx.user_id)
        and rules.chairs_keep_owners(before, after, tx.user_id),
    )
    proved require kept_owners

    kept_own_work = tx.keeps_rule(
      "a student changes only their own bundles and chairs",
      is_chairmaker or rules.changes_only_own(before, after, tx.user_id),
    )
    proved require kept_own_work

    kept_own_chairs = tx.keeps_rule(
      "a student claims bundles only for their own chairs",
      is_chairmaker or rules.claims_only_for_own(before, after, tx.user_id),
    )
    proved require kept_own_chairs

    kept_counts_honest = tx.keeps_rule(
      "no student raises the pieces of a bundle that has had a weighing",
      is_chairmaker or rules.no_weighed_bundle_grows(before, after),
    )
    proved require kept_counts_honest

    kept_kinds_honest = tx.keeps_rule(
      "no student changes the part or the wood of a bundle that has had a weighing",
      is_chairmaker or rules.weighed_bundles_keep_kind(before, after),
    )
    proved require kept_kinds_honest

    kept_within_share = tx.keeps_rule(
      "a student adds a bundle or a chair only while they're under the limit",
      is_chairmaker or rules.owners_stay_within(before, after, max_per_student),
    )
    proved require kept_within_share

    kept_released_first = tx.keeps_rule(
      "a claimed bundle is released before it's moved or removed",
      rules.releases_come_first(before, after),
    )
    proved require kept_released_first

    kept_fresh_numbers = tx.keeps_rule(
      "a tag's number is never used again",
      rules.new_numbers_are_fresh(before, after),
    )
    proved require kept_fresh_numbers

    today = settings.day_at(tx.now)
    kept_none_ahead = tx.keeps_rule(
      "no weighing is entered for a day that hasn't come",
      rules.no_weighing_is_ahead(before, after, today),
    )
    proved require kept_none_ahead

    kept_first_entries = tx.keeps_rule(
      "what was first entered for a day never changes while its bundle exists",
      rules.first_entries_stay(before, after),
    )
    proved require kept_first_entries

    kept_entries_true = tx.keeps_rule(
      "a first entry records today, and the weight that's entered with it",
      rules.first_entries_record(before, after, today),
    )
    proved require kept_entries_true

    kept_gains_dated = tx.keeps_rule(
      "a bundle that has had a weighing keeps the day when it last gained pieces",
      rules.gains_are_dated(before, after, today),
    )
    proved require kept_gains_dated

    kept_only_ready =
      tx.keeps_rule("a chair is joined only when it's ready", rules.joins_only_ready(before, after))
    proved require kept_only_ready

    kept_counts_met = tx.keeps_rule(
      "a line with a count gets exactly that many pieces",
      rules.joinings_meet_counts(before, after),
    )
    proved require kept_counts_met

    kept_pieces = tx.keeps_rule(
      "a joining neither makes nor loses a piece",
      rules.joinings_keep_pieces(before, after),
    )
    proved require kept_pieces

    kept_spares_true = tx.keeps_rule(
      "spares are the rest of a bundle that's being built in, and each names the other for good",
      rules.spares_are_true(before, after),
    )
    proved require kept_spares_true

    kept_own_notices = tx.keeps_rule(
      "nobody adds, changes or dismisses someone else's notice",
      notices.all_changes(before.notices, (key, _, _) => key.0 == tx.user_id),
    )
    proved require kept_own_notices

    kept_joining_true = tx.keeps_rule(
      "a joining records the day and the tolerance that are in force",
      rules.joinings_record(before, after, Joining { day: today, tolerance: settings.tolerance }),
    )
    proved require kept_joining_true

    kept_built = tx.keeps_rule(
      "a joined chair and its bundles never change",
      rules.joined_chairs_stay(before, after) and rules.built_bundles_stay(before, after),
    )
    proved require kept_built

    // The rules look only at the rows that changed. This is about all of them, so it would notice a
    // hole in rules.stet. The `if` leaves out the tests that break a rule on purpose.
    if not tx.skips_proof {
      proved require if before.is_valid() { after.is_valid() }
    }
  }

  // This holds of all the rows, and a new release tests it before it starts.
  fn invariants(before: State, after: State, edit checks: saved_state.Checks) {
    kept_claims = checks.keeps_rule(
      "a claimed bundle's chair exists",
      rules.claimed_chairs_exist(before, after),
    )
    proved require kept_claims

    kept_built_dry = checks.keeps_rule(
      "a built bundle is dry under the tolerance that its chair keeps, unless its part is green",
      rules.built_bundles_are_dry(before, after),
    )
    proved require kept_built_dry

    kept_numbers_counted = checks.keeps_rule(
      "no tag's number is past the last that was given out",
      rules.numbers_are_counted(before, after),
    )
    proved require kept_numbers_counted
  }
}
