// What the server saves. Rows are held in memory, and each change is synced to a log on disk before
// the reply is sent.
import time { Date }
import tzdata
import unicode
import server/members
import server/saved_state
import server/store
import ../share/cutting { CuttingList }
import ../share/drying { Tolerance, Weighings }
import ../share/parts { Part }
import ./dividing { NewTag }
import ./logbook { FirstEntries, FirstEntry }
import ./readiness { Claimed }
import ./roles { Role }
import ./rules
import ./spelling
import ./totals

part state/lookups, state/old_versions, state/specs

// Nothing here is secret from anyone in the workshop. Email addresses are kept with the accounts.
pub type State {
  pub names: store.Table<Text, UserName> = store.Table(),  // by user id
  pub bundles: store.Table<Int, Bundle, store.InMemory, BundleIndexes> = store.Table(),
  pub chairs: store.Table<Text, Chair, store.InMemory, ChairIndexes> = store.Table(),
  pub last_number: Int = 0,  // A bundle's key is the number on its tag.
  pub settings: Settings = Settings {},

  // Who last sent each pending invitation, by the invitee's id. Old invitations have no row.
  pub senders: store.Table<Text, Text> = store.Table(),

  // By the id of whoever did the joining, and the first tag's number. Dismissing one removes it.
  pub notices: store.Table<(Text, Int), Notice> = store.Table(),
}

pub State is store.Tables

// ## People

// A form shows the message that follows each `where`.
pub type UserName = Text
  where not it.is_blank() and it.char_count() <= 100, "Enter a name of up to 100 characters."

// A chairmaker who's added from the server's settings starts with this, and no student may take it.
pub const chairmaker_name = "Chairmaker"

// A student may have this many bundles, and as many chairs, since everyone's screens are sent them
// all. Finished ones count too, or joining would be a way round it.
pub const max_per_student = 1000

// ## Bundles

pub type Label = Text
  where not it.is_blank() and it.char_count() <= 60, "Enter up to 60 characters."

pub type Note = Text where it.char_count() <= 500, "Keep the note to 500 characters."
pub type Pieces = Int where 1 <= it <= 999, "Enter from 1 to 999 pieces."

// What a student writes on a bundle's tag.
pub data BundleDetails {
  label: Label,
  part: Part = :rungs,
  wood: Label,
  pieces: Pieces,
  note: Note,
}

// The pieces that a joining left over from a bundle, and the number of the bundle that they became.
pub data Spares { number: Int, pieces: Pieces }

// The claim is kept on the bundle, so there's no way to write down two. Its version, and a Chair's,
// is in state/old_versions.stet.
pub data Bundle {
  owner_id: Text,
  details: BundleDetails,
  weighings: Weighings = [],
  chair_id: Text? = none,
  first_entries: FirstEntries = Map(),  // A day stays here when its weighing is erased.
  // If it was divided, `details` counts only the pieces that were built in.
  spares: Spares? = none,
  spare_of: Int? = none,          // The number of the bundle that it was left over from.
  pieces_added_on: Date? = none,  // When it last gained pieces after it had had a weighing.
} where weighings.all(it => first_entries.has(it.day))

pub data BundleIndexes { chair: store.Index<Text>, owner: store.Index<Text> }

pub BundleIndexes is store.Indexes<Int, Bundle> {
  fn add_keys(edit self, _number: Int, bundle: Bundle) {
    if bundle.chair_id is some(id) { @chair.add(id) }
    @owner.add(bundle.owner_id)
  }
}

// Its log doesn't speak for any pieces that it gains, so the day of that is kept.
pub fn Bundle.set_details(edit self, take details: BundleDetails, today: Date) {
  if details.pieces > @details.pieces and @was_ever_weighed() { @pieces_added_on = today }
  @details = details
}

// ## Chairs

pub data ChairDetails { name: Label, list: CuttingList }

// The tolerance is kept so that a built bundle's verdict doesn't change with the settings.
pub data Joining { day: Date, tolerance: Tolerance }

pub data Chair { owner_id: Text, details: ChairDetails, joined: Joining? = none }

pub data ChairIndexes { owner: store.Index<Text> }

pub ChairIndexes is store.Indexes<Text, Chair> {
  fn add_keys(edit self, _id: Text, chair: Chair) { @owner.add(chair.owner_id) }
}

// The tags that someone has been told to write, for the spares from one joining.
pub data Notice { tags: List<NewTag> }

// ## Settings

pub type DaysBetween = Int where 1 <= it <= 30, "Enter from 1 to 30 days."

pub data Settings { tolerance: Tolerance = 2.0, days_between: DaysBetween = 3, zone: Text = "UTC" }

// The date on the workshop's calendar.
pub fn Settings.day_at(self, now: Moment) -> Date {
  zone = tzdata.load(@zone) else panic("a zone is looked up before it's saved")
  zone.to_local(now).date
}

// ## The store

pub const database = saved_state.Database<State>.new()

// Users sign in with an email address that they've shown is theirs. Their session is in a cookie.
pub const store_options: saved_state.Options = saved_state.Options {
  members: members.Options {
    token_transport: :cookie,
    names: :confirmed_emails,
    top_role: Role.chairmaker.rank(),  // so that one who leaves can be removed by another
  },
}

pub State is saved_state.Stored {
  keeps_members = true
  keeps_jobs = true
  staff_role = Role.chairmaker.rank()  // The lowest rank for an export that takes `Staff`.

  // This runs after every change, whichever mutation, job or sign-up made it. If a rule is broken,
  // nothing is saved. state.tests breaks each on purpose.
  fn rules(before: State, after: State, edit tx: saved_state.Tx) {
    // A new table won't compile until it's listed here. rules.stet reads the others.
    State { names, bundles: _, chairs: _, last_number: _, settings, senders: _, notices } = after
    is_chairmaker = tx.role >= Role.chairmaker.rank()

    only_own_name = names.all_changes(before.names, (member_id, _, _) => member_id == tx.user_id)
    kept_names = tx.keeps_rule(
      "only the chairmaker can set someone else's name",
      only_own_name or is_chairmaker,
    )
    proved require kept_names

    kept_names_apart = tx.keeps_rule(
      "nobody is given a name that another account has",
      rules.new_names_are_free(before, after, tx.user_id),
    )
    proved require kept_names_apart

    // The proofs don't follow what the library does to accounts, so these three are only guarded.
    tx.guard_rule(
      "no student is given the name Chairmaker",
      rules.title_is_for_chairmakers(before, after, tx.members),
    )
    tx.guard_rule(
      "an invitation's sender is never forged, or forgotten while it's pending",
      rules.senders_are_true(before, after, tx.members, tx.user_id),
    )
    tx.guard_rule(
      "a pending invitation's sender is a chairmaker who isn't disabled",
      rules.senders_are_serving(after, tx.members),
    )

    kept_settings = tx.keeps_rule(
      "only the chairmaker changes the settings",
      is_chairmaker or settings == before.settings,
    )
    proved require kept_settings

    kept_owners = tx.keeps_rule(
      "a bundle or a chair belongs for good to whoever added it, and spares to their bundle's owner",
      rules.bundles_keep_owners(before, after, tx.user_id)
        and rules.chairs_keep_owners(before, after, tx.user_id),
    )
    proved require kept_owners

    kept_own_work = tx.keeps_rule(
      "a student changes only their own bundles and chairs",
      is_chairmaker or rules.changes_only_own(before, after, tx.user_id),
    )
    proved require kept_own_work

    kept_own_chairs = tx.keeps_rule(
      "a student claims bundles only for their own chairs",
      is_chairmaker or rules.claims_only_for_own(before, after, tx.user_id),
    )
    proved require kept_own_chairs

    kept_counts_honest = tx.keeps_rule(
      "no student raises the pieces of a bundle that has had a weighing",
      is_chairmaker or rules.no_weighed_bundle_grows(before, after),
    )
    proved require kept_counts_honest

    kept_kinds_honest = tx.keeps_rule(
      "no student changes the part or the wood of a bundle that has had a weighing",
      is_chairmaker or rules.weighed_bundles_keep_kind(before, after),
    )
    proved require kept_kinds_honest

    kept_within_share = tx.keeps_rule(
      "a student adds a bundle or a chair only while they're under the limit",
      is_chairmaker or rules.owners_stay_within(before, after, max_per_student),
    )
    proved require kept_within_share

    kept_released_first = tx.keeps_rule(
      "a claimed bundle is released before it's moved or removed",
      rules.releases_come_first(before, after),
    )
    proved require kept_released_first

    kept_fresh_numbers = tx.keeps_rule(
      "a tag's number is never used again",
      rules.new_numbers_are_fresh(before, after),
    )
    proved require kept_fresh_numbers

    today = settings.day_at(tx.now)
    kept_none_ahead = tx.keeps_rule(
      "no weighing is entered for a day that hasn't come",
      rules.no_weighing_is_ahead(before, after, today),
    )
    proved require kept_none_ahead

    kept_first_entries = tx.keeps_rule(
      "what was first entered for a day never changes while its bundle exists",
      rules.first_entries_stay(before, after),
    )
    proved require kept_first_entries

    kept_entries_true = tx.keeps_rule(
      "a first entry records today, and the weight that's entered with it",
      rules.first_entries_record(before, after, today),
    )
    proved require kept_entries_true

    kept_gains_dated = tx.keeps_rule(
      "a bundle that has had a weighing keeps the day when it last gained pieces",
      rules.gains_are_dated(before, after, today),
    )
    proved require kept_gains_dated

    kept_only_ready =
      tx.keeps_rule("a chair is joined only when it's ready", rules.joins_only_ready(before, after))
    proved require kept_only_ready

    kept_counts_met = tx.keeps_rule(
      "a line with a count gets exactly that many pieces",
      rules.joinings_meet_counts(before, after),
    )
    proved require kept_counts_met

    kept_pieces = tx.keeps_rule(
      "a joining neither makes nor loses a piece",
      rules.joinings_keep_pieces(before, after),
    )
    proved require kept_pieces

    kept_spares_true = tx.keeps_rule(
      "spares are the rest of a bundle that's being built in, and each names the other for good",
      rules.spares_are_true(before, after),
    )
    proved require kept_spares_true

    kept_own_notices = tx.keeps_rule(
      "nobody adds, changes or dismisses someone else's notice",
      notices.all_changes(before.notices, (key, _, _) => key.0 == tx.user_id),
    )
    proved require kept_own_notices

    kept_joining_true = tx.keeps_rule(
      "a joining records the day and the tolerance that are in force",
      rules.joinings_record(before, after, Joining { day: today, tolerance: settings.tolerance }),
    )
    proved require kept_joining_true

    kept_built = tx.keeps_rule(
      "a joined chair and its bundles never change",
      rules.joined_chairs_stay(before, after) and rules.built_bundles_stay(before, after),
    )
    proved require kept_built

    // The rules look only at the rows that changed. This is about all of them, so it would notice a
    // hole in rules.stet. The `if` leaves out the tests that break a rule on purpose.
    if not tx.skips_proof {
      proved require if before.is_valid() { after.is_valid() }
    }
  }

  // This holds of all the rows, and a new release tests it before it starts.
  fn invariants(before: State, after: State, edit checks: saved_state.Checks) {
    kept_claims = checks.keeps_rule(
      "a claimed bundle's chair exists",
      rules.claimed_chairs_exist(before, after),
    )
    proved require kept_claims

    kept_built_dry = checks.keeps_rule(
      "a built bundle is dry under the tolerance that its chair keeps, unless its part is green",
      rules.built_bundles_are_dry(before, after),
    )
    proved require kept_built_dry

    kept_numbers_counted = checks.keeps_rule(
      "no tag's number is past the last that was given out",
      rules.numbers_are_counted(before, after),
    )
    proved require kept_numbers_counted
  }
}
