// What the server saves. Rows are held in memory, and each change is synced to a log on disk before
// the reply is sent.
import time { Date }
import tzdata
import unicode
import server/members
import server/saved_state
import server/store
import ../share/cutting { CuttingList }
import ../share/drying { Tolerance, Weighings }
import ../share/parts { Part }
import ./dividing { NewTag }
import ./logbook { FirstEntries, FirstEntry }
import ./readiness { Claimed }
import ./roles { Role }
import ./rules
import ./spelling
import ./totals

part state/lookups, state/old_versions, state/specs

// Nothing here is secret from anyone in the workshop. Email addresses are kept with the accounts.
pub type State {
  pub names: store.Table<Text, UserName> = store.Table(),  // by user id
  pub bundles: store.Table<Int, Bundle, store.InMemory, BundleIndexes> = store.Table(),
  pub chairs: store.Table<Text, Chair, store.InMemory, ChairIndexes> = store.Table(),
  pub last_number: Int = 0,  // A bundle's key is the number on its tag.
  pub settings: Settings = Settings {},

  // Who last sent each pending invitation, by the invitee's id. Old invitations have no row.
  pub senders: store.Table<Text, Text> = store.Table(),

  // By the id of whoever did the joining, and the first tag's number. Dismissing one removes it.
  pub notices: store.Table<(Text, Int), Notice> = store.Table(),
}

pub State is store.Tables

// ## People

// A form shows the message that follows each `where`.
pub type UserName = Text
  where not it.is_blank() and it.char_count() <= 100, "Enter a name of up to 100 characters."

// A chairmaker who's added from the server's settings starts with this, and no student may take it.
pub const chairmaker_name = "Chairmaker"

// A student may have this many bundles, and as many chairs, since everyone's screens are sent them
// all. Finished ones count too, or joining would be a way round it.
pub const max_per_student = 1000

// ## Bundles

pub type Label = Text
  where not it.is_blank() and it.char_count() <= 60, "Enter up to 60 characters."

pub type Note = Text where it.char_count() <= 500, "Keep the note to 500 characters."
pub type Pieces = Int where 1 <= it <= 999, "Enter from 1 to 999 pieces."

// What a student writes on a bundle's tag.
pub data BundleDetails {
  label: Label,
  part: Part = :rungs,
  wood: Label,
  pieces: Pieces,
  note: Note,
}

// The pieces that a joining left over from a bundle, and the number of the bundle that they became.
pub data Spares { number: Int, pieces: Pieces }

// The claim is kept on the bundle, so there's no way to write down two. Its version, and a Chair's,
// is in state/old_versions.stet.
pub data Bundle {
  owner_id: Text,
  details: BundleDetails,
  weighings: Weighings = [],
  chair_id: Text? = none,
  first_entries: FirstEntries = Map(),  // A day stays here when its weighing is erased.
  // If it was divided, `details` counts only the pieces that were built in.
  spares: Spares? = none,
  spare_of: Int? = none,          // The number of the bundle that it was left over from.
  pieces_added_on: Date? = none,  // When it last gained pieces after it had had a weighing.
} where weighings.all(it => first_entries.has(it.day))

pub data BundleIndexes { chair: store.Index<Text>, owner: store.Index<Text> }

pub BundleIndexes is store.Indexes<Int, Bundle> {
  fn add_keys(edit self, _number: Int, bundle: Bundle) {
    if bundle.chair_id is some(id) { @chair.add(id) }
    @owner.add(bundle.owner_id)
  }
}

// Its log doesn't speak for any pieces that it gains, so the day of that is kept.
pub fn Bundle.set_details(edit self, take details: BundleDetails, today: Date) {
  if details.pieces > @details.pieces and @was_ever_weighed() { @pieces_added_on = today }
  @details = details
}

// ## Chairs

pub data ChairDetails { name: Label, list: CuttingList }

// The tolerance is kept so that a built bundle's verdict doesn't change with the settings.
pub data Joining { day: Date, tolerance: Tolerance }

pub data Chair { owner_id: Text, details: ChairDetails, joined: Joining? = none }

pub data ChairIndexes { owner: store.Index<Text> }

pub ChairIndexes is store.Indexes<Text, Chair> {
  fn add_keys(edit self, _id: Text, chair: Chair) { @owner.add(chair.owner_id) }
}

// The tags that someone has been told to write, for the spares from one joining.
pub data Notice { tags: List<NewTag> }

// ## Settings

pub type DaysBetween = Int where 1 <= it <= 30, "Enter from 1 to 30 days."

pub data Settings { tolerance: Tolerance = 2.0, days_between: DaysBetween = 3, zone: Text = "UTC" }

// The date on the workshop's calendar.
pub fn Settings.day_at(self, now: Moment) -> Date {
  zone = tzdata.load(@zone) else panic("a zone is looked up before it's saved")
  zone.to_local(now).date
}

// ## The store

pub const database = saved_state.Database<State>.new()

// Users sign in with an email address that they've shown is theirs. Their session is in a cookie.
pub const store_options: saved_state.Options = saved_state.Options {
  members: members.Options {
    token_transport: :cookie,
    names: :confirmed_emails,
    top_role: Role.chairmaker.rank(),  // so that one who leaves can be removed by another
  },
}

pub State is saved_state.Stored {
  keeps_members = true
  keeps_jobs = true
  staff_role = Role.chairmaker.rank()  // The lowest rank for an export that takes `Staff`.

  // This runs after every change, whichever mutation, job or sign-up made it.
  fn rules(before: State, after: State, edit tx: saved_state.Tx) {
    // A new table won't compile until it's listed here, so that it isn't left without rules.
    State { names: _, bundles: _, chairs: _, last_number: _, settings, senders: _, notices: _ } =
      after

    today = settings.day_at(tx.now)
    rules.about_people(before, after, edit tx)
    rules.about_owners(before, after, edit tx)
    rules.about_bundles(before, after, edit tx, today)
    rules.about_chairs(before, after, edit tx, today)

    // The rules look only at the rows that changed. This is about all of them, so it would notice a
    // hole in the rules. The `if` leaves out the tests that break a rule on purpose.
    if not tx.skips_proof {
      proved require if before.is_valid() { after.is_valid() }
    }
  }

  // These hold of all the rows, and a new release tests them before it starts. They're named here,
  // since their proofs don't go through from a helper.
  fn invariants(before: State, after: State, edit checks: saved_state.Checks) {
    kept_claims = checks.keeps_rule(
      "a claimed bundle's chair exists",
      rules.claimed_chairs_exist(before, after),
    )
    proved require kept_claims

    kept_built_dry = checks.keeps_rule(
      "a built bundle is dry under the tolerance that its chair keeps, unless its part is green",
      rules.built_bundles_are_dry(before, after),
    )
    proved require kept_built_dry

    kept_numbers_counted = checks.keeps_rule(
      "no tag's number is past the last that was given out",
      rules.numbers_are_counted(before, after),
    )
    proved require kept_numbers_counted
  }
}
