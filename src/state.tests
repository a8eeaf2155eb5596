// These tests break each rule in src/rules/ on purpose. The mutations never do, so nothing else
// would notice if a rule were weakened or removed.
import ../share/allotting { Lot, Share }
import ../share/cutting { green, rungs_only }
import ../share/drying { daily, february, Weight }

fn rungs_of(owner_id: Str) -> Bundle {
  Bundle { owner_id, details: BundleDetails { label: "Rungs", wood: "Ash", pieces: 8, note: "" } }
}

// Ann's rungs, weighed on February 1, 2 and so on. Each weight was entered on the 3rd.
fn weighed_rungs(weights: [Weight]) -> Bundle {
  weighings = daily(weights)
  first_entries =
    Map.of(weighings, it => (it.day, FirstEntry { grams: it.grams, entered_on: february(3) }))
  Bundle { ..rungs_of("ann"), weighings, first_entries }
}

fn stool_of(owner_id: Str) -> Chair {
  Chair { owner_id, details: ChairDetails { name: "Stool", list: CuttingList {} } }
}

// Ann has bundle 1, which is free, and a stool whose rungs, bundle 2, are dry. Her bundle 3 is
// built into a chair that's "done", and bundle 4 has been removed, though she still has a notice
// about it. Bo has a bench, and two others share a name.
fn sample_state() -> State {
  var sample = State { last_number: 4 }
  for id in ["sam", "samuel"] { sample.names.insert(id, "Sam") }
  sample.bundles.insert(1, rungs_of("ann"))
  sample.chairs.insert("stool", stool_of("ann"))
  sample.bundles.insert(2, Bundle { ..weighed_rungs([702.0, 701.0, 700.0]), chair_id: "stool" })
  sample.chairs.insert("bench", stool_of("bo"))
  sample.chairs.insert("done", joined_stool())
  sample.bundles.insert(3, built_rungs([702.0, 701.0, 700.0]))
  share = Share { lot: Lot { number: 3, part: :rungs, pieces: 9 }, used: 8 }
  sample.notices.insert(("ann", 4), Notice { tags: [NewTag { number: 4, share }] })
  sample
}

fn built_rungs(weights: [Weight]) -> Bundle {
  Bundle { ..weighed_rungs(weights), chair_id: "done" }
}

fn joined_stool(day: Int = 3, tolerance: Tolerance = 2.0) -> Chair {
  Chair { ..stool_of("ann"), joined: Joining { day: february(day), tolerance } }
}

fn joined_with(list: CuttingList) -> Chair {
  Chair { ..joined_stool(), details: ChairDetails { name: "Stool", list } }
}

fn add_next(edit db: State, bundle: Bundle) {
  db.last_number += 1
  db.bundles.put(db.last_number, bundle)
}

fn set_chair(edit db: State, number: Int, chair_id: Text?) {
  _ = db.bundles.update(number, bundle => { bundle.chair_id = chair_id })
}

// Returns whether the rules let `user_id` make this edit to the sample, on February 3. "maker" is
// the chairmaker.
fn is_allowed(user_id: Str, make_edit: fn(edit State)) -> Bool {
  role = if user_id == "maker" { Role.chairmaker } else { Role.student }
  before = sample_state()
  var after = copy before
  var tx = saved_state.fake_tx(user_id, february(3).start_of_day(), role.rank())
  make_edit(edit after)
  saved_state.run_rules(before, after, edit tx)
  tx.broken_rule is none
}

test "only the chairmaker can set someone else's name" {
  expect is_allowed("ann", db => db.names.put("ann", "Ann"))
  expect not is_allowed("bo", db => db.names.put("ann", "Ann"))
  expect is_allowed("maker", db => db.names.put("ann", "Ann"))
}

test "nobody is given a name that another account has" {
  expect not is_allowed(each("ann", "maker"), db => db.names.put("ann", each("Sam", " sAM ")))
  expect not is_allowed("maker", db => db.names.put("maker", "Sam"))
  expect not is_allowed("sam", db => db.names.put("sam", "SAM"))
  expect is_allowed("sam", db => db.names.put("sam", each("Sam", "Sam B")))
  expect not is_allowed("maker", db => {
    for id in ["ann", "bo"] { db.names.put(id, "Jo") }
  })
}

// Returns whether the rules let the first chairmaker make this edit. It's given the ids of a second
// chairmaker and of a student, whose invitation from her is pending.
fn is_allowed_on_accounts(make_edit: fn(edit State, edit saved_state.Tx, Str, Str)) -> Bool {
  var tx = saved_state.fake_tx("maker", february(3).start_of_day(), Role.chairmaker.rank())
  (second, invitee) =
    (add_account(edit tx, "ann", :chairmaker), add_account(edit tx, "bo", :student))
  var before = State {}
  before.senders.insert(invitee, second)
  var after = copy before
  make_edit(edit after, edit tx, second, invitee)
  saved_state.run_rules(before, after, edit tx)
  tx.broken_rule is none
}

fn add_account(edit tx: saved_state.Tx, login: Str, role: Role) -> Text {
  id = members.add_account(edit tx, login, members.no_password(), database).to_member().id
  members.set_role(edit tx, id, role.rank(), members.allowed_by_app(), database)
  id
}

test "no student is given the name Chairmaker" {
  expect is_allowed_on_accounts((db, _, second, _) => db.names.put(second, "Chairmaker"))
  expect not is_allowed_on_accounts((db, _, _, invitee) => db.names.put(invitee, " chairmaker"))
}

test "an invitation's sender is never forged, or forgotten while it's pending" {
  expect not is_allowed_on_accounts((db, _, second, _) => db.senders.put("cy", second))
  expect not is_allowed_on_accounts((db, _, _, invitee) => db.senders.remove(invitee))
  expect is_allowed_on_accounts((db, tx, _, invitee) => {
    members.withdraw_invitation(edit tx, invitee, members.allowed_by_app(), database)
    db.senders.remove(invitee)
  })
}

test "a pending invitation's sender is a chairmaker who isn't disabled" {
  by_app = members.allowed_by_app()
  expect is_allowed_on_accounts(
    (_, tx, _, invitee) => members.disable(edit tx, invitee, by_app, database)
  )
  expect not is_allowed_on_accounts(
    (_, tx, second, _) => members.disable(edit tx, second, by_app, database)
  )
  expect not is_allowed_on_accounts((_, tx, second, _) => {
    members.set_role(edit tx, second, Role.student.rank(), by_app, database)
  })
}

test "a bundle belongs for good to whoever added it" {
  expect is_allowed("ann", db => add_next(edit db, rungs_of("ann")))
  expect not is_allowed("bo", db => add_next(edit db, rungs_of("ann")))
  expect not is_allowed(each("ann", "bo", "maker"), db => db.bundles.put(1, rungs_of("bo")))
}

test "only the chairmaker changes the settings" {
  expect is_allowed("maker", db => { db.settings.tolerance = 9.0 })
  expect not is_allowed("ann", db => { db.settings.tolerance = 9.0 })
  expect not is_allowed("ann", db => { db.settings.days_between = 9 })
  expect not is_allowed("ann", db => { db.settings.zone = "Asia/Tokyo" })
}

test "a student changes only their own bundles" {
  weighed = weighed_rungs([700.0])
  expect is_allowed(each("ann", "maker"), db => db.bundles.put(1, weighed))
  expect not is_allowed("bo", db => db.bundles.put(1, weighed))
  expect not is_allowed("bo", db => db.bundles.remove(1))
}

fn set_pieces(edit db: State, number: Int, pieces: Pieces, added_on: Int? = none) {
  _ = db.bundles.update(number, bundle => {
    bundle.details.pieces = pieces
    bundle.pieces_added_on = added_on.map(february)
  })
}

test "no student raises the pieces of a bundle that has had a weighing" {
  expect is_allowed("ann", db => set_pieces(edit db, 1, 9))
  expect is_allowed("ann", db => set_pieces(edit db, 2, 7))
  expect not is_allowed("ann", db => set_pieces(edit db, 2, 9, added_on: 3))
  expect is_allowed("maker", db => set_pieces(edit db, 2, 9, added_on: 3))
}

fn set_kind(edit db: State, number: Int, part: Part, wood: Label) {
  _ = db.bundles.update(number, bundle => {
    bundle.details = BundleDetails { ..bundle.details, part, wood }
  })
}

test "no student changes the part or the wood of a bundle that has had a weighing" {
  (part, wood) = each((Part.slats, "Ash"), (Part.rungs, "Oak"))
  expect is_allowed("ann", db => set_kind(edit db, 1, part, wood))
  expect is_allowed("ann", db => set_kind(edit db, 2, :rungs, " ASH "))
  expect not is_allowed("ann", db => set_kind(edit db, 2, part, wood))
  expect is_allowed("maker", db => set_kind(edit db, 2, part, wood))
}

test "a bundle that has had a weighing keeps the day when it last gained pieces" {
  expect not is_allowed("maker", db => set_pieces(edit db, 2, 9))
  expect not is_allowed("maker", db => set_pieces(edit db, 2, 9, added_on: each(2, 4)))
  expect not is_allowed("maker", db => set_pieces(edit db, 2, each(7, 8), added_on: 3))
  expect not is_allowed("maker", db => set_pieces(edit db, 1, 9, added_on: 3))
  expect not is_allowed("ann", db => add_next(edit db, Bundle {
    ..rungs_of("ann"),
    pieces_added_on: february(3),
  }))
}

test "no weighing is entered for a day that hasn't come" {
  to_today = weighed_rungs([702.0, 701.0, 700.0])
  to_tomorrow = weighed_rungs([702.0, 701.0, 700.0, 700.0])
  expect is_allowed("ann", db => db.bundles.put(1, to_today))
  expect not is_allowed(each("ann", "maker"), db => db.bundles.put(1, to_tomorrow))
  expect not is_allowed("ann", db => db.bundles.put(2, Bundle { ..to_tomorrow, chair_id: "stool" }))
}

// Sets the record for February 1.
fn set_first_entry(edit db: State, number: Int, grams: Weight, entered_on: Int = 3) {
  _ = db.bundles.update(number, bundle => {
    bundle.first_entries[february(1)] = FirstEntry { grams, entered_on: february(entered_on) }
  })
}

test "what was first entered for a day never changes while its bundle exists" {
  (who, stool_rungs) =
    (each("ann", "maker"), Bundle { ..weighed_rungs([702.0, 701.0, 700.0]), chair_id: "stool" })
  expect is_allowed(who, db => db.bundles.put(2, Bundle { ..stool_rungs, weighings: daily([9.0]) }))
  expect not is_allowed(who, db => set_first_entry(edit db, 2, 700.0, entered_on: 3))
  expect not is_allowed(who, db => set_first_entry(edit db, 2, 702.0, entered_on: 1))
  expect not is_allowed(who, db => db.bundles.put(2, Bundle {
    ..weighed_rungs([702.0, 701.0]),
    chair_id: "stool",
  }))
}

test "a first entry records today, and the weight that's entered with it" {
  expect is_allowed("ann", db => enter_first(edit db, 700.0, entered_on: 3))
  expect not is_allowed("maker", db => enter_first(edit db, 700.0, entered_on: each(1, 4)))
  expect not is_allowed("maker", db => enter_first(edit db, 700.1, entered_on: 3))
  expect not is_allowed("maker", db => set_first_entry(edit db, 1, 700.0, entered_on: 3))
}

// Enters 700 g for bundle 1, and records it as this.
fn enter_first(edit db: State, grams: Weight, entered_on: Int = 3) {
  db.bundles.put(1, weighed_rungs([700.0]))
  set_first_entry(edit db, 1, grams, entered_on: entered_on)
}

test "a chair keeps its owner, and no other student changes it" {
  renamed = Chair {
    ..stool_of("ann"),
    details: ChairDetails { name: "Bench", list: CuttingList {} },
  }

  expect is_allowed(each("ann", "maker"), db => db.chairs.put("stool", renamed))
  expect not is_allowed("bo", db => db.chairs.put(each("stool", "new"), renamed))
  expect not is_allowed("maker", db => db.chairs.put("stool", stool_of("maker")))
}

test "a claimed bundle's chair exists" {
  expect is_allowed("ann", db => set_chair(edit db, 1, "stool"))
  expect not is_allowed(each("ann", "maker"), db => set_chair(edit db, 1, "throne"))
  expect not is_allowed("ann", db => db.chairs.remove("stool"))
}

test "a student claims bundles only for their own chairs" {
  expect not is_allowed("ann", db => set_chair(edit db, 1, "bench"))
  expect not is_allowed("bo", db => add_next(edit db, Bundle {
    ..rungs_of("bo"),
    chair_id: "stool",
  }))

  expect is_allowed("maker", db => set_chair(edit db, 1, "bench"))
}

test "a student adds a bundle or a chair only while they're under the limit" {
  // Ann starts with three bundles and two chairs, and one of each is finished.
  expect is_allowed("ann", db => add_many(edit db, "ann", bundles: 997, chairs: 998))
  expect not is_allowed("ann", db => add_many(edit db, "ann", bundles: 998))
  expect not is_allowed("ann", db => add_many(edit db, "ann", chairs: 999))
  expect is_allowed("maker", db => add_many(edit db, "maker", bundles: 1001, chairs: 1001))
}

fn add_many(edit db: State, owner_id: Str, bundles: Int = 0, chairs: Int = 0) {
  for _ in 0..bundles { add_next(edit db, rungs_of(owner_id)) }
  for i in 0..chairs { db.chairs.insert("stool {i}", stool_of(owner_id)) }
}

test "a claimed bundle is released before it's moved or removed" {
  expect is_allowed("ann", db => set_chair(edit db, 2, none))
  expect is_allowed("ann", db => db.bundles.remove(1))
  expect not is_allowed("maker", db => set_chair(edit db, 2, "bench"))
  expect not is_allowed("maker", db => db.bundles.remove(2))
}

test "a tag's number is never used again" {
  expect not is_allowed("ann", db => db.bundles.put(4, rungs_of("ann")))

  // Either of these would let a later bundle take a number that has been used.
  expect not is_allowed("ann", db => db.bundles.put(5, rungs_of("ann")))
  expect not is_allowed("maker", db => { db.last_number = 3 })
}

test "a chair is joined only when it's ready" {
  expect is_allowed("ann", db => db.chairs.put("stool", joined_stool()))
  expect not is_allowed("ann", db => db.chairs.put("empty", joined_stool()))
  expect not is_allowed("ann", db => db.chairs.put("stool", joined_with(cutting.uncounted([
    :legs,
  ]))))
  expect is_allowed("ann", db => db.chairs.put("stool", joined_with(rungs_only(8))))
  expect not is_allowed("ann", db => db.chairs.put("stool", joined_with(rungs_only(9))))

  expect not is_allowed("ann", db => {
    set_chair(edit db, 1, "stool")
    db.chairs.put("stool", joined_stool())
  })
}

// Joins the stool with 5 of bundle 2's 8 rungs, and makes bundle 5 of the other 3.
fn join_with_spares(edit db: State, count: Int = 5) {
  set_pieces(edit db, 2, 5)
  _ = db.bundles.update(2, bundle => { bundle.spares = Spares { number: 5, pieces: 3 } })
  add_next(edit db, Bundle { ..rungs_of("ann"), spare_of: 2 })
  set_pieces(edit db, 5, 3)
  db.chairs.put("stool", joined_with(rungs_only(count)))
}

// Returns whether the chairmaker could make that joining, and then this edit, in one change.
fn is_allowed_in_joining(make_edit: fn(edit State)) -> Bool {
  is_allowed("maker", db => {
    join_with_spares(edit db)
    make_edit(edit db)
  })
}

test "a line with a count gets exactly that many pieces" {
  expect is_allowed(each("ann", "maker"), db => join_with_spares(edit db))
  expect not is_allowed("maker", db => join_with_spares(edit db, count: 4))
  expect not is_allowed("maker", db => db.chairs.put("stool", joined_with(rungs_only(7))))
}

test "a joining neither makes nor loses a piece" {
  expect not is_allowed("maker", db => {
    (count, added_on) = each((7, none), (9, some(3)))
    set_pieces(edit db, 2, count, added_on: added_on)
    db.chairs.put("stool", joined_with(rungs_only(count)))
  })

  expect not is_allowed_in_joining(db => db.bundles.remove(1))
  expect not is_allowed_in_joining(db => {
    _ = db.bundles.update(1, bundle => { bundle.details.part = :legs })
  })
}

test "spares are the rest of a bundle that's being built in, and each names the other for good" {
  expect is_allowed_in_joining(_ => {})
  expect not is_allowed_in_joining(db => {
    _ = db.bundles.update(2, bundle => {
      bundle.spares = each(none, some(Spares { number: 5, pieces: 4 }))
    })
  })

  expect not is_allowed_in_joining(db => {
    _ = db.bundles.update(5, bundle => match each(0..4) {
      0 => bundle.owner_id = "maker"
      1 => bundle.details.wood = "Oak"
      2 => bundle.chair_id = "bench"
      else => bundle = Bundle { ..weighed_rungs([700.0]), details: bundle.details, spare_of: 2 }
    })
  })

  // No chair is joined in these.
  expect not is_allowed_in_joining(db => db.chairs.put("stool", stool_of("ann")))
  expect not is_allowed("bo", db => add_next(edit db, Bundle { ..rungs_of("ann"), spare_of: 1 }))
  expect not is_allowed("ann", db => db.bundles.put(1, Bundle { ..rungs_of("ann"), spare_of: 3 }))
}

test "nobody adds, changes or dismisses someone else's notice" {
  expect is_allowed("ann", db => db.notices.remove(("ann", 4)))
  expect not is_allowed(each("bo", "maker"), db => db.notices.remove(("ann", 4)))
  expect not is_allowed(each("bo", "maker"), db => db.notices.put(("ann", each(4, 5)), Notice {
    tags: [],
  }))
}

test "a joined chair and its bundles never change" {
  expect not is_allowed("maker", db => set_chair(edit db, 3, "stool"))
  expect not is_allowed("maker", db => set_chair(edit db, 3, none))
  expect not is_allowed("maker", db => set_chair(edit db, 1, "done"))
  expect not is_allowed("maker", db => db.bundles.remove(3))
  expect not is_allowed("maker", db => db.chairs.put("done", stool_of("ann")))

  // These would leave the chair ready and its bundle dry, so no other rule objects.
  expect not is_allowed("maker", db => db.bundles.put(3, Bundle {
    ..built_rungs([702.0, 701.0, 700.0]),
    weighings: daily([700.0, 700.0, 700.0]),
  }))

  expect not is_allowed("maker", db => add_next(edit db, Bundle {
    ..built_rungs([700.0, 700.0, 700.0]),
    owner_id: "maker",
  }))

  expect not is_allowed("maker", db => db.chairs.put("done", Chair {
    ..joined_stool(),
    details: ChairDetails { name: "Bench", list: CuttingList {} },
  }))
}

test "a joining records the day and the tolerance that are in force" {
  expect not is_allowed("maker", db => db.chairs.put("stool", joined_stool(day: each(2, 4))))
  expect not is_allowed("maker", db => db.chairs.put("stool", joined_stool(tolerance: 2.1)))

  // At midnight UTC, it's still the day before in Hawaii.
  expect is_allowed("maker", db => {
    db.settings = Settings { tolerance: 2.1, zone: "Pacific/Honolulu" }
    db.chairs.put("stool", joined_stool(day: 2, tolerance: 2.1))
  })
}

// The other rules would refuse these edits first, so this asks the invariant itself.
test "a built bundle is dry under the tolerance that its chair keeps" {
  expect stays_dry(db => { db.settings.tolerance = 0.0 })
  expect stays_dry(db => db.bundles.put(3, built_rungs([700.0, 701.0, 702.0])))
  expect not stays_dry(db => db.bundles.put(each(3, 4), built_rungs([702.1, 701.0, 700.0])))
  expect not stays_dry(db => db.chairs.put(each("done", "stool"), joined_stool(tolerance: 1.9)))
}

test "a wet bundle is built in only if its own part is green on the list" {
  (part, list) = (each(Part.legs, Part.arms, Part.rungs), CuttingList { legs: green })
  expect (part is :legs) == stays_dry(db => {
    _ = db.bundles.update(1, bundle => { bundle.details.part = part })
    set_chair(edit db, 1, "stool")
    db.chairs.put("stool", joined_with(list))
  })
}

fn stays_dry(make_edit: fn(edit State)) -> Bool {
  before = sample_state()
  var after = copy before
  make_edit(edit after)
  rules.built_bundles_are_dry(before, after)
}

// The rules and the mutations both get today from `day_at`, so they'd agree on a wrong day.
test "the workshop's day turns at its own midnight, in summer time and in years to come" {
  (zone, midnight, day) = each(
    ("UTC", "2028-02-29T00:00:00Z", "2028-02-29"),
    ("Europe/London", "2027-03-28T00:00:00Z", "2027-03-28"),
    ("Europe/London", "2027-03-28T23:00:00Z", "2027-03-29"),
    ("Europe/London", "2060-06-30T23:00:00Z", "2060-07-01"),
    ("Asia/Kathmandu", "2027-12-31T18:15:00Z", "2028-01-01"),
    ("Pacific/Kiritimati", "2027-03-01T10:00:00Z", "2027-03-02"),
    ("Pacific/Honolulu", "2027-03-01T10:00:00Z", "2027-03-01"),
  )
  (settings, moment) = (Settings { zone }, time.parse(midnight) else panic("not a time"))
  expect settings.day_at(moment) == Date.parse(day)
  expect settings.day_at(moment - 1s).plus_days(1) == Date.parse(day)
}
