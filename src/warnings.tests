// The warnings about wood that's called dry, but may not be. A scene starts on March 1, 2027.
import calls { Edit, Seen }
import test_tabs { css }
import server/scenarios { becomes_true, kill, move_clock, start }
import ../share/cutting { CuttingList, Line, Moisture, any_rungs, rungs_only }
import ../share/drying { Weight }
import ./agenda
import ./bundles
import ./chairs
import ./claims
import ./helpers {
  add_bundle, add_dry_bundle, ann_on, ask, chair_shown, chairmaker, change_settings, date,
  enter_weight, erase_all, log_shown, question_asked, question_shown, set_list, set_pieces,
  signed_in, stool_with, student, tie_bundle, weigh,
}
import ./main { play }
import ./weighings

with scenarios, test_tabs

const dry: List<Weight> = [702.0, 701.0, 700.0]

// Weighs No. 1, No. 2 and so on, on March 1, 4 and 7.
fn weigh_for_a_week(logs: [List<Weight>]) {
  for i, day in ["2027-03-01", "2027-03-04", "2027-03-07"] {
    ann = ann_on(day)
    for at, weights in logs { enter_weight(ann, at + 1, weights[i]) }
  }
}

// ## An altered log, and an old weighing

test "three weights entered at one sitting are marked, and their chair warns but can be joined" {
  play(() => {
    var ann = student("Ann")
    stool = stool_with(ann, [add_bundle(ann, "Rungs")], list: any_rungs)
    ann = ann_on("2028-01-08")
    for day in ["2028-01-06", "2028-01-07", "2028-01-08"] { enter_weight(ann, 1, 800.0, day: day) }
    log: List<Text> = [
      "Jan 8, 2028", "800 g", "no change", "",
      "Jan 7, 2028", "800 g", "no change", "Entered late, on Jan 8, 2028",
      "Jan 6, 2028", "800 g", "first", "Entered late, on Jan 8, 2028",
    ]
    for client in [student("Bo"), copy ann] {
      expect log_shown(client) == log
      expect chair_shown(client, stool) == ["Ready to join", "Dry", "Log altered"]
    }

    tab = ann.open_tab("/chairs/{stool}")
    tab.click("Mark as joined")
    expect tab.has_text(css("dialog"), "No. 1 Rungs: Log altered.")
    tab.click("Yes, it's joined")
    expect chair_shown(ann, stool) == ["Joined", "Built in"] and log_shown(ann) == log
  })
}

test "a mark from before the last three weighings is no warning, but 15 days without one is" {
  play(() => {
    var ann = student("Ann")
    stool = stool_with(ann, [add_bundle(ann, "Rungs")], list: any_rungs)
    enter_weight(ann_on("2027-12-21"), 1, 900.0, day: "2027-12-20")
    enter_weight(ann_on("2027-12-30"), 1, 601.0)
    enter_weight(ann_on("2028-01-02"), 1, 600.5)
    enter_weight(ann_on("2028-01-05"), 1, 600.0)
    expect log_shown(signed_in("ann"))[12..]
      == ["Dec 20, 2027", "900 g", "first", "Entered late, on Dec 21, 2027"]
    for day in ["2028-01-05", "2028-01-19"] {
      expect chair_shown(ann_on(day), stool) == ["Ready to join", "Dry"]
    }

    expect question_shown(signed_in("ann"), stool) == ["Built in", "No. 1 Rungs"]

    ann = ann_on("2028-01-20")
    expect chair_shown(ann, stool) == ["Ready to join", "Dry", "Last weighed 15 days ago"]
    expect question_shown(ann, stool)
      == ["Built in", "No. 1 Rungs", "Warnings", "No. 1 Rungs: Last weighed 15 days ago."]
  })
}

test "a chair warns of a change to the third-last weighing but not the fourth, until it's put back" {
  play(() => {
    var ann = student("Ann")
    stool = stool_with(ann, [add_bundle(ann, "Rungs")], list: any_rungs)
    for day in 1..=4 { enter_weight(ann_on("2027-03-0{day}"), 1, 600.0) }
    ann = signed_in("ann")
    (day, should_warn) = each((date("2027-03-01"), false), (date("2027-03-02"), true))
    _ = chairmaker().send(Server.weighings.correct(1, day, Edit.of(600.0, 601.0)))
    expect chair_shown(ann, stool).has("Log altered") == should_warn
    _ = ann.send(Server.weighings.correct(1, day, Edit.of(601.0, 600.0)))
    expect chair_shown(ann, stool) == ["Ready to join", "Dry"]
  })
}

test "each dry bundle has its own warnings, even while the chair waits, and a wet one has none" {
  play(() => {
    ann = student("Ann")
    stool = stool_with(ann, [add_bundle(ann, "Rungs")], list: any_rungs)
    enter_weight(ann, 1, 900.0, day: "2027-02-01")
    ann.send(Server.claims.add(stool, add_dry_bundle(ann, "Spares")))
    tab = ann_on("2027-03-14").open_tab("/chairs/{stool}")
    warnings = css(".claimed li:nth-child(2) .warning")
    expect tab.texts(warnings) == ["Log altered"]

    // A screen that's left open catches up.
    move_clock(24h)
    expect becomes_true(
      2m,
      () => tab.texts(warnings) == ["Log altered", "Last weighed 15 days ago"],
    )
    expect tab.is_visible("Waiting") and tab.count(css(".claimed .warning")) == 2
  })
}

// ## Pieces that are added

const added = "Pieces added on Mar 8, so weigh it again"

// Returns the id of a stool that needs 12 rungs, and has No. 1's 8 dry ones. It's then March 7.
fn stool_with_8_dry_rungs() -> Text {
  ann = student("Ann")
  stool = stool_with(ann, [add_bundle(ann, "Rungs")])
  weigh_for_a_week([dry])
  stool
}

test "wet rungs that are tied into dry ones are warned of, while there's no later weighing" {
  play(() => {
    (stool, ann) = (stool_with_8_dry_rungs(), signed_in("ann"))
    enter_weight(ann, add_bundle(ann, "Wet rungs", :rungs, 4), 520.0)
    _ = ann_on("2027-03-08")
    office = chairmaker().open_tab("/bundles/2")
    question = ask(office, 1)
    office.click("Tie it in")
    for _ in 1..=2 {
      expect chair_shown(ann, stool) == ["Ready to join", "Dry", added]
      expect question_shown(ann, stool)
        == ["Built in", "No. 1 Rungs", "Warnings", "No. 1 Rungs: {added}."]
      expect ann.send(Server.agenda.for_today()).to_weigh.is_empty()
      kill()
      start([])
    }

    expect question[1]
      == "No. 1 will have 12 pieces. No. 2 goes, and 1 weighing goes with it. "
        + "No. 1 will still be called dry, though the new pieces weren't weighed with it."

    enter_weight(ann_on("2027-03-09"), 1, 1210.0)
    expect chair_shown(ann, stool) == ["Waiting", "Drying"]
    holdup = ann.send(Server.chairs.one(stool)).holdup else panic("it's waiting for a bundle")
    expect holdup.number == 1

    ann.send(Server.weighings.erase(1, Seen.of(holdup.weighings[3])))
    expect chair_shown(ann, stool) == ["Ready to join", "Dry", "Log altered", added]
    tab = ann.open_tab("/chairs/{stool}")
    tab.click("Mark as joined")
    expect tab.texts(css("dialog .warnings li")) == ["No. 1 Rungs: Log altered. {added}."]
    tab.click("Yes, it's joined")
    expect chair_shown(ann, stool) == ["Joined", "Built in"]
  })
}

test "raised pieces are warned of even if they're lowered again, or weighed that same day" {
  play(() => {
    (stool, ann) = (stool_with_8_dry_rungs(), ann_on("2027-03-08"))
    set_pieces(chairmaker(), 1, 13)
    set_pieces(ann, 1, 12)
    expect chair_shown(ann, stool) == ["Ready to join", "Dry", added]
    enter_weight(ann, 1, 700.0)
    expect chair_shown(ann, stool) == ["Ready to join", "Dry", added]
    enter_weight(ann_on("2027-03-09"), 1, 700.0)
    expect chair_shown(ann, stool) == ["Ready to join", "Dry"]
  })
}

test "pieces that are added to a green part are warned of once its line is dry" {
  play(() => {
    ann = student("Ann")
    list = CuttingList { ..rungs_only(12), legs: Line { count: 4, moisture: :green } }
    numbers = [add_bundle(ann, "Rungs", :rungs, 12), add_bundle(ann, "Legs", :legs, 3)]
    chair = stool_with(ann, numbers, list: list)
    weigh_for_a_week([dry, dry])
    _ = ann_on("2027-03-08")
    set_pieces(chairmaker(), 2, 4)
    expect chair_shown(ann, chair) == ["Ready to join", "Dry", "Goes in green", "Dry"]

    set_list(ann, chair, CuttingList { ..list, legs: Line { count: 4 } })
    expect chair_shown(ann, chair) == ["Ready to join", "Dry", "Dry", added]
    expect question_shown(ann, chair)[3..] == ["Warnings", "No. 2 Legs: {added}."]
  })
}

test "the day of the last gain is the workshop's, and it takes a weighing for a later one" {
  play(() => {
    stool = stool_with_8_dry_rungs()
    set_pieces(chairmaker(), 1, 10)
    ann = ann_on("2027-03-09")
    change_settings(chairmaker(), zone: "Pacific/Honolulu")
    tie_bundle(chairmaker(), add_bundle(ann, "Odd rungs", :rungs, 2), 1)
    expect chair_shown(ann, stool) == ["Ready to join", "Dry", added]

    // This is entered after the gain, but is for the day of it.
    change_settings(chairmaker(), zone: "UTC")
    enter_weight(ann, 1, 700.0, day: "2027-03-08")
    expect chair_shown(ann, stool) == ["Ready to join", "Dry", "Log altered", added]
  })
}

test "pieces that are added before a bundle's first weighing aren't warned of" {
  play(() => {
    ann = student("Ann")
    set_pieces(chairmaker(), add_bundle(ann, "Rungs"), 12)
    weigh(ann, 1, dry)
    stool = stool_with(ann, [1])
    expect chair_shown(ann, stool) == ["Ready to join", "Dry", "Log altered"]
  })
}

test "pieces that are tied in while every weighing is erased are warned of" {
  play(() => {
    ann = student("Ann")
    weigh(ann, add_bundle(ann, "Rungs"), dry)
    erase_all(ann, 1)
    office = chairmaker().open_tab("/bundles/{add_bundle(ann, "Odd rungs", :rungs, 4)}")
    expect ask(office, 1)[1] == "No. 1 will have 12 pieces. No. 2 goes."
    office.click("Tie it in")
    weigh(ann, 1, dry)
    expect chair_shown(ann, stool_with(ann, [1]))
      == ["Ready to join", "Dry", "Log altered", "Pieces added on Mar 1, so weigh it again"]
  })
}

test "the question before tying calls a bundle dry only if it is, by the tolerance in force" {
  play(() => {
    (_, ann, maker) = (stool_with_8_dry_rungs(), signed_in("ann"), chairmaker())
    change_settings(maker, tolerance: 1.9)
    expect ask(maker.open_tab("/bundles/{add_bundle(ann, "Odd rungs", :rungs, 4)}"), 1)[1]
      == "No. 1 will have 12 pieces. No. 2 goes."
  })
}

test "the warning about added pieces wraps on the narrowest phone" {
  play(() => {
    (stool, ann) = (stool_with_8_dry_rungs(), ann_on("2027-03-28"))
    set_pieces(chairmaker(), 1, 12)
    tab = ann.open_tab("/chairs/{stool}")
    tab.resize(320, 800)
    expect tab.is_visible("Pieces added on Mar 28, so weigh it again")
    expect not tab.overflows_horizontally(css("html, .claimed li, .claimed .about"))
  })
}

// ## Light bundles

const losing = "Still losing weight"

// Returns the id of a chair that has No. 1 (12 dry rungs), and No. 2 (1 spindle) with these
// weights. It's then March 7.
fn chair_with_spindle(weights: List<Weight>, moisture: Moisture = :dry) -> Text {
  ann = student("Ann")
  list = CuttingList { ..rungs_only(12), spindles: Line { count: 1, moisture } }
  numbers = [add_bundle(ann, "Rungs", :rungs, 12), add_bundle(ann, "Spindle", :spindles, 1)]
  weigh_for_a_week([dry, weights])
  stool_with(ann, numbers, list: list)
}

test "a dry bundle that has lost over 2% in its last three weighings is warned of, and can go in" {
  play(() => {
    chair = chair_with_spindle(each([20.0, 19.0, 18.0], [99.9, 99.0, 97.9]))
    ann = signed_in("ann")
    expect chair_shown(ann, chair) == ["Ready to join", "Dry", "Dry", losing]
    expect ann.send(Server.agenda.for_today()).to_weigh.is_empty()
    tab = ann.open_tab("/chairs/{chair}")
    expect tab.texts(css(".claimed li:nth-child(2) .warning")) == [Text(losing)]
    expect question_asked(tab)[3..] == ["Warnings", "No. 2 Spindle: {losing}."]
    tab.click("Yes, it's joined")
    expect chair_shown(ann, chair) == ["Joined", "Built in", "Built in"]
  })
}

test "there's no warning for a loss of just 2%, for a gain, or for a dip in the middle" {
  play(() => {
    chair = chair_with_spindle(each([100.0, 99.0, 98.0], [18.0, 19.0, 20.0], [20.0, 18.0, 20.0]))
    expect chair_shown(signed_in("ann"), chair) == ["Ready to join", "Dry", "Dry"]
  })
}

test "there's no warning for a loss before the last three weighings" {
  play(() => {
    (chair, ann) = (chair_with_spindle([20.0, 20.0, 20.0]), signed_in("ann"))
    weigh(ann, 2, [30.0], last_day: 26)
    expect chair_shown(ann, chair) == ["Ready to join", "Dry", "Dry"]
  })
}

test "there's no warning for a green part that's losing weight" {
  play(() => {
    chair = chair_with_spindle([20.0, 19.0, 18.0], :green)
    expect chair_shown(signed_in("ann"), chair) == ["Ready to join", "Dry", "Goes in green", "Dry"]
  })
}

// ## All four

test "a bundle that has all four warnings has them in order" {
  play(() => {
    (chair, ann) = (chair_with_spindle([20.0, 19.0, 18.0]), ann_on("2027-03-08"))
    set_pieces(chairmaker(), 2, 2)
    enter_weight(ann, 2, 35.0)
    ann.send(Server.weighings.erase(2, Seen.of(ann.send(Server.bundles.one(2)).weighings[3])))
    stale = "Last weighed 15 days ago"
    later = ann_on("2027-03-22")
    expect chair_shown(later, chair)[3..] == [stale, "Log altered", stale, added, losing]
    expect question_shown(later, chair).last()
      == "No. 2 Spindle: Log altered. {stale}. {added}. {losing}."
  })
}
