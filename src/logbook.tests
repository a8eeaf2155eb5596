// The marks in a bundle's log, and the warnings on its chair.
import calls { Edit, Seen }
import test_tabs { css }
import server/scenarios { becomes_true, kill, move_clock, start }
import ../share/cutting { any_rungs }
import ../share/drying { Weighing }
import ./agenda
import ./claims
import ./helpers {
  add_bundle, add_dry_bundle, ann_on, chair_shown, chairmaker, change_settings, date, enter_weight,
  log_shown, question_shown, signed_in, stool_with, student,
}
import ./main { play }
import ./weighings

with scenarios, test_tabs

test "three weights entered at one sitting are marked, and their chair warns but can be joined" {
  play(() => {
    var ann = student("Ann")
    stool = stool_with(ann, [add_bundle(ann, "Rungs")], list: any_rungs)
    ann = ann_on("2028-01-08")
    for day in ["2028-01-06", "2028-01-07", "2028-01-08"] { enter_weight(ann, 1, 800.0, day: day) }
    log: List<Text> = [
      "Jan 8, 2028", "800 g", "no change", "",
      "Jan 7, 2028", "800 g", "no change", "Entered late, on Jan 8, 2028",
      "Jan 6, 2028", "800 g", "first", "Entered late, on Jan 8, 2028",
    ]
    for client in [student("Bo"), copy ann] {
      expect log_shown(client) == log
      expect chair_shown(client, stool) == ["Ready to join", "Dry", "Log altered"]
    }

    tab = ann.open_tab("/chairs/{stool}")
    tab.click("Mark as joined")
    expect tab.has_text(css("dialog"), "No. 1 Rungs: Log altered.")
    tab.click("Yes, it's joined")
    expect chair_shown(ann, stool) == ["Joined", "Built in"] and log_shown(ann) == log
  })
}

test "an erased weight counts for nothing but stays in the log, even once its day is used again" {
  play(() => {
    var ann = student("Ann")
    stool = stool_with(ann, [add_bundle(ann, "Rungs")], list: any_rungs)
    last_day = date("2028-01-08")
    enter_weight(ann_on("2027-12-30"), 1, 601.0)
    enter_weight(ann_on("2028-01-02"), 1, 600.5)
    enter_weight(ann_on("2028-01-05"), 1, 600.0)
    enter_weight(ann_on("2028-01-08"), 1, 612.0)
    ann = signed_in("ann")
    expect chair_shown(ann, stool) == ["Waiting", "Drying"]

    ann.send(Server.weighings.erase(1, Seen.of(Weighing { day: last_day, grams: 612.0 })))
    expect log_shown(ann) == [
      "Jan 8, 2028", "", "", "Erased, first weight 612 g",
      "Jan 5, 2028", "600 g", "−0.5 g", "",
      "Jan 2, 2028", "600.5 g", "−0.5 g", "",
      "Dec 30, 2027", "601 g", "first", "",
    ]
    expect chair_shown(ann, stool) == ["Ready to join", "Dry", "Log altered"]
    tab = ann.open_tab("/bundles/1")
    expect tab.count(css(".curve circle")) == 3 and not tab.is_visible("Correct Jan 8, 2028")
    expect ann.send(Server.agenda.for_today()).weighed.is_empty()

    enter_weight(ann, 1, 600.2, day: "2028-01-08")
    expect log_shown(ann)[..4] == ["Jan 8, 2028", "600.2 g", "+0.2 g", "First entered as 612 g"]
    kill()
    start([])
    expect log_shown(ann)[..4] == ["Jan 8, 2028", "600.2 g", "+0.2 g", "First entered as 612 g"]
    _ = ann.send(Server.weighings.correct(1, last_day, Edit.of(600.2, 600.1)))
    expect log_shown(ann)[..4] == ["Jan 8, 2028", "600.1 g", "+0.1 g", "First entered as 612 g"]
    expect chair_shown(ann, stool) == ["Ready to join", "Dry", "Log altered"]
  })
}

test "a mark from before the last three weighings is no warning, but 15 days without one is" {
  play(() => {
    var ann = student("Ann")
    stool = stool_with(ann, [add_bundle(ann, "Rungs")], list: any_rungs)
    enter_weight(ann_on("2027-12-21"), 1, 900.0, day: "2027-12-20")
    enter_weight(ann_on("2027-12-30"), 1, 601.0)
    enter_weight(ann_on("2028-01-02"), 1, 600.5)
    enter_weight(ann_on("2028-01-05"), 1, 600.0)
    expect log_shown(signed_in("ann"))[12..]
      == ["Dec 20, 2027", "900 g", "first", "Entered late, on Dec 21, 2027"]
    for day in ["2028-01-05", "2028-01-19"] {
      expect chair_shown(ann_on(day), stool) == ["Ready to join", "Dry"]
    }

    expect question_shown(signed_in("ann"), stool) == ["Built in", "No. 1 Rungs"]

    ann = ann_on("2028-01-20")
    expect chair_shown(ann, stool) == ["Ready to join", "Dry", "Last weighed 15 days ago"]
    expect question_shown(ann, stool)
      == ["Built in", "No. 1 Rungs", "Warnings", "No. 1 Rungs: Last weighed 15 days ago."]
  })
}

test "a chair warns of a change to the third-last weighing but not the fourth, until it's put back" {
  play(() => {
    var ann = student("Ann")
    stool = stool_with(ann, [add_bundle(ann, "Rungs")], list: any_rungs)
    for day in 1..=4 { enter_weight(ann_on("2027-03-0{day}"), 1, 600.0) }
    ann = signed_in("ann")
    (day, should_warn) = each((date("2027-03-01"), false), (date("2027-03-02"), true))
    _ = chairmaker().send(Server.weighings.correct(1, day, Edit.of(600.0, 601.0)))
    expect chair_shown(ann, stool).has("Log altered") == should_warn
    _ = ann.send(Server.weighings.correct(1, day, Edit.of(601.0, 600.0)))
    expect chair_shown(ann, stool) == ["Ready to join", "Dry"]
  })
}

test "each dry bundle has its own warnings, even while the chair waits, and a wet one has none" {
  play(() => {
    ann = student("Ann")
    stool = stool_with(ann, [add_bundle(ann, "Rungs")], list: any_rungs)
    enter_weight(ann, 1, 900.0, day: "2027-02-01")
    ann.send(Server.claims.add(stool, add_dry_bundle(ann, "Spares")))
    tab = ann_on("2027-03-14").open_tab("/chairs/{stool}")
    warnings = css(".claimed li:nth-child(2) .warning")
    expect tab.texts(warnings) == ["Log altered"]

    // A screen that's left open catches up.
    move_clock(24h)
    expect becomes_true(
      2m,
      () => tab.texts(warnings) == ["Log altered", "Last weighed 15 days ago"],
    )
    expect tab.is_visible("Waiting") and tab.count(css(".claimed .warning")) == 2
  })
}

test "late means after its day on the workshop's calendar, and an erased day can be late too" {
  play(() => {
    ann = student("Ann")
    _ = add_bundle(ann, "Rungs")
    change_settings(chairmaker(), zone: "Pacific/Honolulu")
    enter_weight(ann, 1, 700.0, day: "2027-02-28")
    enter_weight(ann, 1, 710.0, day: "2027-02-27")
    enter_weight(ann, 1, 730.0, day: "2027-02-26")
    ann.send(Server.weighings.erase(1, Seen.of(Weighing { day: date("2027-02-27"), grams: 710.0 })))
    expect log_shown(ann) == [
      "Feb 28, 2027",
      "700 g",
      "−30 g",
      "",
      "Feb 27, 2027",
      "",
      "",
      "Entered late, on Feb 28, 2027 · Erased, first weight 710 g",
      "Feb 26, 2027",
      "730 g",
      "first",
      "Entered late, on Feb 28, 2027",
    ]
  })
}

test "a day's marks fit a phone" {
  play(() => {
    ann = student("Ann")
    _ = add_bundle(ann, "Rungs")
    enter_weight(ann, 1, 99_999.9, day: "2027-02-28")
    _ = ann.send(Server.weighings.correct(1, date("2027-02-28"), Edit.of(99_999.9, 99_999.8)))
    tab = ann.open_tab("/bundles/1")
    tab.resize(390, 800)
    expect not tab.overflows_horizontally(css(".weighing-log"))
  })
}
