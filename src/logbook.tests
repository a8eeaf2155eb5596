// The marks in a bundle's log. The warning that they lead to is in warnings.tests.
import calls { Edit, Seen }
import test_tabs { css }
import server/scenarios { kill, start }
import ../share/cutting { any_rungs }
import ../share/drying { Weighing }
import ./agenda
import ./helpers {
  add_bundle, ann_on, chair_shown, chairmaker, change_settings, date, enter_weight, log_shown,
  signed_in, stool_with, student,
}
import ./main { play }
import ./weighings

with scenarios, test_tabs

test "an erased weight counts for nothing but stays in the log, even once its day is used again" {
  play(() => {
    var ann = student("Ann")
    stool = stool_with(ann, [add_bundle(ann, "Rungs")], list: any_rungs)
    last_day = date("2028-01-08")
    enter_weight(ann_on("2027-12-30"), 1, 601.0)
    enter_weight(ann_on("2028-01-02"), 1, 600.5)
    enter_weight(ann_on("2028-01-05"), 1, 600.0)
    enter_weight(ann_on("2028-01-08"), 1, 612.0)
    ann = signed_in("ann")
    expect chair_shown(ann, stool) == ["Waiting", "Drying"]

    ann.send(Server.weighings.erase(1, Seen.of(Weighing { day: last_day, grams: 612.0 })))
    expect log_shown(ann) == [
      "Jan 8, 2028", "", "", "Erased, first weight 612 g",
      "Jan 5, 2028", "600 g", "−0.5 g", "",
      "Jan 2, 2028", "600.5 g", "−0.5 g", "",
      "Dec 30, 2027", "601 g", "first", "",
    ]
    expect chair_shown(ann, stool) == ["Ready to join", "Dry", "Log altered"]
    tab = ann.open_tab("/bundles/1")
    expect tab.count(css(".curve circle")) == 3 and not tab.is_visible("Correct Jan 8, 2028")
    expect ann.send(Server.agenda.for_today()).weighed.is_empty()

    enter_weight(ann, 1, 600.2, day: "2028-01-08")
    expect log_shown(ann)[..4] == ["Jan 8, 2028", "600.2 g", "+0.2 g", "First entered as 612 g"]
    kill()
    start([])
    expect log_shown(ann)[..4] == ["Jan 8, 2028", "600.2 g", "+0.2 g", "First entered as 612 g"]
    _ = ann.send(Server.weighings.correct(1, last_day, Edit.of(600.2, 600.1)))
    expect log_shown(ann)[..4] == ["Jan 8, 2028", "600.1 g", "+0.1 g", "First entered as 612 g"]
    expect chair_shown(ann, stool) == ["Ready to join", "Dry", "Log altered"]
  })
}

test "late means after its day on the workshop's calendar, and an erased day can be late too" {
  play(() => {
    ann = student("Ann")
    _ = add_bundle(ann, "Rungs")
    change_settings(chairmaker(), zone: "Pacific/Honolulu")
    enter_weight(ann, 1, 700.0, day: "2027-02-28")
    enter_weight(ann, 1, 710.0, day: "2027-02-27")
    enter_weight(ann, 1, 730.0, day: "2027-02-26")
    ann.send(Server.weighings.erase(1, Seen.of(Weighing { day: date("2027-02-27"), grams: 710.0 })))
    expect log_shown(ann) == [
      "Feb 28, 2027",
      "700 g",
      "−30 g",
      "",
      "Feb 27, 2027",
      "",
      "",
      "Entered late, on Feb 28, 2027 · Erased, first weight 710 g",
      "Feb 26, 2027",
      "730 g",
      "first",
      "Entered late, on Feb 28, 2027",
    ]
  })
}

test "a day's marks fit a phone" {
  play(() => {
    ann = student("Ann")
    _ = add_bundle(ann, "Rungs")
    enter_weight(ann, 1, 99_999.9, day: "2027-02-28")
    _ = ann.send(Server.weighings.correct(1, date("2027-02-28"), Edit.of(99_999.9, 99_999.8)))
    tab = ann.open_tab("/bundles/1")
    tab.resize(390, 800)
    expect not tab.overflows_horizontally(css(".weighing-log"))
  })
}
