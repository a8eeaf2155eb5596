import test_tabs
import server/scenarios { wait }
import ./helpers {
  add_bundle, chairmaker, change_settings, join_chair, ready_stool, student, weigh,
}
import ./main { play }

test "the chairmaker changes the settings, within their limits" with scenarios, test_tabs {
  play(() => {
    tab = chairmaker().open_tab("/")
    tab.click("Settings")
    tab.type("Tolerance in grams", "-1")
    tab.click("Save settings")
    expect tab.is_visible("Enter a tolerance from 0 to 100 grams.")

    tab.type("Tolerance in grams", "1.5")
    tab.type("Days between weighings", "4")
    tab.type("Time zone", "london")
    tab.click("Europe/London")
    tab.click("Save settings")
    expect student("Ann").send(Server.workshop.settings())
      == Settings { tolerance: 1.5, days_between: 4, zone: "Europe/London" }
  })
}

test "the chairmaker sees what a tolerance would do before she saves it" with scenarios, test_tabs {
  play(() => {
    ann = student("Ann")
    join_chair(ann, ready_stool(ann))
    weigh(ann, add_bundle(ann, "Settled"), [701.0, 700.0, 700.0])
    weigh(ann, add_bundle(ann, "Close"), [705.0, 702.0, 700.0])
    tab = chairmaker().open_tab("/settings")
    expect tab.is_visible("At 2 g, 1 of the 2 on the rack would be dry.")
    tab.type("Tolerance in grams", "5")
    expect tab.is_visible("At 5 g, 2 of the 2 on the rack would be dry.")
  })
}

test "a student can't loosen the tolerance" with scenarios, test_tabs {
  play(() => {
    ann = student("Ann")
    expect not ann.open_tab("/").is_visible("Settings")
    expect not ann.open_tab("/settings").is_visible("Save settings")
    expect change_settings(ann, tolerance: 50.0) fails e and e.kind is :forbidden
  })
}

test "today is the day in the workshop's time zone, which has to exist" with scenarios {
  play(() => {
    maker = chairmaker()
    expect "{maker.send(Server.workshop.today())}" == "2027-03-01"

    // A scene starts at 09:00 UTC, which is 23:00 the evening before in Hawaii.
    change_settings(maker, zone: "Pacific/Honolulu")
    expect "{maker.send(Server.workshop.today())}" == "2027-02-28"
    wait(1h)
    expect "{maker.send(Server.workshop.today())}" == "2027-03-01"
    expect change_settings(maker, zone: "Mirkwood") fails e and e.kind is :invalid
  })
}
