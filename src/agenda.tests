// A scene starts on March 1, 2027, at 09:00 UTC.
import test_tabs { css }
import server/scenarios { TestClient, becomes_true, wait }
import ./helpers {
  add_bundle, add_chair, chairmaker, change_settings, join_chair, ready_stool, student, weigh,
}
import ./main { play }

with scenarios

// Ann has bundles 1 to 5, of which the last is dry, and Bo has bundle 6.
fn stocked_rack() -> TestClient {
  (ann, bo) = (student("Ann"), student("Bo"))
  weigh(ann, add_bundle(ann, "Due"), [701.0, 700.0], last_day: 26)
  weigh(ann, add_bundle(ann, "Soon"), [800.0], last_day: 27)
  weigh(ann, add_bundle(ann, "Late"), [900.0], last_day: 24)
  _ = add_bundle(ann, "New")
  weigh(ann, add_bundle(ann, "Dry"), [500.0, 500.0, 500.0], last_day: 10)
  weigh(bo, add_bundle(bo, "Bo's"), [600.0], last_day: 25)
  ann
}

test "a student sees what's due, most overdue first, apart from the others'" with test_tabs {
  play(() => {
    tab = stocked_rack().open_tab("/")
    expect tab.texts(css("hgroup > *")) == ["3 bundles to weigh today", "Monday, March 1, 2027"]
    expect tab.texts(css(".to-weigh :is(.bundle-name, .remark)")) == [
      "No. 3 Late", "2 days late · 900 g on Feb 24",
      "No. 1 Due", "Due today · 700 g on Feb 26",
      "No. 4 New", "Needs its first weighing",
    ]
    expect tab.texts(css(".coming-up .remark")) == ["Due tomorrow · 800 g on Feb 27"]
    expect tab.texts(css(".for-others .remark")) == ["1 day late · 600 g on Feb 25"]
    expect tab.count(css(".for-others input")) == 0
  })
}

test "the chairmaker's list has everyone's bundles, and follows her interval" with test_tabs {
  play(() => {
    (_, maker) = (stocked_rack(), chairmaker())
    change_settings(maker, days_between: 4)
    tab = maker.open_tab("/")
    expect tab.texts(css(".to-weigh .bundle-name")) == ["No. 3 Late", "No. 4 New", "No. 6 Bo's"]
    expect tab.texts(css(".coming-up .remark"))
      == ["Due tomorrow · 700 g on Feb 26", "Due in 2 days · 800 g on Feb 27"]
  })
}

test "weighing a bundle takes it off the list, and shows its verdict" with test_tabs {
  play(() => {
    tab = stocked_rack().open_tab("/")
    for (number, grams) in [(1, "699"), (3, "850")] {
      tab.type("Weight of No. {number}", grams)
      tab.click("Save weight of No. {number}")
      wait(1s)
    }

    expect tab.is_visible("1 bundle to weigh today")
      and tab.is_visible("Saved 850 g for No. 3 Late.")
    expect tab.texts(css(".weighed :is(.bundle-name, .badge)"))
      == ["No. 1 Due", "Dry", "No. 3 Late", "Drying"]
    expect tab.texts(css(".coming-up .bundle-name")) == ["No. 2 Soon"]
  })
}

test "a page that's left overnight moves on to the new day, and weighs for it" with test_tabs {
  play(() => {
    ann = stocked_rack()
    tab = ann.open_tab("/")
    tab.hide()
    wait(15h)
    tab.show()
    expect becomes_true(5s, () => tab.is_visible("4 bundles to weigh today"))
    wait(1s)
    tab.type("Weight of No. 4", "950")
    tab.click("Save weight of No. 4")
    expect "{ann.send(Server.bundles.one(4)).weighings[0].day}" == "2027-03-02"
  })
}

test "of two people who weigh one bundle at once, the second is told" with test_tabs {
  play(() => {
    (slow, quick) = (stocked_rack().open_tab("/"), chairmaker().open_tab("/"))
    slow.type("Weight of No. 4", "950")
    quick.type("Weight of No. 4", "951")
    slow.set_network(:late_request(2s))
    slow.click("Save weight of No. 4")
    quick.click("Save weight of No. 4")
    expect becomes_true(9s, () => slow.screen().contains("No. 4 already has a weighing"))
  })
}

test "the chairs under way are a student's own, with the ready ones first" with test_tabs {
  play(() => {
    ann = student("Ann")
    _ = (add_chair(student("Bo"), "Throne"), add_chair(ann, "Bench"), ready_stool(ann))
    join_chair(ann, ready_stool(ann))
    tab = ann.open_tab("/")
    expect tab.is_visible("Nothing to weigh today")
    expect tab.texts(css(".under-way h3")) == ["Stool", "Bench"]
  })
}

test "the header's link leads back to Today" with test_tabs {
  play(() => {
    tab = student("Ann").open_tab("/chairs")
    tab.click("Today")
    expect tab.address() == "/" and tab.is_visible("Nothing to weigh today")
  })
}
