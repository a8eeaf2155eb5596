// A scene starts on March 1, 2027.
import tasks
import test_tabs { BrowserTab, css }
import server/scenarios { TestClient, move_clock, wait }
import ../share/drying { february }
import ./bundles
import ./helpers {
  add_bundle, chairmaker, change_settings, enter_weight, student, weigh, weighing_call,
}
import ./main { play, race_rounds }

with scenarios

fn weights_of(client: TestClient, number: Int) -> List<Text> {
  client.send(Server.bundles.one(number)).weighings.map(it => "{it.grams}")
}

test "a bundle's stage follows its weighings and the chairmaker's tolerance" {
  play(() => {
    ann = student("Ann")
    rungs = add_bundle(ann, "Rungs")
    weigh(ann, rungs, [900.0, 702.0, 701.0, 700.0], last_day: 25)
    expect ann.send(Server.bundles.one(rungs)).stage == :dry
    change_settings(chairmaker(), tolerance: 1.9)
    expect ann.send(Server.bundles.one(rungs)).stage == :nearly_dry
    weigh(ann, rungs, [690.0])
    expect ann.send(Server.bundles.one(rungs)).stage == :drying
  })
}

test "a weighing can be for today or the 365 days before, by the workshop's calendar" {
  play(() => {
    ann = student("Ann")
    rungs = add_bundle(ann, "Rungs")
    expect enter_weight(ann, rungs, 700.0, day: "2027-03-02") fails e
      and e.message == "That day hasn't come yet."
    expect enter_weight(ann, rungs, 700.0, day: "2026-02-28") fails e
      and e.message.contains("over a year ago")
    enter_weight(ann, rungs, 700.0, day: "2026-03-01")

    change_settings(chairmaker(), zone: "Pacific/Honolulu")
    expect enter_weight(ann, rungs, 700.0, day: "2027-03-01") fails e
      and e.message == "That day hasn't come yet."
    change_settings(chairmaker(), zone: "UTC")
    enter_weight(ann, rungs, 700.0, day: "2027-03-01")
  })
}

test "a weighing that a move west leaves ahead of today doesn't lock its bundle" {
  play(() => {
    ann = student("Ann")
    enter_weight(ann, add_bundle(ann, "Rungs"), 700.0, day: "2027-03-01")
    change_settings(chairmaker(), zone: "Pacific/Honolulu")
    weigh(ann, 1, [710.0])
    _ = ann.send(Server.weighings.correct(1, time.date(Clock.now()), Edit.of(700.0, 705.0)))
    expect weights_of(ann, 1) == ["710.0", "705.0"]
  })
}

test "only its owner or the chairmaker adds, corrects or erases a bundle's weighings" {
  play(() => {
    (ann, bo, maker) = (student("Ann"), student("Bo"), chairmaker())
    rungs = add_bundle(ann, "Rungs")
    weigh(ann, rungs, [900.0, 800.0])
    adding = weighing_call(rungs, february(1), 999.0)
    correcting = Server.weighings.correct(rungs, february(25), Edit.of(900.0, 910.0))
    erasing = Server.weighings.erase(rungs, Seen.of(Weighing { day: february(28), grams: 800.0 }))
    expect bo.send(adding) fails e and e.kind is :forbidden
    expect bo.send(correcting) fails e and e.kind is :forbidden
    expect bo.send(erasing) fails e and e.kind is :forbidden

    maker.send(adding)
    _ = maker.send(correcting)
    maker.send(erasing)
    expect weights_of(ann, rungs) == ["999.0", "910.0"]
  })
}

test "a screen that's behind can't overwrite or erase a correction" {
  play(() => {
    (ann, day) = (student("Ann"), february(28))
    rungs = add_bundle(ann, "Rungs")
    weigh(ann, rungs, [900.0])
    _ = chairmaker().send(Server.weighings.correct(rungs, day, Edit.of(900.0, 910.0)))
    expect ann.send(Server.weighings.correct(rungs, day, Edit.of(900.0, 920.0))) fails e
      and e.code == "changed_elsewhere"
    expect ann.send(Server.weighings.erase(rungs, Seen.of(Weighing { day, grams: 900.0 }))) fails e
      and e.code == "changed_elsewhere"
    expect weights_of(ann, rungs) == ["910.0"]
  })
}

test "of three weighings that race for one day, one is kept" {
  set_time_limit(2m)
  play(() => {
    ann = student("Ann")
    numbers = List.filled_by(race_rounds(), _ => add_bundle(ann, "Rungs"))
    clients = [copy ann, chairmaker(), chairmaker()]
    weights: [Weight] = [700.0, 701.0, 702.0]
    simulate(only: [], () => {
      for round, rungs in numbers {
        replies = tasks.map_index(
          3,
          i => clients[(i + round) % 3].post_call(weighing_call(rungs, february(28), weights[i])),
        )
        expect replies.count(reply => reply.status() == 200) == 1
        expect replies.count(reply => reply.contains("already has a weighing for that day")) == 2
        winner = replies.find_where(reply => reply.status() == 200) else panic("one has won")
        expect weights_of(ann, rungs) == ["{weights[winner]}"]
      }
    })
  })
}

test "weighings for different days that are entered at once are all kept" {
  set_time_limit(2m)
  play(() => {
    ann = student("Ann")
    numbers = List.filled_by(race_rounds(), _ => add_bundle(ann, "Rungs"))
    clients = [copy ann, chairmaker(), chairmaker()]
    weights: [Weight] = [702.0, 701.0, 700.0]
    simulate(only: [], () => {
      for round, rungs in numbers {
        _ = tasks.map_index(3, i => {
          turn = (i + round) % 3
          clients[i].send(weighing_call(rungs, february(turn + 1), weights[turn]))
        })

        expect weights_of(ann, rungs) == ["702.0", "701.0", "700.0"]
      }
    })
  })
}

test "a weighing is saved once, even if the server crashes or its disk fails" {
  play(() => {
    ann = student("Ann")
    rungs = add_bundle(ann, "Rungs")
    (same_call, adding) =
      (ann.with_header("idempotency-key", "k1"), weighing_call(rungs, february(28), 700.0))
    _ = simulate(() => same_call.post_call(adding))
    same_call.send(adding)
    expect weights_of(ann, rungs) == ["700.0"]
  })
}

// ## Through the page

test "a student enters the weighing that settles a bundle" with test_tabs {
  play(() => {
    ann = student("Ann")
    weigh(ann, add_bundle(ann, "Rungs"), [1000.0, 751.5, 750.0], last_day: 26)
    tab = ann.open_tab("/bundles/1")
    expect tab.texts(css(".verdict > .badge, .verdict > p"))
      == ["Nearly dry", "Its last three weighings are 250 g apart, over the 2 g tolerance."]

    tab.type("Weight of No. 1", "750.2")
    tab.click("Save weight of No. 1")
    expect tab.texts(css(".verdict > .badge, .verdict > p"))
      == ["Dry", "Its last three weighings are 1.5 g apart, within the 2 g tolerance."]
    expect tab.texts(css(".stats dt")) == ["First weight", "Latest weight", "Water lost"]
    expect tab.texts(css(".stats dd"))
      == ["1,000 g", "Feb 20, 2027", "750.2 g", "Mar 1, 2027", "25%", "249.8 g in 9 days"]
    expect tab.texts(css("tbody tr > :nth-child(1)"))
      == ["Mar 1, 2027", "Feb 26, 2027", "Feb 23, 2027", "Feb 20, 2027"]
    expect tab.texts(css("tbody tr > :nth-child(2)")) == ["750.2 g", "750 g", "751.5 g", "1,000 g"]
    expect tab.texts(css("tbody tr > :nth-child(3)")) == ["+0.2 g", "−1.5 g", "−248.5 g", "first"]
  })
}

test "a bundle that has got heavier says how much weight it has gained" with test_tabs {
  play(() => {
    ann = student("Ann")
    weigh(ann, add_bundle(ann, "Rungs"), [700.0, 707.0, 714.0])
    tab = ann.open_tab("/bundles/1")
    expect tab.texts(css(".verdict > .badge, .verdict > p"))
      == ["Drying", "Its last three weighings are 14 g apart, over the 2 g tolerance."]
    expect tab.texts(css(".stats dt")) == ["First weight", "Latest weight", "Weight gained"]
    expect tab.texts(css(".stats dd"))[4..] == ["2%", "14 g in 6 days"]
  })
}

test "the charts place each weighing by its day and its weight" with test_tabs {
  play(() => {
    ann = student("Ann")
    tab = ann.open_tab("/bundles/{add_bundle(ann, "Rungs")}")
    expect tab.count(css(".charts")) == 0

    // These are on February 8, 22, 25 and 28, and the first is entered last.
    weigh(ann, 1, [708.0, 702.0, 700.0])
    weigh(ann, 1, [900.0], last_day: 8)
    tab.reload()
    expect tab.texts(css(".curve .weight"))
      == ["650 g", "700 g", "750 g", "800 g", "850 g", "900 g", "950 g"]
    expect tab.texts(css(".curve .day")) == ["Feb 8", "Feb 13", "Feb 18", "Feb 23", "Feb 28"]
    expect tab.attribute(css(".curve polyline"), "points")
      == "0.0,16.7 70.0,80.7 85.0,82.7 100.0,83.3"
    expect percent(tab, ".curve .weight:nth-of-type(2)", "y") == "83.3"
    expect percent(tab, ".curve .day:nth-last-of-type(2)", "x") == "75.0"

    // The close-up runs from 698 g to 710 g, and its band from 700 g to 702 g.
    expect tab.attribute(css(".close-up polyline"), "points") == "0.0,16.7 50.0,66.7 100.0,83.3"
    expect percent(tab, ".close-up .band", "y") == "66.7"
      and percent(tab, ".close-up .band", "height") == "16.7"
    middle = `.close-up [data-tip="702 g on Feb 25"]`
    expect percent(tab, middle, "cx") == "50.0" and percent(tab, middle, "cy") == "66.7"
  })
}

fn percent(tab: BrowserTab, selector: Str, attribute: Str) -> Text? {
  written = try tab.attribute(css(selector), attribute)
  (try (try written.strip_suffix("%")).to_float()).to_fixed(1)
}

test "a slipped digit is questioned, and a wrong weight or day is explained" with test_tabs {
  play(() => {
    ann = student("Ann")
    weigh(ann, add_bundle(ann, "Rungs"), [900.0])
    tab = ann.open_tab("/bundles/1")
    expect tab.texts(css(".verdict > p"))
      == ["It has 1 of the three weighings that it takes to tell."]
    tab.type("Weight of No. 1", "88")
    tab.click("Save weight of No. 1")
    expect tab.is_visible("No. 1 weighed 900 g on Feb 28.")
    tab.click("Let me check")
    expect tab.value("Weight of No. 1") == "88"

    tab.type("Weight of No. 1", "0")
    tab.click("Save weight of No. 1")
    expect tab.is_visible("Enter a weight from 0.1 to 100,000 grams.")
    tab.type("Weight of No. 1", "880")
    tab.type("Day weighed", "2027-03-02")
    tab.click("Save weight of No. 1")
    expect tab.is_visible("That day hasn't come yet.") and weights_of(ann, 1) == ["900.0"]
  })
}

test "a weight is compared with the one just before its day, and can be saved anyway"
    with test_tabs {
  play(() => {
    ann = student("Ann")
    weigh(ann, add_bundle(ann, "Rungs"), [1000.0, 800.0, 700.0])
    tab = ann.open_tab("/bundles/1")
    tab.type("Day weighed", "2027-02-26")
    tab.type("Weight of No. 1", "900")
    tab.click("Save weight of No. 1")
    expect tab.is_visible("No. 1 weighed 800 g on Feb 25.")
    tab.click("Yes, save it")
    expect weights_of(ann, 1) == ["1000.0", "800.0", "900.0", "700.0"]
  })
}

test "a slipped digit in a correction is questioned too" with test_tabs {
  play(() => {
    ann = student("Ann")
    weigh(ann, add_bundle(ann, "Rungs"), [900.0, 800.0])
    tab = ann.open_tab("/bundles/1")
    tab.click("Correct Feb 28, 2027")
    tab.type("Weight in grams", "8100")
    tab.click("Correct it")
    expect weights_of(ann, 1) == ["900.0", "800.0"]
    expect tab.is_visible("No. 1 weighed 900 g on Feb 25.")

    tab.click("Let me check")
    expect tab.value("Weight in grams") == "8100"
    tab.type("Weight in grams", "810")
    tab.click("Correct it")
    expect weights_of(ann, 1) == ["900.0", "810.0"]
  })
}

test "a correction that waits on that question doesn't overwrite one that's made meanwhile"
    with test_tabs {
  play(() => {
    ann = student("Ann")
    weigh(ann, add_bundle(ann, "Rungs"), [900.0, 800.0])
    tab = ann.open_tab("/bundles/1")
    tab.click("Correct Feb 28, 2027")
    tab.type("Weight in grams", "500")
    tab.click("Correct it")
    _ = chairmaker().send(Server.weighings.correct(1, february(28), Edit.of(800.0, 810.0)))
    wait(5s)
    tab.click("Yes, save it")
    expect weights_of(ann, 1) == ["900.0", "810.0"]
  })
}

type WayIn = on_today | on_its_screen | as_correction

test "every way to enter a weight asks just when it's over a tenth more or a third less"
    with test_tabs {
  play(() => {
    ann = student("Ann")
    weigh(ann, add_bundle(ann, "Rungs"), [1500.0, 900.0], last_day: 25)
    way = each(WayIn.on_today, WayIn.on_its_screen, WayIn.as_correction)
    (typed, should_ask) = each(("990.0", false), ("990.1", true), ("600.0", false), ("599.9", true))
    if way is :as_correction { weigh(ann, 1, [80.0]) }
    tab = ann.open_tab(if way is :on_today { "/" } else { "/bundles/1" })
    if way is :as_correction {
      tab.click("Correct Feb 28, 2027")
      tab.type("Weight in grams", typed)
      tab.click("Correct it")
    } else {
      tab.type("Weight of No. 1", typed)
      tab.click("Save weight of No. 1")
    }

    expect tab.is_visible("No. 1 weighed 900 g on Feb 25.") == should_ask
    if should_ask {
      expect not weights_of(ann, 1).has(typed)
      tab.click("Yes, save it")
    }

    expect weights_of(ann, 1) == ["1500.0", "900.0", Text(typed)]
  })
}

test "a student corrects one weighing and erases another, and others can only look" with test_tabs {
  play(() => {
    ann = student("Ann")
    weigh(ann, add_bundle(ann, "Rungs"), [900.0, 800.0])
    onlooker = student("Bo").open_tab("/bundles/1")
    expect onlooker.is_visible("−100 g") and not onlooker.is_visible("Correct Feb 25, 2027")
    expect not onlooker.is_visible("Weight of No. 1")

    tab = ann.open_tab("/bundles/1")
    tab.click("Correct Feb 25, 2027")
    tab.type("Weight in grams", "890")
    tab.click("Correct it")
    tab.click("Correct Feb 28, 2027")
    tab.click("Erase it")
    expect weights_of(ann, 1) == ["890.0"]
  })
}

test "a weight is saved once, whatever the network does" with test_tabs {
  play(() => {
    ann = student("Ann")
    tab = ann.open_tab("/bundles/{add_bundle(ann, "Rungs")}")
    tab.type("Weight of No. 1", "900")
    tab.set_network(each(:lost_request(1), :lost_reply(1), :repeat(5s)))
    tab.click("Save weight of No. 1")
    wait(45s)
    expect weights_of(ann, 1) == ["900.0"] and tab.value("Weight of No. 1") == ""
  })
}

test "a phone that wakes with no signal doesn't save a weight under the day that it slept"
    with test_tabs {
  play(() => {
    ann = student("Ann")
    rungs = add_bundle(ann, "Rungs")
    tab = ann.open_tab("/")
    tab.hide()
    tab.set_network(:offline)
    move_clock(72h)
    tab.show()
    tab.type("Weight of No. 1", "700")
    tab.click("Save weight of No. 1")
    tab.set_network(:ok)
    wait(40s)
    expect not days_of(ann, rungs).has("2027-03-01")
    expect tab.is_visible("The day has changed. Check the date, and save it again.")
  })
}

test "a weight with no day chosen is saved for the workshop's today, however far behind the screen is"
    with test_tabs {
  play(() => {
    (ann, maker) = (student("Ann"), chairmaker())
    rungs = add_bundle(ann, "Rungs")
    tab = ann.open_tab(each("/", "/bundles/1"))
    tab.hide()
    tab.set_network(:offline)
    (slept, zone, today) = each(
      (14h, "UTC", "2027-03-01"),
      (15h, "UTC", "2027-03-02"),
      (72h, "UTC", "2027-03-04"),
      (2h, "Pacific/Kiritimati", "2027-03-02"),
      (0h, "Pacific/Honolulu", "2027-02-28"),
    )
    move_clock(slept)
    change_settings(maker, zone: zone)
    tab.show()
    tab.type("Weight of No. 1", "700")
    tab.click("Save weight of No. 1")
    tab.set_network(:ok)
    wait(40s)

    // If it's refused, what was typed has to be there for a second press.
    if days_of(ann, rungs).is_empty() { tab.click("Save weight of No. 1") }
    expect days_of(ann, rungs) == [Text(today)] and weights_of(ann, rungs) == ["700.0"]
  })
}

fn days_of(client: TestClient, number: Int) -> List<Text> {
  client.send(Server.bundles.one(number)).weighings.map(it => "{it.day}")
}
