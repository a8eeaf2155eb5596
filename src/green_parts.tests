// Parts that go in green. A scene starts on March 1, 2027.
import test_tabs { css }
import server/scenarios { TestClient, kill, start }
import ../share/cutting { CuttingList, Line, green, ladderback }
import ../share/drying { february }
import ./bundles
import ./chairs
import ./claims
import ./helpers {
  add_bundle, add_chair, add_dry_bundle, chairmaker, join_chair, ready_stool, set_list, set_pieces,
  student, weigh, weighing_call,
}
import ./main { play }

with scenarios, test_tabs

fn readiness_shown(client: TestClient, id: Str) -> Text {
  client.open_tab("/chairs/{id}").texts(css(".readiness")).join("")
}

fn on_today(client: TestClient) -> List<Text> { client.open_tab("/").texts(css(".bundle-name")) }

fn verdict_shown(client: TestClient, number: Int) -> List<Text> {
  client.open_tab("/bundles/{number}").texts(css(".verdict > :is(.badge, p)"))
}

test "a ladderback's legs are never weighed, hold it up only while they're listed dry, and go in green" {
  play(() => {
    ann = student("Ann")
    tab = ann.open_tab("/chairs")
    tab.click("Start a chair")
    tab.type("Name", "Ladderback")
    tab.click("Start it")
    [started] = ann.send(Server.chairs.list()) else panic("there's one")
    expect started.details.list == ladderback()
    chair = started.id

    _ = (
      add_dry_bundle(ann, "Rungs"),
      add_bundle(ann, "Legs", :legs, 3),
      add_dry_bundle(ann, "Slats", :slats, 3),
    )
    for number in 1..=3 { ann.send(Server.claims.add(chair, number)) }
    expect readiness_shown(ann, chair) == "Still needs 4 rungs and 1 leg." and on_today(ann) == []
    expect ann.open_tab("/chairs/{chair}").texts(css(".cutting-list dd"))
      == ["8 of 12", "Listed as dry", "3 of 4", "Listed as green", "3 of 3", "Listed as dry"]
    expect verdict_shown(ann, 2) == ["Goes in green", "It needs no weighing."]

    set_pieces(ann, 2, 4)
    weigh(ann, add_bundle(ann, "More rungs", pieces: 4), [201.0, 200.5], last_day: 25)
    ann.send(Server.claims.add(chair, 4))
    expect readiness_shown(ann, chair) == "Held up by No. 4 More rungs."
    weigh(ann, 4, [200.0])
    expect readiness_shown(ann, chair) == "Nothing is holding it up."
    expect ann.open_tab("/chairs").texts(css(".chair-card small"))
      == ["Ann · 3 of 4 bundles dry, 1 green"]

    set_list(ann, chair, ladderback(legs: :dry))
    expect readiness_shown(ann, chair) == "Held up by No. 2 Legs."
    expect ann.open_tab("/").texts(css(".to-weigh :is(.bundle-name, .badge)"))
      == ["No. 2 Legs", "Not weighed"]

    set_list(ann, chair, ladderback())
    join_chair(ann, chair)
    bench = add_chair(ann, "Bench")
    expect_built_green(ann, chair, bench)
    kill()
    start([])
    expect_built_green(ann, chair, bench)
  })
}

fn expect_built_green(ann: TestClient, chair: Str, other_chair: Str) {
  expect ann.open_tab("/bundles").texts(css("tbody .badge"))
    == ["Built in", "Built in", "Built in green", "Built in"]
  expect verdict_shown(ann, 2) == ["Built in green", "It didn't have to dry first."]
  expect ann.send(Server.bundles.one(2)).stage is :unweighed
  expect on_today(ann) == [] and on_today(chairmaker()) == []
  for call in [
    weighing_call(2, february(28), 900.0),
    Server.claims.release(chair, 2),
    Server.claims.add(other_chair, 2),
  ] {
    expect ann.send(call) fails e and e.message == "No. 2 is already built into Ladderback."
  }
}

test "a part that isn't listed must be dry, until it's listed as green" {
  play(() => {
    ann = student("Ann")
    stool = ready_stool(ann)
    weigh(ann, add_bundle(ann, "Arms", :arms, 3), [990.0, 900.0, 850.0])
    ann.send(Server.claims.add(stool, 2))
    expect readiness_shown(ann, stool) == "Held up by No. 2 Arms."

    set_list(ann, stool, CuttingList { arms: green })
    join_chair(ann, stool)
    [_, arms] = ann.send(Server.bundles.list()) else panic("no bundle is made")
    expect arms.is_built and arms.details.pieces == 3 and arms.stage is :drying
  })
}

test "a green part's bundle can be weighed and called dry, and has no warnings until that ends" {
  play(() => {
    ann = student("Ann")
    stool = add_chair(ann, "Stool", CuttingList { legs: green })
    ann.send(Server.claims.add(stool, add_bundle(ann, "Legs", :legs)))
    weigh(ann, 1, [701.0, 700.0], last_day: 4)
    expect on_today(ann) == [] and on_today(student("Bo")) == []
    weigh(ann, 1, [700.0], last_day: 7)
    expect verdict_shown(ann, 1) == [
      "Goes in green",
      "Dry",
      "Its last three weighings are 1 g apart, within the 2 g tolerance.",
    ]

    warnings = css(".claimed .warning")
    expect ann.open_tab("/chairs/{stool}").texts(warnings) == []
    set_list(ann, stool, CuttingList { legs: Line {} })
    expect ann.open_tab("/chairs/{stool}").texts(warnings)
      == ["Log altered", "Last weighed 22 days ago"]

    set_list(ann, stool, CuttingList { legs: green })
    ann.send(Server.claims.add(stool, add_dry_bundle(ann, "Rungs")))
    join_chair(ann, stool)
    expect verdict_shown(ann, 1)[0] == "Built in"
  })
}

test "a green part's bundle isn't coming up on Today until it's released" {
  play(() => {
    ann = student("Ann")
    stool = add_chair(ann, "Stool", CuttingList { legs: green })
    ann.send(Server.claims.add(stool, add_bundle(ann, "Legs", :legs)))
    weigh(ann, 1, [900.0])
    expect on_today(ann) == []
    ann.send(Server.claims.release(stool, 1))
    expect ann.open_tab("/").texts(css(".coming-up :is(.bundle-name, .badge)"))
      == ["No. 1 Legs", "Drying"]
  })
}
