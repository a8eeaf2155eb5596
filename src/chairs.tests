import test_tabs { css }
import server/scenarios { TestClient, wait }
import ../share/cutting { CuttingList, Line }
import ./helpers {
  add_bundle, add_chair, add_dry_bundle, chairmaker, join_chair, ready_stool, seen_plan, student,
  weigh,
}
import ./main { play }

with scenarios

test "only its owner or the chairmaker edits or removes a chair" {
  play(() => {
    (stool, bo, maker) = (add_chair(student("Ann"), "Stool"), student("Bo"), chairmaker())
    renaming = Server.chairs.update(
      stool,
      Edit.of(
        Details { name: "Stool", list: CuttingList {} },
        Details { name: "Bench", list: CuttingList {} },
      ),
    )
    expect bo.send(renaming) fails e and e.message.starts_with("That isn't your chair.")
    expect bo.send(Server.chairs.remove(seen_plan(bo, stool))) fails e and e.kind is :forbidden

    _ = maker.send(renaming)
    maker.send(Server.chairs.remove(seen_plan(maker, stool)))
    expect bo.send(Server.chairs.list()).is_empty()
  })
}

test "removing a chair frees its bundles, unless one is someone else's" {
  play(() => {
    (ann, bo) = (student("Ann"), student("Bo"))
    (stool, anns, bos) =
      (add_chair(ann, "Stool"), add_bundle(ann, "Rungs"), add_bundle(bo, "Spares"))
    for number in [anns, bos] { chairmaker().send(Server.claims.add(stool, number)) }
    expect ann.send(Server.chairs.remove(seen_plan(ann, stool))) fails e
      and e.message.starts_with("No. 2 isn't your bundle.")
    expect ann.send(Server.chairs.one(stool)).bundles.size == 2

    bo.send(Server.claims.release(stool, bos))
    ann.send(Server.chairs.remove(seen_plan(ann, stool)))
    expect ann.send(Server.bundles.one(anns)).chair is none
  })
}

test "a chair isn't removed if it has gained a bundle since it was seen" {
  play(() => {
    ann = student("Ann")
    stool = add_chair(ann, "Stool")
    removing = Server.chairs.remove(seen_plan(ann, stool))
    ann.send(Server.claims.add(stool, add_bundle(ann, "Rungs")))
    expect chairmaker().send(removing) fails e and e.code == "changed_elsewhere"
  })
}

// ## Through the page

test "each chair's card shows its readiness, and names the bundle holding it up" with test_tabs {
  play(() => {
    (ann, bo) = (student("Ann"), student("Bo"))
    ladderback = add_chair(ann, "Ladderback", cutting.uncounted([:legs, :slats]))
    ann.send(Server.claims.add(ladderback, add_dry_bundle(ann, "Posts", :legs)))
    for label in ["Side rungs", "Front rungs"] {
      ann.send(Server.claims.add(ladderback, add_bundle(ann, label)))
    }

    weigh(ann, 2, [705.0, 701.0, 700.0])
    weigh(ann, 3, [400.0, 380.0, 370.0])
    join_chair(ann, ready_stool(ann))
    _ = ready_stool(bo)

    tab = bo.open_tab("/chairs")
    expect tab.texts(css(".chair-card .badge")) == ["Ready to join", "Waiting", "Joined"]
    expect tab.texts(css(".chair-card small"))
      == ["Bo · 1 of 1 bundle dry", "Ann · 1 of 3 bundles dry", "Ann · 1 of 1 bundle dry"]
    expect tab.texts(css(".readiness")) == [
      "Nothing is holding it up.",
      "Held up by No. 3 Front rungs and 1 more. Still needs slats.",
      "Put together on Mar 1, 2027.",
    ]

    drawn = [".rungs.stage-drying", ".legs.stage-dry", ".slats.missing"]
    expect drawn.all(part => tab.count(css("section:nth-of-type(2) {part}")) > 0)
    expect tab.count(css(".arms, .spindles")) == 0
    expect tab.count(css("section:nth-of-type(1) .slats")) == 0
  })
}

test "finished chairs are listed newest first, and an empty group isn't shown" with test_tabs {
  play(() => {
    ann = student("Ann")
    for name in ["Stool", "Bench"] {
      chair = add_chair(ann, name, cutting.rungs_only(12))
      ann.send(Server.claims.add(chair, add_dry_bundle(ann, "Rungs", :rungs, 12)))
      join_chair(ann, chair)
    }

    expect ann.open_tab("/chairs").texts(css("main :is(h2, h3)")) == ["Finished", "Bench", "Stool"]
  })
}

test "a student starts a chair, and chooses the parts that it waits for" with test_tabs {
  play(() => {
    tab = student("Ann").open_tab("/chairs")
    expect tab.is_visible("No chairs yet. Start one, and claim bundles for it.")
    tab.click("Start a chair")
    tab.type("Name", "Carver")
    tab.click("Legs")
    tab.click("Arms")
    tab.click("Start it")
    expect tab.texts(css(".readiness")) == ["Still needs 12 rungs, 3 slats, and arms."]
    expect tab.count(css(".arms.missing")) == 1 and tab.count(css(".legs.untracked")) == 2
  })
}

test "a student changes a chair's parts, and then removes it" with test_tabs {
  play(() => {
    ann = student("Ann")
    tab = ann.open_tab("/chairs/{ready_stool(ann)}")
    tab.click("Edit")
    tab.click("Seat")
    tab.click("Save changes")
    expect tab.texts(css(".readiness")) == ["Still needs a seat."]

    tab.click("Remove")
    tab.click("Cancel")
    wait(5s)
    expect ann.send(Server.chairs.list()).size == 1

    tab.click("Remove")
    tab.click("Remove it")
    expect tab.address() == "/chairs" and tab.count(css(".chair-card")) == 0
  })
}

test "a chair counts its pieces, and says how many it lacks" with test_tabs {
  play(() => {
    ann = student("Ann")
    list = CuttingList { rungs: Line { count: 12 }, legs: Line { count: 4 }, seat: Line {} }
    chair = add_chair(ann, "Carver", list)
    for (part, pieces) in [(Part.rungs, 5), (Part.legs, 3), (Part.rungs, 3), (Part.arms, 9)] {
      ann.send(Server.claims.add(chair, add_dry_bundle(ann, "Parts", part, pieces)))
    }

    tab = ann.open_tab("/chairs/{chair}")
    expect tab.texts(css(".cutting-list :is(dt, dd:first-of-type)"))
      == ["Rungs", "8 of 12", "Legs", "3 of 4", "Seat", "0 pieces"]
    for address in ["/chairs/{chair}", "/chairs", "/"] {
      expect ann.open_tab(address).texts(css(".readiness"))
        == ["Still needs 4 rungs, 1 leg, and a seat."]
    }

    expect join_chair(ann, chair) fails e
      and e.message
        == "It can't be joined yet, because it still needs 4 rungs and 1 leg, and it has no seat."

    tab.click("Edit")
    tab.type("Count of rungs", "7")
    tab.type("Count of legs", "")
    tab.click("Seat")
    tab.click("Save changes")
    expect tab.texts(css(".cutting-list dd:first-of-type")) == ["8 of 7", "3 pieces"]
    expect tab.is_visible("Ready to join")
  })
}

// Sends a list that the page's own types might not hold.
fn status_of_adding(client: TestClient, list: Str) -> Int {
  client.post("/_calls/chairs/add", "\{\"details\":\{\"name\":\"Stool\",\"list\":{list}}}").status()
}

test "counts of 0 and 1,000 are refused, and so are green rungs, even from the chairmaker"
    with test_tabs {
  play(() => {
    (maker, count) = (chairmaker(), each(0, 1000))
    expect status_of_adding(maker, "\{\"rungs\":\{\"count\":{count}}}") == 400
    expect status_of_adding(maker, "\{\"legs\":\{\"count\":{count}}}") == 400
    expect status_of_adding(maker, `{"rungs":{"moisture":"green"}}`) == 400
    expect status_of_adding(maker, `{"rungs":{"count":1},"legs":{"count":999,"moisture":"green"}}`)
      == 200

    tab = maker.open_tab("/chairs")
    tab.click("Start a chair")
    tab.type("Name", "Carver")
    tab.type("Count of slats", "{count}")
    tab.click("Start it")
    expect tab.is_visible("Enter a count from 1 to 999, or leave it blank.")
    expect maker.send(Server.chairs.list()).size == 1
  })
}
