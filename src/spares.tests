// What a joining builds in, releases and leaves spare. A scene starts on March 1, 2027.
import calls { Edit }
import tasks
import test_tabs { css }
import server/scenarios { TestClient, becomes_true, kill, move_clock, start, wait }
import ../share/cutting { CuttingList, Line, rungs_only }
import ./agenda
import ./bundles
import ./chairs
import ./claims
import ./helpers {
  add_bundle, add_chair, add_dry_bundle, ash, chairmaker, dry_rungs, enter_weight, erase_all,
  join_chair, joining_call, question_asked, set_pieces, stool_with, student, weigh,
}
import ./main { play, race_rounds }
import ./weighings

with scenarios

// Each bundle, as in "2: Ann's 4 rungs, dry, built".
fn rack(client: TestClient) -> List<Text> {
  client.send(Server.bundles.list()).map(it => {
    place = if it.is_built { "built" } else if it.chair is none { "free" } else { "claimed" }
    "{it.number}: {it.owner}'s {it.details.part.counted(it.details.pieces)}, {it.stage.name}, {place}"
  })
}

test "a joining takes its count from the lowest tags, divides one bundle and releases the rest" {
  play(() => {
    ann = student("Ann")
    _ = (dry_rungs(ann, 8), dry_rungs(ann, 10), dry_rungs(ann, 6))
    noted = bundles.Details { ..ash("Side rungs", pieces: 10), wood: "Oak", note: "By the stove" }
    _ = chairmaker().send(Server.bundles.update(2, Edit.of(ash("Rungs", pieces: 10), noted)))
    (third, log) = (ann.send(Server.bundles.one(3)), ann.send(Server.weighings.log(2)))
    joining = joining_call(ann, stool_with(ann, [3, 2, 1]))

    // If it's sent again, it makes no more spares, and gives the same number.
    same_call = ann.with_header("idempotency-key", "k1")
    expect same_call.send(joining).map(it => it.number) == [4]
    kill()
    start([])
    expect same_call.send(joining).map(it => it.number) == [4]
    expect rack(ann) == [
      "1: Ann's 8 rungs, dry, built",
      "2: Ann's 4 rungs, dry, built",
      "3: Ann's 6 rungs, dry, free",
      "4: Ann's 6 rungs, unweighed, free",
    ]

    [_, divided, released, spares] = ann.send(Server.bundles.list()) else panic("there are four")
    expect released == third and ann.send(Server.weighings.log(2)) == log
    expect divided.details.note == "By the stove" and divided.spares?.number == 4
    expect spares.details == bundles.Details { ..noted, pieces: 6, note: "" }
      and spares.spare_of == 2
    expect ann.send(Server.weighings.log(4)).is_empty()
    expect ann.send(Server.agenda.for_today()).to_weigh.map(it => it.bundle.number) == [4]
  })
}

test "spares are numbered in the order of their tags, and have to be weighed before they're dry" {
  play(() => {
    ann = student("Ann")
    list = CuttingList { ..rungs_only(12), legs: Line { count: 4, moisture: :green } }
    chair = add_chair(ann, "Carver", list)
    _ = (add_bundle(ann, "Legs", :legs, 5), dry_rungs(ann, 24))
    for number in [2, 1] { ann.send(Server.claims.add(chair, number)) }
    join_chair(ann, chair)
    expect rack(ann) == [
      "1: Ann's 4 legs, unweighed, built",
      "2: Ann's 12 rungs, dry, built",
      "3: Ann's 1 leg, unweighed, free",
      "4: Ann's 12 rungs, unweighed, free",
    ]

    stool = stool_with(ann, [4])
    weigh(ann, 4, [301.0, 300.5], last_day: 25)
    expect ann.send(Server.chairs.one(stool)).holdup?.number == 4
    weigh(ann, 4, [300.0])
    join_chair(ann, stool)
    expect rack(ann)[3..] == ["4: Ann's 12 rungs, dry, built"]
  })
}

test "only the chairmaker's joining divides someone else's bundle, and the spares stay theirs" {
  play(() => {
    (ann, bo) = (student("Ann"), student("Bo"))
    stool = stool_with(ann, [dry_rungs(bo, 14)], claimed_by: chairmaker())
    expect join_chair(ann, stool) fails e
      and e.message
        == "Joining it would divide No. 1, which isn't your bundle. The chairmaker can join it."
    expect rack(ann) == ["1: Bo's 14 rungs, dry, claimed"]
    expect ann.send(Server.chairs.one(stool)).status is :ready

    join_chair(chairmaker(), stool)
    expect rack(ann) == ["1: Bo's 12 rungs, dry, built", "2: Bo's 2 rungs, unweighed, free"]
    expect bo.send(Server.claims.free_bundles()).map(it => it.number) == [2]
  })
}

test "a student builds in someone else's bundle whole, but doesn't release one" {
  play(() => {
    (ann, bo) = (student("Ann"), student("Bo"))
    join_chair(ann, stool_with(ann, [dry_rungs(bo, 12)], claimed_by: chairmaker()))
    stool = stool_with(ann, [dry_rungs(ann, 13), dry_rungs(bo, 1)], claimed_by: chairmaker())
    expect join_chair(ann, stool) fails e
      and e.message.starts_with("Joining it would release No. 3,")
    expect rack(ann) == [
      "1: Bo's 12 rungs, dry, built",
      "2: Ann's 13 rungs, dry, claimed",
      "3: Bo's 1 rung, dry, claimed",
    ]
    expect add_bundle(ann, "Rungs") == 4
  })
}

test "a student's spares can't take them past 1,000 bundles, but the chairmaker's joining can" {
  set_time_limit(5m)
  play(() => {
    ann = student("Ann")
    carver = add_chair(ann, "Carver", CuttingList { ..rungs_only(12), legs: Line { count: 4 } })
    for number in [dry_rungs(ann, 13), add_dry_bundle(ann, "Legs", :legs)] {
      ann.send(Server.claims.add(carver, number))
    }

    (stool, exact) = (stool_with(ann, [dry_rungs(ann, 13)]), stool_with(ann, [dry_rungs(ann, 12)]))
    for _ in 5..=999 { _ = add_bundle(ann, "Rungs") }
    expect join_chair(ann, carver) fails e
      and e.message == "Its spares would take you past 1,000 bundles. The chairmaker can join it."

    join_chair(ann, stool)
    join_chair(chairmaker(), carver)
    join_chair(ann, exact)
    expect ann.send(Server.bundles.list()).count(it => it.owner == "Ann") == 1002
  })
}

test "a joining is refused if a bundle's pieces have changed since it was seen" {
  play(() => {
    ann = student("Ann")
    joining =
      joining_call(ann, stool_with(ann, [dry_rungs(ann, 8), dry_rungs(ann, 10), dry_rungs(ann, 6)]))
    set_pieces(ann, each(1, 2, 3), 5)
    expect ann.send(joining) fails e and e.code == "changed_elsewhere"
    expect not rack(ann).any(it => it.ends_with("built")) and rack(ann).size == 3
  })
}

test "if two joinings race a recount and a new bundle, no piece or number is lost or doubled" {
  set_time_limit(2m)
  play(() => {
    (ann, maker) = (student("Ann"), chairmaker())
    numbers = List.filled_by(race_rounds(), _ => dry_rungs(ann, 14))
    stools = numbers.map(number => stool_with(ann, [number]))
    joined = simulate(only: [], () => {
      List.filled_by(
        stools.size,
        round => one_wins(ann, maker, stools[round], numbers[round], round),
      )
    })

    // Each round adds 8 pieces, and one more if the recount wins.
    expect ann.send(Server.bundles.list()).sum(it => it.details.pieces)
      == 22 * joined.size + joined.count(it => not it)
    expect joined.size == 1 or (joined.has(true) and joined.has(false))
  })
}

// Returns true if it was a joining that won.
fn one_wins(ann: TestClient, maker: TestClient, stool: Str, rungs: Int, round: Int) -> Bool {
  recount = Edit.of(ash("Rungs", pieces: 14), ash("Rungs", pieces: 15))
  racing = [
    ann.new_call(joining_call(ann, stool)),
    maker.new_call(joining_call(maker, stool)),
    maker.new_call(Server.bundles.update(rungs, recount)),
    ann.new_call(Server.bundles.add(ash("More"))),
  ]
  statuses = tasks.map_index(4, i => racing[(i + round) % 4].send().status())
  expect statuses.count(it => it == 200) == 2 and statuses.all(it => it < 500)
  bundle = ann.send(Server.bundles.one(rungs))
  expect (bundle.details.pieces, bundle.spares?.pieces)
    == if bundle.is_built { (12, some(2)) } else { (15, none) }
  bundle.is_built
}

// ## Through the page

// The question's lists, up to its warnings.
fn lists_asked(tab: test_tabs.BrowserTab) -> List<Text> {
  var lists = question_asked(tab)
  lists.truncate(lists.find("Warnings") else lists.size)
  lists
}

// Opens the screen of Ann's stool, whose bundles of 8, 10 and 6 rungs were each weighed on time.
fn stool_with_no_warnings() -> test_tabs.BrowserTab {
  ann = student("Ann")
  numbers = [8, 10, 6].map(pieces => add_bundle(ann, "Rungs", :rungs, pieces))
  for _ in 1..=3 {
    move_clock(24h)
    for number in numbers { enter_weight(ann, number, 700.0) }
  }

  ann.open_tab("/chairs/{stool_with(ann, numbers.reversed())}")
}

test "the question says what's built in, released and spare, and the answer gives the new tag"
    with test_tabs {
  play(() => {
    tab = stool_with_no_warnings()
    expect tab.is_visible("24 of 12")
    expect question_asked(tab) == [
      "Built in", "No. 1 Rungs", "4 of the 10 pieces of No. 2 Rungs",
      "Released", "No. 3 Rungs",
      "Spare", "6 rungs from No. 2",
    ]

    tab.set_network(each(:ok, :lost_reply(1)))
    tab.click("Yes, it's joined")
    wait(1m)
    expect tab.is_visible("Write No. 4 on a new tag for the 6 rungs from No. 2.")
    expect tab.is_visible("12 of 12")
      and tab.texts(css(".claimed .muted")) == [
        "Ash rungs · 8 pieces · Ann",
        "Ash rungs · 4 of 10 pieces built in · Ann · 6 spare in No. 4",
      ]

    tab.click("No. 4")
    expect tab.texts(css("hgroup p")) == ["Ash rungs · 6 pieces · Ann · spares from No. 2"]
    tab.click("No. 2")
    expect tab.texts(css("hgroup p"))
      == ["Ash rungs · 4 of 10 pieces built in · Ann · built into Stool · 6 spare in No. 4"]
    tab.click("Today")
    expect tab.texts(css(".to-weigh :is(.bundle-name, .remark)"))
      == ["No. 4 Rungs", "Needs its first weighing"]
  })
}

test "each of several spares is named before the joining, and numbered after it" with test_tabs {
  play(() => {
    ann = student("Ann")
    list = CuttingList { ..rungs_only(12), legs: Line { count: 4, moisture: :green } }
    chair = add_chair(ann, "Carver", list)
    for number in [dry_rungs(ann, 24), add_bundle(ann, "Legs", :legs, 5)] {
      ann.send(Server.claims.add(chair, number))
    }

    tab = ann.open_tab("/chairs/{chair}")
    expect lists_asked(tab)[3..] == ["Spare", "12 rungs from No. 1", "1 leg from No. 2"]
    tab.click("Yes, it's joined")
    expect tab.is_visible(
      "Write No. 3 on a new tag for the 12 rungs from No. 1. Write No. 4 on a new tag for the 1 leg from No. 2."
    )
  })
}

test "an answer to a question that's out of date is refused, even if the screen has caught up"
    with test_tabs {
  play(() => {
    (ann, maker) = (student("Ann"), chairmaker())
    tab = ann.open_tab("/chairs/{stool_with(ann, [dry_rungs(ann, 14)])}")
    expect set_pieces(ann, 1, 15) fails e and e.field == "pieces"
    expect lists_asked(tab)[2..] == ["Spare", "2 rungs from No. 1"]
    set_pieces(maker, 1, 15)
    if each(false, true) {
      expect becomes_true(5s, () => tab.screen().contains("15 of 12"))
    }

    tab.click("Yes, it's joined")
    expect tab.screen().contains("It wasn't joined, because")
      and rack(ann) == ["1: Ann's 15 rungs, dry, claimed"]
    expect lists_asked(tab)[2..] == ["Spare", "3 rungs from No. 1"]
    tab.click("Cancel")

    set_pieces(ann, 1, 11)
    expect becomes_true(5s, () => tab.is_visible("Still needs 1 rung."))
    erase_all(ann, 1)
    expect set_pieces(ann, 1, 12) fails e and e.field == "pieces"
    expect add_bundle(ann, "Rungs") == 2
  })
}

test "a student is told why they can't join a chair with someone else's spares" with test_tabs {
  play(() => {
    ann = student("Ann")
    stool = stool_with(ann, [dry_rungs(student("Bo"), 14)], claimed_by: chairmaker())
    tab = ann.open_tab("/chairs/{stool}")
    tab.click("Mark as joined")
    tab.click("Yes, it's joined")
    expect tab.is_visible("Ready to join")
      and tab.screen().contains("Joining it would divide No. 1, which isn't your bundle.")
  })
}

test "the notice comes even if they've left the chair's screen before the reply" with test_tabs {
  play(() => {
    ann = student("Ann")
    tab = ann.open_tab("/chairs/{stool_with(ann, [dry_rungs(ann, 14)])}")
    tab.click("Mark as joined")
    tab.set_network(:late_request(5s))
    tab.click("Yes, it's joined")
    tab.click("Rack")
    wait(1m)
    expect tab.is_visible("Write No. 2 on a new tag for the 2 rungs from No. 1.")
  })
}

test "on a phone, the notice covers no buttons, and stays until it's dismissed" with test_tabs {
  play(() => {
    tab = stool_with_no_warnings()
    tab.resize(390, 800)
    tab.click("Mark as joined")
    tab.click("Yes, it's joined")
    words = "Write No. 4 on a new tag for the 6 rungs from No. 2."
    expect tab.is_visible(words) and not covers(tab, ".shell > header a")

    tab.click("Chairs")
    tab.click("Start a chair")
    expect tab.count(css("dialog button")) == 2 and not covers(tab, "dialog button")
    tab.click("Cancel")
    expect tab.is_visible(words)
    tab.click("Today")
    expect tab.count(css("form button")) == 1 and not covers(tab, "form button")
    tab.click("Dismiss")
    expect not tab.is_visible(words)
  })
}

fn covers(tab: test_tabs.BrowserTab, selector: Str) -> Bool {
  notice = tab.bounding_box(css(".tag-notices"))
  tab.bounding_boxes(css(selector)).any(it => it.overlaps(notice))
}

test "a notice is brought into sight, and doesn't replace an earlier one" with test_tabs {
  play(() => {
    ann = student("Ann")
    for name in ["Stool", "Bench"] {
      chair = add_chair(ann, name, rungs_only(12))
      ann.send(Server.claims.add(chair, dry_rungs(ann, 14)))
    }

    tab = ann.open_tab("/")
    tab.resize(390, 400)
    for name in ["Stool", "Bench"] {
      tab.click("Chairs")
      tab.click(name)
      tab.click("Mark as joined")
      tab.click("Yes, it's joined")
      expect 0.0 < tab.bounding_box(css(".tag-notices")).y < 200.0
        and not covers(tab, ".shell > header a")
    }

    second = "Write No. 4 on a new tag for the 2 rungs from No. 2."
    tab.click(css(".tag-notices > :first-child button"))
    expect tab.texts(css(".tag-notices span")) == [Text(second)]
  })
}
