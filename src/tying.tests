// Tying one bundle into another. A scene starts on March 1, 2027.
import calls { Edit }
import tasks
import test_tabs { BrowserTab, css, role }
import server/scenarios { TestClient, becomes_true, kill, start, wait }
import ../share/cutting { CuttingList, Line, rungs_only }
import ../share/drying { february }
import ./agenda
import ./bundles { Details }
import ./chairs
import ./claims
import ./helpers {
  add_bundle, add_chair, add_dry_bundle, ash, ask, chairmaker, edit_details, erase_all, join_chair,
  pick, ready_stool, set_pieces, student, tie_bundle, weigh, weighing_call,
}
import ./main { play, race_rounds }
import ./weighings

with scenarios

// The answer to a question about the two as they are now, even if it would never have been asked.
fn tying_call(client: TestClient, number: Int, into: Int) -> calls.ExportCall<()> {
  [emptied, kept] =
    [number, into].map(it => client.send(Server.bundles.one(it))) else panic("there are two")
  Server.tying.tie(Seen.of(Tying {
    emptied: contents_shown(emptied),
    kept: contents_shown(kept),
    weighings: emptied.weighings,
  }))
}

fn contents_shown(bundle: bundles.Bundle) -> Contents {
  Details { part, wood, pieces, .. } = bundle.details
  Contents { number: bundle.number, part, wood, pieces }
}

// Both the question and the answer are refused with this reason, and nothing changes.
fn expect_refused(client: TestClient, number: Int, into: Int, reason: Str) {
  before = client.send(Server.bundles.list())
  expect client.send(Server.tying.propose(number, into)) fails e and e.message == reason
  expect client.send(tying_call(client, number, into)) fails e and e.message == reason
  expect client.send(Server.bundles.list()) == before
}

// Each bundle's number and pieces.
fn rack(client: TestClient) -> List<(Int, Int)> {
  client.send(Server.bundles.list()).map(it => (it.number, Int(it.details.pieces)))
}

fn add_rungs(owner: TestClient, pieces: Int, label: Str = "Rungs", wood: Str = "Ash") -> Int {
  owner.send(Server.bundles.add(Details { ..ash(label, pieces: pieces), wood }))
}

test "the bundle that's picked gains the pieces, and the other goes, once and for good" {
  play(() => {
    ann = student("Ann")
    odd_rungs = Details { ..ash("Odd rungs", pieces: 2), note: "By the stove" }
    _ = ann.send(Server.bundles.add(odd_rungs))
    _ = add_rungs(ann, 3, "Leftovers", wood: each("ash", " ASH "))
    (same_call, answer) = (ann.with_header("idempotency-key", "k1"), tying_call(ann, 2, 1))
    for _ in 1..=2 {
      same_call.send(answer)
      expect ann.send(Server.bundles.list()).map(it => (it.number, it.details))
        == [(1, Details { ..odd_rungs, pieces: 5 })]
      expect ann.send(Server.agenda.for_today()).to_weigh.map(it => it.bundle.number) == [1]
      kill()
      start([])
    }

    expect ann.send(answer) fails e and e.kind is :not_found
    expect add_bundle(ann, "Rungs") == 3
  })
}

test "a tying needs two bundles of one owner, part and wood, with up to 999 pieces between them" {
  play(() => {
    (ann, bo, maker) = (student("Ann"), student("Bo"), chairmaker())
    _ = (add_rungs(ann, 990), add_rungs(ann, 10), add_rungs(ann, 1, wood: "Oak"))
    _ = (add_bundle(ann, "Legs", :legs, 1), add_rungs(ann, 9), add_rungs(bo, 1))
    for client in [copy ann, copy maker] {
      expect_refused(client, 1, 1, "A bundle can't be tied into itself.")
      expect_refused(
        client,
        2,
        1,
        "No. 1 would have 1,000 pieces, and a bundle can have up to 999.",
      )
      expect_refused(client, 3, 1, "No. 3 and No. 1 don't have the same wood.")
      expect_refused(client, 4, 1, "No. 4 and No. 1 don't have the same part.")
    }

    not_yours = "isn't your bundle. Only its owner or the chairmaker can change it."
    expect_refused(maker, 6, 1, "No. 6 and No. 1 don't have the same owner.")
    expect_refused(ann, 6, 1, "No. 6 {not_yours}")
    expect_refused(bo, 6, 1, "No. 1 {not_yours}")
    expect_refused(bo, 5, 1, "No. 5 {not_yours}")

    tie_bundle(maker, 5, 1)
    expect rack(ann) == [(1, 999), (2, 10), (3, 1), (4, 1), (6, 1)]
    expect ann.send(Server.bundles.one(1)).owner == "Ann"
  })
}

test "a claimed bundle is released before it's emptied, and a built one is neither end of a tying" {
  play(() => {
    ann = student("Ann")
    stool = add_chair(ann, "Stool")
    _ = (add_rungs(ann, 2), add_rungs(ann, 3))
    ann.send(Server.claims.add(stool, 2))
    join_chair(ann, ready_stool(ann))
    for client in [copy ann, chairmaker()] {
      expect_refused(client, 2, 1, "Release No. 2 from Stool first.")
      expect_refused(client, 3, 1, "No. 3 is already built into Stool.")
      expect_refused(client, 1, 3, "No. 3 is already built into Stool.")
    }

    ann.send(Server.claims.release(stool, 2))
    tie_bundle(ann, 2, 1)
    expect rack(ann) == [(1, 5), (3, 8)]
  })
}

const weighed_already = "No. 1 has been weighed, so only the chairmaker can tie more into it. The extra pieces were never on the scale with it."

test "only the chairmaker ties pieces into a bundle that has had a weighing, and it keeps its log" {
  play(() => {
    ann = student("Ann")
    _ = (add_dry_bundle(ann, "Rungs"), add_rungs(ann, 4))
    weigh(ann, 2, [900.0])
    if each(false, true) { erase_all(ann, 1) }
    expect_refused(ann, 2, 1, weighed_already)

    (was, log) = (ann.send(Server.bundles.one(1)), ann.send(Server.weighings.log(1)))
    tie_bundle(chairmaker(), 2, 1)
    expect ann.send(Server.bundles.list())
      == [bundles.Bundle { ..was, details: ash("Rungs", pieces: 12) }]
    expect ann.send(Server.weighings.log(1)) == log
  })
}

test "an answer is refused, with the reason, if what the question rested on has changed" {
  play(() => {
    ann = student("Ann")
    _ = (add_rungs(ann, 2), add_rungs(ann, 3))
    weigh(ann, 2, [900.0])
    (answer, number) = (tying_call(ann, 2, 1), each(1, 2))
    reason: Text = match each(0..6) {
      0 => {
        edit_details(chairmaker(), number, it => { it.part = :legs })
        "No. {number}'s part has"
      }
      1 => {
        edit_details(chairmaker(), number, it => { it.wood = each("Oak", "ash") })
        "No. {number}'s wood has"
      }
      2 => {
        set_pieces(ann, number, 1)
        "No. {number}'s pieces have"
      }
      3 => {
        weigh(ann, 2, [950.0], last_day: 20)
        "No. 2's weighings have"
      }
      4 => {
        _ = ann.send(Server.weighings.correct(2, february(28), Edit.of(900.0, 901.0)))
        "No. 2's weighings have"
      }
      else => {
        erase_all(ann, 2)
        "No. 2's weighings have"
      }
    }

    before = ann.send(Server.bundles.list())
    expect ann.send(answer) fails e
      and e.message == "It wasn't tied in, because {reason} changed. Look it over, and try again."
    expect ann.send(Server.bundles.list()) == before
  })
}

test "an answer stands if only a label, a note, or the kept bundle's chair or log has changed" {
  play(() => {
    (ann, maker) = (student("Ann"), chairmaker())
    _ = (add_rungs(ann, 2), add_rungs(ann, 3))
    answer = tying_call(maker, 2, 1)
    for number in [1, 2] {
      edit_details(ann, number, it => { it = Details { ..it, label: "Pegs", note: "Split" } })
    }

    ann.send(Server.claims.add(add_chair(ann, "Stool"), 1))
    weigh(ann, 1, [900.0])
    expect ann.send(answer) fails e and e.message == weighed_already
    maker.send(answer)
    [kept] = ann.send(Server.bundles.list()) else panic("one is left")
    expect kept.details == Details { ..ash("Pegs", pieces: 5), note: "Split" }
    expect kept.chair?.name == "Stool" and kept.weighings.size == 1
  })
}

test "if tyings race each other and a weighing, no piece is lost or doubled" {
  set_time_limit(2m)
  play(() => {
    (ann, maker) = (student("Ann"), chairmaker())
    firsts = List.filled_by(race_rounds(), _ => [2, 3, 4].map(it => add_rungs(ann, it))[0])
    winners = simulate(
      only: [],
      () => List.filled_by(firsts.size, round => race_winner(ann, maker, firsts[round], round)),
    )

    expect rack(ann).sum(it => it.1) == 9 * winners.size
    expect winners.size == 1 or every it in 0..4 { winners.has(it) }
  })
}

// Bundles `first` and the next two have 2, 3 and 4 pieces. Returns which call got in first.
fn race_winner(ann: TestClient, maker: TestClient, first: Int, round: Int) -> Int {
  (second, third) = (first + 1, first + 2)
  racing = [
    ann.new_call(tying_call(ann, first, second)),
    ann.new_call(tying_call(ann, second, first)),
    maker.new_call(tying_call(maker, first, third)),
    ann.new_call(weighing_call(first, february(28), 900.0)),
  ]
  statuses = tasks.map_index(4, i => racing[(i + round) % 4].send().status())
  in_order = List.filled_by(4, i => statuses[(i - round).floor_mod(4)])
  winner = in_order.find(200) else panic("one of them gets in")
  left = rack(ann).filter(it => first <= it.0 <= third)
  match winner {
    0 => expect in_order == [200, 404, 404, 404] and left == [(second, 5), (third, 4)]
    1 => expect in_order == [404, 200, 400, 200] and left == [(first, 5), (third, 4)]
    2 => expect in_order == [404, 404, 200, 404] and left == [(second, 3), (third, 6)]
    else =>
      expect in_order == [400, 400, 400, 200] and left == [(first, 2), (second, 3), (third, 4)]
  }

  winner
}

// ## Through the page

const tie_button = "Tie into another bundle"

fn heading(tab: BrowserTab) -> List<Text> { tab.texts(css("h1, hgroup p, .note")) }

test "Ann ties her leftovers into her odd rungs, and is shown those" with test_tabs {
  play(() => {
    ann = student("Ann")
    _ = ann.send(Server.bundles.add(Details {
      ..ash("Odd rungs", pieces: 2),
      note: "By the stove",
    }))

    tab = ann.open_tab("/bundles/{add_rungs(ann, 3, "Leftovers", wood: "ash")}")
    expect ask(tab, 1) == ["Tie No. 2 into No. 1?", "No. 1 will have 5 pieces. No. 2 goes."]
    tab.click("Cancel")
    wait(5s)
    expect rack(ann) == [(1, 2), (2, 3)]

    pick(tab, 1)
    tab.click("Tie it in")
    expect tab.address() == "/bundles/1"
    for _ in 1..=2 {
      expect heading(tab) == ["No. 1 Odd rungs", "Ash rungs · 5 pieces · Ann", "By the stove"]
      for screen in ["Rack", "Today"] {
        tab.click(screen)
        expect tab.texts(css(".bundle-name")) == ["No. 1 Odd rungs"]
      }

      kill()
      start([])
      tab.visit("/bundles/1")
    }
  })
}

test "spares make up another stool's count, and the bundle they came from still names them"
    with test_tabs {
  play(() => {
    ann = student("Ann")
    [first, second] =
      List.filled_by(2, _ => add_chair(ann, "Stool", rungs_only(12))) else panic("there are two")
    ann.send(Server.claims.add(first, add_dry_bundle(ann, "Rungs", :rungs, 14)))
    join_chair(ann, first)
    ann.send(Server.claims.add(second, add_rungs(ann, 10, "More rungs")))
    (stool, shown) = (ann.open_tab("/chairs/{second}"), css(".readiness, .cutting-list dd"))
    expect stool.texts(shown)
      == ["Held up by No. 3 More rungs. Still needs 2 rungs.", "10 of 12", "Listed as dry"]

    tab = ann.open_tab("/bundles/2")
    pick(tab, 3)
    tab.click("Tie it in")
    expect heading(tab) == ["No. 3 More rungs", "Ash rungs · 12 pieces · Ann · claimed for Stool"]
    expect becomes_true(5s, () => {
      stool.texts(shown) == ["Held up by No. 3 More rungs.", "12 of 12", "Listed as dry"]
    })

    expect heading(ann.open_tab("/bundles/1"))[1]
      == "Ash rungs · 12 of 14 pieces built in · Ann · built into Stool · 2 spare in No. 2"
  })
}

test "a weighed leg is tied in with three green ones, and its weighings go" with test_tabs {
  play(() => {
    ann = student("Ann")
    list = CuttingList { ..rungs_only(12), legs: Line { count: 4, moisture: :green } }
    chair = add_chair(ann, "Carver", list)
    for number in [add_dry_bundle(ann, "Rungs", :rungs, 12), add_bundle(ann, "Legs", :legs, 3)] {
      ann.send(Server.claims.add(chair, number))
    }

    weigh(ann, add_bundle(ann, "Odd leg", :legs, 1), [900.0], last_day: 25)
    tab = ann.open_tab("/bundles/3")
    expect ask(tab, 2)[1] == "No. 2 will have 4 pieces. No. 3 goes, and 1 weighing goes with it."
    tab.click("Cancel")
    weigh(ann, 3, [880.0])
    expect ask(tab, 2)[1] == "No. 2 will have 4 pieces. No. 3 goes, and 2 weighings go with it."
    tab.click("Tie it in")
    expect heading(tab) == ["No. 2 Legs", "Ash legs · 4 pieces · Ann · claimed for Carver"]
    expect tab.is_visible("It hasn't been weighed yet.")
    expect ann.send(Server.chairs.one(chair)).status is :ready

    join_chair(ann, chair)
    expect becomes_true(5s, () => tab.is_visible("Built in green"))
    expect tab.is_visible("It was never weighed.")
  })
}

test "the bundles that are alike are offered lowest tag first, or the screen says there's none"
    with test_tabs {
  play(() => {
    (ann, bo) = (student("Ann"), student("Bo"))
    _ = (add_rungs(ann, 990), add_rungs(ann, 10), add_rungs(ann, 1, wood: "Oak"))
    _ = (add_bundle(ann, "Legs", :legs, 1), add_rungs(ann, 9), add_rungs(bo, 1))
    join_chair(ann, ready_stool(ann))
    for _ in 8..=9 { _ = add_bundle(ann, "Slats", :slats) }
    ann.send(Server.claims.add(add_chair(ann, "Bench"), add_rungs(ann, 1, "Back", wood: " ASH ")))

    tab = each(ann, chairmaker()).open_tab("/bundles/2")
    none_alike = "There's no bundle to tie it into. It would need the same owner, part and wood."
    expect not tab.is_visible(none_alike)
    tab.click(tie_button)
    expect tab.texts(role(:option)) == [
      "No. 1 Rungs 990 pieces",
      "No. 5 Rungs 9 pieces",
      "No. 10 Back 1 piece · claimed for Bench",
    ]
    tab.type("Number or label", "back")
    expect tab.texts(css("[role=option] .tag")) == ["No. 10"]
    tab.click("Cancel")

    tab.visit("/bundles/3")
    expect tab.is_visible(none_alike) and tab.is_disabled(tie_button)
    for other in [
      ann.open_tab("/bundles/7"), ann.open_tab("/bundles/10"), bo.open_tab("/bundles/5"),
    ] {
      expect not other.is_visible(tie_button) and not other.is_visible(none_alike)
    }
  })
}

test "picking a bundle that can't take the pieces says why, and asks nothing" with test_tabs {
  play(() => {
    ann = student("Ann")
    _ = (add_dry_bundle(ann, "Rungs"), add_rungs(ann, 990))
    tab = ann.open_tab("/bundles/{add_rungs(ann, 10)}")
    expect ask(tab, 1) == [] and tab.screen().contains(weighed_already)
    expect ask(tab, 2) == []
      and tab.screen().contains("No. 2 would have 1,000 pieces, and a bundle can have up to 999.")
  })
}

test "an answer that's out of date is refused, and one whose reply is lost is saved once"
    with test_tabs {
  play(() => {
    (ann, maker) = (student("Ann"), chairmaker())
    stool = add_chair(ann, "Stool")
    _ = (add_rungs(ann, 2), add_rungs(ann, 3))
    ann.send(Server.claims.add(stool, 2))
    tab = ann.open_tab("/bundles/2")
    expect not tab.is_visible(tie_button)
    ann.send(Server.claims.release(stool, 2))
    expect becomes_true(5s, () => tab.is_visible(tie_button))

    expect ask(tab, 1)[1] == "No. 1 will have 5 pieces. No. 2 goes."
    set_pieces(maker, 2, 2)
    if each(false, true) {
      expect becomes_true(5s, () => tab.screen().contains("Ash rungs · 2 pieces"))
    }

    tab.click("Tie it in")
    expect tab.screen().contains("It wasn't tied in, because No. 2's pieces have changed.")
    expect rack(ann) == [(1, 2), (2, 2)]

    expect ask(tab, 1)[1] == "No. 1 will have 4 pieces. No. 2 goes."
    tab.set_network(:lost_reply(each(1, 3)))
    tab.click("Tie it in")
    wait(1m)
    expect rack(ann) == [(1, 4)] and tab.address() == "/bundles/1"
    expect heading(tab) == ["No. 1 Rungs", "Ash rungs · 4 pieces · Ann"]
  })
}
