import tasks
import test_tabs { css }
import server/scenarios { TestClient, becomes_true, kill, start, wait }
import ../share/cutting { uncounted }
import ../share/drying { february, Weighing }
import ./bundles
import ./claims
import ./helpers {
  add_bundle, add_chair, add_dry_bundle, ash, chairmaker, change_settings, join_chair, joining_call,
  question_asked, ready_stool, remove_bundle, seen_plan, student, weigh, weighing_call,
}
import ./main { play, race_rounds }
import ./weighings

with scenarios

test "a chair is joined only when it's ready, and not by another student" {
  play(() => {
    ann = student("Ann")
    stool = add_chair(ann, "Stool", uncounted([:legs]))
    expect join_chair(ann, stool) fails e and e.message.ends_with("it has no rungs or legs.")
    ann.send(Server.claims.add(stool, add_dry_bundle(ann, "Legs", :legs)))
    ann.send(Server.claims.add(stool, add_bundle(ann, "Rungs")))
    expect join_chair(chairmaker(), stool) fails e and e.message.ends_with("No. 2 isn't dry.")

    weigh(ann, 2, [700.0, 700.0, 700.0])
    expect join_chair(student("Bo"), stool) fails e and e.kind is :forbidden
    join_chair(ann, stool)
  })
}

test "a screen that's behind doesn't join a chair that's no longer ready, or has other bundles" {
  play(() => {
    (ann, maker) = (student("Ann"), chairmaker())
    stool = ready_stool(ann)
    stale_call = joining_call(ann, stool)
    change_settings(maker, tolerance: 1.0)
    expect ann.send(stale_call) fails e and e.message.ends_with("No. 1 isn't dry.")
    change_settings(maker, tolerance: 2.0)
    maker.send(Server.claims.add(stool, add_dry_bundle(maker, "Spares")))
    expect ann.send(stale_call) fails e and e.code == "changed_elsewhere"
  })
}

test "a bundle built into one chair can't be claimed for another, or changed, after a restart too" {
  play(() => {
    ann = student("Ann")
    (stool, bench) = (ready_stool(ann), add_chair(ann, "Bench"))
    join_chair(ann, stool)
    kill()
    start([])

    last = Weighing { day: february(28), grams: 700.0 }
    for client in [ann, chairmaker()] {
      expect_built(client, Server.claims.add(bench, 1))
      expect_built(client, Server.claims.release(stool, 1))
      expect_built(client, weighing_call(1, february(1), 9.0))
      expect_built(client, Server.weighings.erase(1, Seen.of(last)))
      expect_built(client, Server.weighings.correct(1, last.day, calls.Edit.of(700.0, 9.0)))
      expect_built(client, Server.bundles.update(1, calls.Edit.of(ash("Rungs"), ash("Pegs"))))
      expect remove_bundle(client, 1) fails e and e.message.contains("already built")
    }
  })
}

fn expect_built<T: Owned + Copy>(client: TestClient, call: calls.ExportCall<T>) {
  expect client.send(call) fails e and e.message == "No. 1 is already built into Stool."
}

test "a joined chair stays as it is, even if the tolerance is tightened" {
  play(() => {
    (ann, joined) = (student("Ann"), "That chair has already been joined.")
    stool = ready_stool(ann)
    join_chair(ann, stool)
    expect join_chair(ann, stool) fails e and e.message == joined
    expect ann.send(Server.claims.add(stool, add_bundle(ann, "More"))) fails e
      and e.message == joined
    expect ann.send(Server.chairs.remove(seen_plan(ann, stool))) fails e and e.message == joined

    change_settings(chairmaker(), tolerance: 0.5)
    chair = ann.send(Server.chairs.one(stool))
    expect chair.status is :joined(_) and chair.holdup is none and chair.bundles[0].stage is :dry
  })
}

test "if a joining races a wet weighing and a release, exactly one side wins" {
  set_time_limit(2m)
  play(() => {
    ann = student("Ann")
    stools = List.filled_by(race_rounds(), _ => ready_stool(ann))
    joined = simulate(
      only: [],
      () => List.filled_by(stools.size, round => joining_wins(ann, stools[round], round)),
    )

    // If the same side always won, only half of this would have been tried.
    expect joined.size == 1 or (joined.has(true) and joined.has(false))
  })
}

fn joining_wins(ann: TestClient, stool: Str, round: Int) -> Bool {
  rungs = seen_plan(ann, stool).value.numbers[0]
  racing = [
    ann.new_call(joining_call(ann, stool)),
    ann.new_call(weighing_call(rungs, february(27), 750.0)),
    ann.new_call(Server.claims.release(stool, rungs)),
  ]
  statuses = tasks.map_index(3, i => racing[(i + round) % 3].send().status())
  in_order = List.filled_by(3, i => statuses[(i - round).floor_mod(3)])
  bundle = ann.send(Server.bundles.one(rungs))
  if bundle.is_built {
    expect in_order == [200, 400, 400] and bundle.weighings.size == 3
  } else {
    expect in_order == [400, 200, 200] and bundle.weighings.size == 4 and bundle.chair is none
  }

  bundle.is_built
}

test "a student marks a chair as joined, while another can only watch" with test_tabs {
  play(() => {
    ann = student("Ann")
    address = "/chairs/{ready_stool(ann)}"
    (tab, onlooker) = (ann.open_tab(address), student("Bo").open_tab(address))
    expect onlooker.is_visible("Ready to join") and onlooker.count(css("main button")) == 0

    expect question_asked(tab)
      == ["Built in", "No. 1 Rungs", "Warnings", "No. 1 Rungs: Log altered."]
    expect tab.texts(css("dialog :is(h2, p)"))
      == ["Have you joined Stool?", "What's built in stays in for good. It can't be undone."]
    tab.click("Yes, it's joined")
    expect tab.is_visible("Built in") and tab.count(css("main button")) == 0
    expect becomes_true(5s, () => onlooker.is_visible("Put together on Mar 1, 2027."))
    tab.click("No. 1 Rungs")
    expect tab.has_text(css("hgroup"), "built into Stool") and not tab.is_visible("Weight of No. 1")
  })
}

test "backing out of a joining leaves the chair as it was" with test_tabs {
  play(() => {
    ann = student("Ann")
    stool = ready_stool(ann)
    tab = ann.open_tab("/chairs/{stool}")
    tab.click("Mark as joined")
    if each(false, true) { tab.press("escape") } else { tab.click("Cancel") }
    wait(5s)
    expect tab.count(css("dialog")) == 0
    expect ann.send(Server.chairs.one(stool)).status is :ready
  })
}

test "a built bundle's screen keeps its tolerance, while a loose one's follows the settings"
    with test_tabs {
  play(() => {
    (ann, maker) = (student("Ann"), chairmaker())
    change_settings(maker, tolerance: 3.0)
    join_chair(ann, ready_stool(ann))
    _ = add_dry_bundle(ann, "Spares")
    change_settings(maker, tolerance: 1.5)

    verdict = css(".verdict > .badge, .verdict > p, .close-up small")
    expect ann.open_tab("/bundles/1").texts(verdict) == [
      "Built in",
      "Its last three weighings are 2 g apart, within the 3 g tolerance.",
      "Dry when three fit in the 3 g band",
    ]
    expect ann.open_tab("/bundles/2").texts(verdict) == [
      "Nearly dry",
      "Its last three weighings are 2 g apart, over the 1.5 g tolerance.",
      "Dry when three fit in the 1.5 g band",
    ]
  })
}

test "a joining that a wet weighing overtakes is refused, with the reason" with test_tabs {
  play(() => {
    (ann, maker) = (student("Ann"), chairmaker())
    tab = ann.open_tab("/chairs/{ready_stool(ann)}")
    tab.click("Mark as joined")
    tab.set_network(:late_request(2s))
    tab.click("Yes, it's joined")
    weigh(maker, 1, [750.0], last_day: 27)
    expect becomes_true(9s, () => tab.screen().contains("because No. 1 isn't dry."))
  })
}
