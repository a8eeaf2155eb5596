import tasks
import test_tabs { css }
import server/scenarios
import ./chairs
import ./helpers { add_bundle, add_chair, chairmaker, remove_bundle, student }
import ./main { play, race_rounds }

with scenarios

test "a student claims only their own bundles, for their own chairs" {
  play(() => {
    (ann, bo) = (student("Ann"), student("Bo"))
    (stool, anns, bos) =
      (add_chair(ann, "Stool"), add_bundle(ann, "Rungs"), add_bundle(bo, "Rungs"))
    expect ann.send(Server.claims.add(stool, bos)) fails e and e.kind is :forbidden
    expect bo.send(Server.claims.add(stool, bos)) fails e and e.kind is :forbidden
    ann.send(Server.claims.add(stool, anns))
    expect bo.send(Server.claims.release(stool, anns)) fails e and e.kind is :forbidden
  })
}

test "a claimed bundle has to be released before it moves or is removed" {
  play(() => {
    ann = student("Ann")
    (stool, bench, rungs) =
      (add_chair(ann, "Stool"), add_chair(ann, "Bench"), add_bundle(ann, "Rungs"))
    ann.send(Server.claims.add(stool, rungs))
    expect ann.send(Server.claims.add(bench, rungs)) fails e
      and e.message == "No. 1 is already claimed for Stool."
    expect remove_bundle(ann, rungs) fails e and e.message == "Release No. 1 from Stool first."

    ann.send(Server.claims.release(stool, rungs))
    ann.send(Server.claims.add(bench, rungs))
    expect ann.send(Server.claims.release(stool, rungs)) fails e
      and e.message == "No. 1 is no longer claimed for this chair."
    expect ann.send(Server.bundles.one(rungs)).chair?.name == "Bench"
  })
}

test "of four chairs that race for one bundle, one gets it" {
  set_time_limit(2m)
  play(() => {
    ann = student("Ann")
    ids = ["A", "B", "C", "D"].map(name => add_chair(ann, name))
    numbers = List.filled_by(race_rounds(), _ => add_bundle(ann, "Rungs"))
    clients = [copy ann, chairmaker()]
    simulate(only: [], () => {
      for round, rungs in numbers {
        replies = tasks.map_index(
          4,
          i => clients[(i + round) % 2].post_call(Server.claims.add(ids[i], rungs)),
        )
        expect replies.count(reply => reply.status() == 200) == 1
        expect replies.count(reply => reply.contains("is already claimed for")) == 3
        winner = replies.find_where(reply => reply.status() == 200) else panic("one has won")
        expect ann.send(Server.bundles.one(rungs)).chair?.id == ids[winner]
      }

      expect ann.send(Server.chairs.list()).sum(chair => chair.bundles.size) == numbers.size
    })
  })
}

test "a student claims a free bundle of their own, and releases it" with test_tabs {
  play(() => {
    (ann, bo) = (student("Ann"), student("Bo"))
    _ = (add_bundle(ann, "Slats", :slats), add_bundle(ann, "Rungs"), add_bundle(bo, "Bo's rungs"))
    tab = ann.open_tab("/chairs/{add_chair(ann, "Stool")}")
    expect tab.texts(css(".free .bundle-name")) == ["No. 2 Rungs", "No. 1 Slats"]

    tab.click("Claim No. 2")
    expect tab.texts(css(".claimed .bundle-name")) == ["No. 2 Rungs"]
    expect tab.texts(css(".free .bundle-name")) == ["No. 1 Slats"]
    expect tab.texts(css(".readiness")) == ["Held up by No. 2 Rungs."]
    expect not tab.is_visible("Mark as joined")
    expect bo.open_tab("/bundles/2").has_text(css("hgroup"), "claimed for Stool")

    tab.click("Release No. 2")
    expect tab.texts(css(".readiness")) == ["Still needs rungs."]
  })
}
