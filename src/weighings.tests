// A scene starts on March 1, 2027.
import tasks
import server/scenarios { TestClient }
import ../share/drying { february }
import ./account { chairmaker }
import ./bundles { add_bundle }
import ./main { play }
import ./people { student }
import ./workshop { change_settings }

with scenarios

// Enters a weighing for every third day, the last of them on `last_day` of February.
pub fn weigh(client: TestClient, number: Int, weights: [Weight], last_day: Int = 28) {
  for i, grams in weights {
    day = february(last_day - 3 * (weights.size - 1 - i))
    client.send(Server.weighings.add(number, day, grams))
  }
}

pub fn weights_of(client: TestClient, number: Int) -> List<Text> {
  client.send(Server.bundles.one(number)).weighings.map(it => "{it.grams}")
}

test "a bundle's stage follows its weighings and the chairmaker's tolerance" {
  play(() => {
    ann = student("Ann")
    rungs = add_bundle(ann, "Rungs")
    weigh(ann, rungs, [900.0, 702.0, 701.0, 700.0], last_day: 25)
    expect ann.send(Server.bundles.one(rungs)).stage == :dry
    change_settings(chairmaker(), tolerance: 1.9)
    expect ann.send(Server.bundles.one(rungs)).stage == :nearly_dry
    weigh(ann, rungs, [690.0])
    expect ann.send(Server.bundles.one(rungs)).stage == :drying
  })
}

test "a weighing can be for today or the 365 days before, by the workshop's calendar" {
  play(() => {
    ann = student("Ann")
    rungs = add_bundle(ann, "Rungs")
    expect weigh_on(ann, rungs, "2027-03-02") fails e and e.message == "That day hasn't come yet."
    expect weigh_on(ann, rungs, "2026-02-28") fails e and e.message.contains("over a year ago")
    weigh_on(ann, rungs, "2026-03-01")

    change_settings(chairmaker(), zone: "Pacific/Honolulu")
    expect weigh_on(ann, rungs, "2027-03-01") fails e and e.message == "That day hasn't come yet."
    change_settings(chairmaker(), zone: "UTC")
    weigh_on(ann, rungs, "2027-03-01")
  })
}

fn weigh_on(client: TestClient, number: Int, day: Str) {
  client.send(Server.weighings.add(number, Date.parse(day) else panic("not a date"), 700.0))
}

test "only its owner or the chairmaker adds, corrects or erases a bundle's weighings" {
  play(() => {
    (ann, bo, maker) = (student("Ann"), student("Bo"), chairmaker())
    rungs = add_bundle(ann, "Rungs")
    weigh(ann, rungs, [900.0, 800.0])
    adding = Server.weighings.add(rungs, february(1), 999.0)
    correcting = Server.weighings.correct(rungs, february(25), Edit.of(900.0, 910.0))
    erasing = Server.weighings.erase(rungs, Seen.of(Weighing { day: february(28), grams: 800.0 }))
    expect bo.send(adding) fails e and e.kind is :forbidden
    expect bo.send(correcting) fails e and e.kind is :forbidden
    expect bo.send(erasing) fails e and e.kind is :forbidden

    maker.send(adding)
    _ = maker.send(correcting)
    maker.send(erasing)
    expect weights_of(ann, rungs) == ["999.0", "910.0"]
  })
}

test "a screen that's behind can't overwrite or erase a correction" {
  play(() => {
    (ann, day) = (student("Ann"), february(28))
    rungs = add_bundle(ann, "Rungs")
    weigh(ann, rungs, [900.0])
    _ = chairmaker().send(Server.weighings.correct(rungs, day, Edit.of(900.0, 910.0)))
    expect ann.send(Server.weighings.correct(rungs, day, Edit.of(900.0, 920.0))) fails e
      and e.code == "changed_elsewhere"
    expect ann.send(Server.weighings.erase(rungs, Seen.of(Weighing { day, grams: 900.0 }))) fails e
      and e.code == "changed_elsewhere"
    expect weights_of(ann, rungs) == ["910.0"]
  })
}

test "of three weighings that race for one day, one is kept" {
  play(() => {
    simulate(only: [], () => {
      ann = student("Ann")
      rungs = add_bundle(ann, "Rungs")
      clients = [copy ann, chairmaker(), chairmaker()]
      replies = tasks.map_index(
        3,
        i => clients[i].post_call(Server.weighings.add(rungs, february(28), 700.0)),
      )
      expect replies.count(reply => reply.status() == 200) == 1
      expect replies.count(reply => reply.contains("already has a weighing for that day")) == 2
      expect weights_of(ann, rungs) == ["700.0"]
    })
  })
}

test "a weighing is saved once, even if the server crashes or its disk fails" {
  play(() => {
    ann = student("Ann")
    rungs = add_bundle(ann, "Rungs")
    (same_call, adding) =
      (ann.with_header("idempotency-key", "k1"), Server.weighings.add(rungs, february(28), 700.0))
    _ = simulate(() => same_call.post_call(adding))
    same_call.send(adding)
    expect weights_of(ann, rungs) == ["700.0"]
  })
}
