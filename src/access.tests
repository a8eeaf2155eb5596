import server/access_test { Customer }
import server/scenarios { TestClient, anonymous }
import server/two_worlds
import ../share/cutting { CuttingList, ladderback }
import ../share/drying { february, Weighing }
import ./bundles
import ./chairs
import ./helpers {
  add_bundle, add_chair, ash, chairmaker, dry_rungs, invited, join_chair, ready_stool,
  remove_bundle, seen_plan, set_list, set_pieces, stool_with, student, tie_bundle, weigh,
  weighing_call,
}
import ./main { play }
import ./people
import ./tying
import ./weighings

// This fails if a student can change what's another's, or use what's only for the chairmaker. It
// finds each export by itself, and the ones that are listed are meant to show everyone's work.
test "each route keeps users apart" with scenarios {
  set_time_limit(5m)
  access_test.run(play, set_up_users, [
    :shared("/_calls/reset/*"),
    :shared("/_calls/workshop/settings"),
    :shared("/_calls/agenda/for_today"),
    :shared("/_calls/bundles/list /_calls/bundles/one /_calls/weighings/log"),
    :shared("/_calls/chairs/list /_calls/chairs/one /_calls/joining/warnings"),
  ])
}

// The test above lets a `:shared` route send anything. This one plays a scene twice, changing only
// a secret, and fails if any route then sends an outsider something different.
test "only the chairmaker can tell what a student's email address is" with scenarios {
  set_time_limit(5m)
  two_worlds.run(play, worlds => {
    (maker, bo) = (chairmaker(), student("bo"))
    decide_things(bo)
    _ = worlds.secretly_either(
      owner: maker,
      outsiders: [bo, anonymous()],
      () => maker.post_call(Server.people.invite("Ann", "ann@example.com", :student)),
      () => maker.post_call(Server.people.invite("Ann", "amy@example.com", :student)),
    )
  })
}

test "a visitor can't tell what's in the workshop" with scenarios {
  set_time_limit(5m)
  two_worlds.run(play, worlds => {
    ann = student("ann")
    _ = worlds.secretly(owner: ann, outsiders: [anonymous()], () => {
      _ = ready_stool(ann)
      ann.post_call(weighing_call(1, february(1), 900.0))
    })
  })
}

// Every export but the ways in and out, including any that's added later.
const inside = "/_calls/* except /_calls/account/sign_in /_calls/reset/* /_calls/sign_out"

// This is called for each of two students, on one server.
fn set_up_users(name: Str) -> Customer {
  (user, signed_out, maker) = (student(name), student("old-{name}"), chairmaker())
  expect signed_out.post("/_calls/sign_out", "").status() == 204
  (leaver, leaver_id) = invited("left-{name}", :chairmaker)
  (disabled, disabled_id) = invited("gone-{name}")
  maker.send(Server.people.set_disabled(disabled_id, true))
  propose_tying(user, name)
  decide_things(user)
  Customer {
    people: [user],
    staff: [copy maker],
    staff_only: ["/_calls/people/*", "/_calls/workshop/change", "/_calls/workshop/zone_names"],
    refused: [(anonymous(), inside), (signed_out, inside), (disabled, inside)],
    leavers: [(leaver, maker.new_call(Server.people.set_disabled(leaver_id, true)))],
  }
}

// These calls only work with a record as it was seen, so the tests can't make them up.
fn decide_things(user: TestClient) {
  remove_bundle(user, add_bundle(user, "Offcuts"))
  tie_bundle(user, add_bundle(user, "Odd rungs"), add_bundle(user, "More rungs"))
  user.send(Server.chairs.remove(seen_plan(user, add_chair(user, "Bench"))))
  join_chair(user, ready_stool(user))
  join_chair(user, stool_with(user, [dry_rungs(user, 14)], claimed_by: chairmaker()))
  set_list(user, add_chair(user, "Carver", ladderback()), CuttingList {
    ..cutting.uncounted([:spindles, :seat]),
    arms: cutting.green,
  })

  slats = add_bundle(user, "Slats")
  weigh(user, slats, [900.0, 800.0])
  _ = user.send(Server.weighings.correct(slats, february(28), calls.Edit.of(800.0, 810.0)))
  set_pieces(user, slats, 7)
  user.send(Server.weighings.erase(slats, calls.Seen.of(Weighing {
    day: february(25),
    grams: 900.0,
  })))
}

// The answer names no owner, so the wood shows whose these are.
fn propose_tying(user: TestClient, name: Str) {
  details = bundles.Details { ..ash("Odd rungs"), wood: "{name}'s ash" }
  numbers = List.filled_by(2, _ => user.send(Server.bundles.add(details)))
  _ = user.send(Server.tying.propose(numbers[0], numbers[1]))
}

test "a student can't fill the workshop, and one who is at the limit holds up nobody else"
    with scenarios {
  set_time_limit(5m)
  play(() => {
    (ann, bo) = (student("Ann"), student("Bo"))
    for _ in 1..=1000 { _ = (add_bundle(ann, "Rungs"), add_chair(ann, "Stool")) }
    expect add_bundle(ann, "Rungs") fails e
      and e.message == "A student can have up to 1,000 bundles. Remove one first."
    expect add_chair(ann, "Stool") fails e
      and e.message == "A student can have up to 1,000 chairs. Remove one first."

    join_chair(bo, ready_stool(bo))
    weigh(ann, 1, [900.0])
    remove_bundle(ann, 2)
    expect add_bundle(ann, "Rungs") == 1002
  })
}
