// The warnings about wood that's called dry, but may not be. A scene starts on March 1, 2027.
import calls { Seen }
import test_tabs { css }
import server/scenarios { TestClient, kill, start }
import ../share/cutting { CuttingList, Line, rungs_only }
import ../share/drying { Weight }
import ./account { chairmaker, signed_in }
import ./agenda
import ./bundles { add_bundle, set_pieces }
import ./chairs { add_listed_chair, set_list }
import ./claims
import ./logbook { ann_on, chair_shown, question_shown }
import ./main { play }
import ./people { student }
import ./tying { ask, tie_bundle }
import ./weighings
import ./workshop { change_settings }

with scenarios, test_tabs

fn weigh_today(client: TestClient, number: Int, grams: Weight) {
  today = client.send(Server.workshop.today())
  client.send(Server.weighings.add(number, today, grams, Seen.of(today)))
}

const dry: List<Weight> = [702.0, 701.0, 700.0]

// Weighs No. 1, No. 2 and so on, on March 1, 4 and 7.
fn weigh_for_a_week(logs: [List<Weight>]) {
  for i, day in ["2027-03-01", "2027-03-04", "2027-03-07"] {
    ann = ann_on(day)
    for at, weights in logs { weigh_today(ann, at + 1, weights[i]) }
  }
}

// Returns the id of a chair that has all of these bundles.
fn chair_with(owner: TestClient, list: CuttingList, numbers: [Int]) -> Text {
  chair = add_listed_chair(owner, "Stool", list)
  for number in numbers { owner.send(Server.claims.add(chair, number)) }
  chair
}

// ## Pieces that are added

const added = "Pieces added on Mar 8, so weigh it again"

// Returns the id of a stool that needs 12 rungs, and has No. 1's 8 dry ones. It's then March 7.
fn stool_with_8_dry_rungs() -> Text {
  ann = student("Ann")
  stool = chair_with(ann, rungs_only(12), [add_bundle(ann, "Rungs")])
  weigh_for_a_week([dry])
  stool
}

test "wet rungs that are tied into dry ones are warned of, while there's no later weighing" {
  play(() => {
    (stool, ann) = (stool_with_8_dry_rungs(), signed_in("ann"))
    weigh_today(ann, add_bundle(ann, "Wet rungs", :rungs, 4), 520.0)
    _ = ann_on("2027-03-08")
    office = chairmaker().open_tab("/bundles/2")
    question = ask(office, 1)
    office.click("Tie it in")
    for _ in 1..=2 {
      expect chair_shown(ann, stool) == ["Ready to join", "Dry", added]
      expect question_shown(ann, stool)
        == ["Built in", "No. 1 Rungs", "Warnings", "No. 1 Rungs: {added}."]
      expect ann.send(Server.agenda.for_today()).to_weigh.is_empty()
      kill()
      start([])
    }

    expect question[1]
      == "No. 1 will have 12 pieces. No. 2 goes, and 1 weighing goes with it. "
        + "No. 1 will still be called dry, though the new pieces weren't weighed with it."

    weigh_today(ann_on("2027-03-09"), 1, 1210.0)
    expect chair_shown(ann, stool) == ["Waiting", "Drying"]
    holdup = ann.send(Server.chairs.one(stool)).holdup else panic("it's waiting for a bundle")
    expect holdup.number == 1

    ann.send(Server.weighings.erase(1, Seen.of(holdup.weighings[3])))
    expect chair_shown(ann, stool) == ["Ready to join", "Dry", "Log altered", added]
    tab = ann.open_tab("/chairs/{stool}")
    tab.click("Mark as joined")
    expect tab.texts(css(".doubts li")) == ["No. 1 Rungs: Log altered. {added}."]
    tab.click("Yes, it's joined")
    expect chair_shown(ann, stool) == ["Joined", "Built in"]
  })
}

test "raised pieces are warned of even if they're lowered again, or weighed that same day" {
  play(() => {
    (stool, ann) = (stool_with_8_dry_rungs(), ann_on("2027-03-08"))
    set_pieces(chairmaker(), 1, 13)
    set_pieces(ann, 1, 12)
    expect chair_shown(ann, stool) == ["Ready to join", "Dry", added]
    weigh_today(ann, 1, 700.0)
    expect chair_shown(ann, stool) == ["Ready to join", "Dry", added]
    weigh_today(ann_on("2027-03-09"), 1, 700.0)
    expect chair_shown(ann, stool) == ["Ready to join", "Dry"]
  })
}

test "pieces that are added to a green part are warned of once its line is dry" {
  play(() => {
    ann = student("Ann")
    list = CuttingList { ..rungs_only(12), legs: Line { count: 4, moisture: :green } }
    numbers = [add_bundle(ann, "Rungs", :rungs, 12), add_bundle(ann, "Legs", :legs, 3)]
    chair = chair_with(ann, list, numbers)
    weigh_for_a_week([dry, dry])
    _ = ann_on("2027-03-08")
    set_pieces(chairmaker(), 2, 4)
    expect chair_shown(ann, chair) == ["Ready to join", "Dry", "Goes in green", "Dry"]

    set_list(ann, chair, CuttingList { ..list, legs: Line { count: 4 } })
    expect chair_shown(ann, chair) == ["Ready to join", "Dry", "Dry", added]
    expect question_shown(ann, chair)[3..] == ["Warnings", "No. 2 Legs: {added}."]
  })
}

test "the day of the last gain is the workshop's, and it takes a weighing for a later one" {
  play(() => {
    stool = stool_with_8_dry_rungs()
    set_pieces(chairmaker(), 1, 10)
    ann = ann_on("2027-03-09")
    change_settings(chairmaker(), zone: "Pacific/Honolulu")
    tie_bundle(chairmaker(), add_bundle(ann, "Odd rungs", :rungs, 2), 1)
    expect chair_shown(ann, stool) == ["Ready to join", "Dry", added]

    // This is entered after the gain, but is for the day of it.
    eighth = ann.send(Server.workshop.today())
    change_settings(chairmaker(), zone: "UTC")
    ann.send(Server.weighings.add(1, eighth, 700.0, Seen.of(ann.send(Server.workshop.today()))))
    expect chair_shown(ann, stool) == ["Ready to join", "Dry", "Log altered", added]
  })
}

test "the question before tying calls a bundle dry only if it is, by the tolerance in force" {
  play(() => {
    (_, ann, maker) = (stool_with_8_dry_rungs(), signed_in("ann"), chairmaker())
    change_settings(maker, tolerance: 1.9)
    expect ask(maker.open_tab("/bundles/{add_bundle(ann, "Odd rungs", :rungs, 4)}"), 1)[1]
      == "No. 1 will have 12 pieces. No. 2 goes."
  })
}
