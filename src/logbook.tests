// The marks in a bundle's log, and the warnings on its chair.
import calls { Edit, Seen }
import test_tabs { css }
import time { Date }
import server/scenarios { TestClient, kill, move_clock, start }
import ../share/drying { Weighing, Weight }
import ./account { signed_in }
import ./bundles { add_bundle }
import ./chairs { add_chair }
import ./main { play }
import ./people { student }
import ./claims
import ./workshop
import ./weighings
import ./agenda

with scenarios, test_tabs

fn date(written: Str) -> Date { Date.parse(written) else panic("not a date") }

// Moves the clock on to that day, and signs Ann in again, since her session may have ended.
fn ann_on(day: Str) -> TestClient {
  today = signed_in("ann").send(Server.workshop.today())
  move_clock(24h * (date(day).day_number() - today.day_number()))
  signed_in("ann")
}

// Returns the id of a stool that needs only Ann's bundle No. 1.
fn new_stool() -> Text {
  ann = student("Ann")
  stool = add_chair(ann, "Stool")
  ann.send(Server.claims.add(stool, add_bundle(ann, "Rungs")))
  stool
}

fn enter(client: TestClient, day: Str, grams: Weight) {
  client.send(
    Server.weighings.add(1, date(day), grams, Seen.of(client.send(Server.workshop.today())))
  )
}

fn enter_on_the_day(day: Str, grams: Weight) { enter(ann_on(day), day, grams) }

// Each row's day, weight, change and marks, as the screen of No. 1 shows them.
pub fn log_shown(client: TestClient) -> List<Text> {
  client.open_tab("/bundles/1").texts(css("tbody tr > :nth-child(-n+4)"))
}

// The chair's status, then each bundle's stage, and then their warnings.
fn chair_shown(client: TestClient, id: Str) -> List<Text> {
  tab = client.open_tab("/chairs/{id}")
  tab.texts(css(".portrait .stage, .claimed .stage")) + tab.texts(css(".claimed .warning"))
}

test "three weights entered at one sitting are marked, and their chair warns but can be joined" {
  play(() => {
    stool = new_stool()
    ann = ann_on("2028-01-08")
    for day in ["2028-01-06", "2028-01-07", "2028-01-08"] { enter(ann, day, 800.0) }
    log: List<Text> = [
      "Jan 8, 2028", "800 g", "no change", "",
      "Jan 7, 2028", "800 g", "no change", "Entered late, on Jan 8, 2028",
      "Jan 6, 2028", "800 g", "first", "Entered late, on Jan 8, 2028",
    ]
    for client in [student("Bo"), copy ann] {
      expect log_shown(client) == log
      expect chair_shown(client, stool) == ["Ready to join", "Dry", "Log altered"]
    }

    tab = ann.open_tab("/chairs/{stool}")
    tab.click("Mark as joined")
    expect tab.has_text(css("dialog"), "No. 1 Rungs: Log altered.")
    tab.click("Yes, it's joined")
    expect chair_shown(ann, stool) == ["Joined", "Built in"] and log_shown(ann) == log
  })
}

test "an erased weight counts for nothing but stays in the log, even once its day is used again" {
  play(() => {
    (stool, last_day) = (new_stool(), date("2028-01-08"))
    enter_on_the_day("2027-12-30", 601.0)
    enter_on_the_day("2028-01-02", 600.5)
    enter_on_the_day("2028-01-05", 600.0)
    enter_on_the_day("2028-01-08", 612.0)
    ann = signed_in("ann")
    expect chair_shown(ann, stool) == ["Waiting", "Drying"]

    ann.send(Server.weighings.erase(1, Seen.of(Weighing { day: last_day, grams: 612.0 })))
    expect log_shown(ann) == [
      "Jan 8, 2028", "", "", "Erased, first weight 612 g",
      "Jan 5, 2028", "600 g", "−0.5 g", "",
      "Jan 2, 2028", "600.5 g", "−0.5 g", "",
      "Dec 30, 2027", "601 g", "first", "",
    ]
    expect chair_shown(ann, stool) == ["Ready to join", "Dry", "Log altered"]
    tab = ann.open_tab("/bundles/1")
    expect tab.count(css(".curve circle")) == 3 and not tab.is_visible("Correct Jan 8, 2028")
    expect ann.send(Server.agenda.for_today()).weighed.is_empty()

    enter(ann, "2028-01-08", 600.2)
    expect log_shown(ann)[..4] == ["Jan 8, 2028", "600.2 g", "+0.2 g", "First entered as 612 g"]
    kill()
    start([])
    expect log_shown(ann)[..4] == ["Jan 8, 2028", "600.2 g", "+0.2 g", "First entered as 612 g"]
    _ = ann.send(Server.weighings.correct(1, last_day, Edit.of(600.2, 600.1)))
    expect log_shown(ann)[..4] == ["Jan 8, 2028", "600.1 g", "+0.1 g", "First entered as 612 g"]
    expect chair_shown(ann, stool) == ["Ready to join", "Dry", "Log altered"]
  })
}

test "a mark from before the last three weighings is no warning, but 15 days without one is" {
  play(() => {
    stool = new_stool()
    enter(ann_on("2027-12-21"), "2027-12-20", 900.0)
    enter_on_the_day("2027-12-30", 601.0)
    enter_on_the_day("2028-01-02", 600.5)
    enter_on_the_day("2028-01-05", 600.0)
    expect log_shown(signed_in("ann"))[12..]
      == ["Dec 20, 2027", "900 g", "first", "Entered late, on Dec 21, 2027"]
    for day in ["2028-01-05", "2028-01-19"] {
      expect chair_shown(ann_on(day), stool) == ["Ready to join", "Dry"]
    }

    ann = ann_on("2028-01-20")
    expect chair_shown(ann, stool) == ["Ready to join", "Dry", "Last weighed 15 days ago"]
    tab = ann.open_tab("/chairs/{stool}")
    tab.click("Mark as joined")
    expect tab.has_text(css("dialog"), "No. 1 Rungs: Last weighed 15 days ago.")
  })
}
