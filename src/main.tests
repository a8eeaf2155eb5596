// Scenes run the real main on a simulated network, disk and clock.
import test_tabs { css, open_tab }
import server/scenarios { wait }
import ./helpers { question_asked, sign_in_by_form, student }  // stet eval uses `student`.

// The gate tries few orders of a scene's tasks, and fewer the longer it is. So each race is run
// both once, and many times over in one scene, with its callers taking turns to start first.
pub fn race_rounds() -> Int { each(1, 40) }

// Starts the server and runs a scene. stet eval uses this too, so it has to take only the scene.
pub fn play(scene: fn()) { play_on_disk([], scene) }

fn play_on_disk(files: [(Str, [u8])], scene: fn()) {
  settings: [Str] = [
    "ADMIN_EMAIL=maker@example.com",
    "ADMIN_PASSWORD=a-password",
    "SMTP={scenarios.mail_relay_address("smtp")}",
    "MAIL_FROM=app@example.com",
    "SITE_URL=https://app.example",
  ]

  scenarios.run(main, settings: settings, files: files, scene)
}

// Runs a scene on the data that an earlier build saved, two days later.
pub fn play_on_logs(first: [u8], second: [u8], end: [u8], scene: fn()) {
  files: [(Str, [u8])] = [
    ("data/state.0", first),
    ("data/state.1", second),
    ("data/state.end", end),
  ]
  play_on_disk(files, () => {
    // Every scene's calls have the same keys, so these would be taken for repeats of the saved
    // ones.
    wait(48h)
    scene()
  })
}

test "README.md's example takes a bundle from its tag to a joined stool" with scenarios, test_tabs {
  play(() => {
    tab = open_tab("/")
    sign_in_by_form(tab, "maker", "a-password")
    expect tab.is_visible("Nothing to weigh today")
    tab.click("Label a bundle")
    for (field, text) in [("Label", "Stool rungs"), ("Wood", "Ash"), ("Pieces", "14")] {
      tab.type(field, text)
    }

    tab.click("Put it on the rack")
    expect tab.is_visible("Write No. 1 on its tag.") and tab.is_visible("Not weighed")

    for (day, grams, stage) in [
      ("2027-02-27", "702", "Drying"), ("2027-02-28", "701", "Nearly dry"),
    ] {
      tab.type("Day weighed", day)
      tab.type("Weight of No. 1", grams)
      tab.click("Save weight of No. 1")
      expect tab.is_visible(stage) and tab.has_text(css("tbody tr:first-child"), "Entered late")
    }

    tab.type("Weight of No. 1", "700")
    tab.click("Save weight of No. 1")
    expect tab.texts(css(".verdict > :is(.badge, p)"))
      == ["Dry", "Its last three weighings are 2 g apart, within the 2 g tolerance."]

    tab.click("Chairs")
    tab.click("Start a chair")
    tab.type("Name", "Stool")
    for button in ["Legs", "Slats", "Start it"] { tab.click(button) }
    expect tab.is_visible("Still needs 12 rungs.")
    tab.click("Claim No. 1")
    expect ["Ready to join", "14 of 12", "Log altered"].all(it => tab.is_visible(it))

    expect question_asked(tab)[..4]
      == ["Built in", "12 of the 14 pieces of No. 1 Stool rungs", "Spare", "2 rungs from No. 1"]
    tab.click("Yes, it's joined")
    expect tab.is_visible("Joined") and tab.is_visible("Built in")
    expect tab.is_visible("Write No. 2 on a new tag for the 2 rungs from No. 1.")
    tab.click("Today")
    expect tab.texts(css(".to-weigh .bundle-name")) == ["No. 2 Stool rungs"]
  })
}
