// Scenes run the real main on a simulated network, disk and clock.
import server/scenarios { wait }
import ./helpers { student }  // so that stet eval has it

// The gate tries few orders of a scene's tasks, and fewer the longer it is. So each race is run
// both once, and many times over in one scene, with its callers taking turns to start first.
pub fn race_rounds() -> Int { each(1, 40) }

// Starts the server and runs a scene. stet eval uses this too, so it has to take only the scene.
pub fn play(scene: fn()) { play_on_disk([], scene) }

fn play_on_disk(files: [(Str, [u8])], scene: fn()) {
  settings: [Str] = [
    "ADMIN_EMAIL=maker@example.com",
    "ADMIN_PASSWORD=a-password",
    "SMTP={scenarios.mail_relay_address("smtp")}",
    "MAIL_FROM=app@example.com",
    "SITE_URL=https://app.example",
  ]

  scenarios.run(main, settings: settings, files: files, scene)
}

// Runs a scene on the data that an earlier build saved, two days later.
pub fn play_on_logs(first: [u8], second: [u8], end: [u8], scene: fn()) {
  files: [(Str, [u8])] = [
    ("data/state.0", first),
    ("data/state.1", second),
    ("data/state.end", end),
  ]
  play_on_disk(files, () => {
    // Every scene's calls have the same keys, so these would be taken for repeats of the saved
    // ones.
    wait(48h)
    scene()
  })
}
