// Runs a scene: the real main, on a simulated network, disk and clock. The other shared helpers are
// in helpers.tests, and AGENTS.md says which file has each subject's tests.
import server/scenarios { wait }
import ./helpers  // So that `stet eval src/main.stet` can call them.

// Starts the server, on a disk that has `files`, and runs a scene.
fn play_on(files: [(Str, [u8])], scene: fn()) {
  settings: [Str] = [
    "ADMIN_EMAIL=meg@example.com",
    "ADMIN_PASSWORD=a-password",
    "SMTP={scenarios.mail_relay_address("smtp")}",
    "MAIL_FROM=app@example.com",
    "SITE_URL=https://app.example",
  ]

  scenarios.run(main, settings: settings, files: files, scene)
}

pub fn play(scene: fn()) { play_on([], scene) }

// Earlier releases saved these, in scenes.
const old_clubs = embed "old_clubs/"

pub type OldClub = both_active | bo_disabled | before_rounds

pub fn play_in(club: OldClub, scene: fn()) {
  files = old_clubs.filter_map(((path, bytes)) => {
    some((Text("data{try path.strip_prefix(club.name)}"), bytes))
  })

  play_on(files.map(((path, bytes)) => (path[..], bytes[..])), () => {
    // Each scene sends the same idempotency keys, and the store remembers those for a day.
    wait(48h)
    scene()
  })
}
