// Scenes run the real main on a simulated network, disk and clock. chamber.tests has their helpers.
import server/scenarios
import ./account { joined }  // so that stet eval has it

// Starts the server and runs a scene. `move_clock` moves its clock and the browsers' together.
pub fn play(scene: fn()) { play_on(main, scene) }

// Put any settings that the server needs here, as in "LIMIT=5".
pub fn play_on(server: concurrent fn() -> u8, scene: fn()) {
  settings: [Str] = [
    "ADMIN_EMAIL=admin@example.com",
    "ADMIN_PASSWORD=a-password",
    "SMTP={scenarios.mail_relay_address("smtp")}",
    "MAIL_FROM=app@example.com",
    "SITE_URL=https://app.example",
  ]

  scenarios.run(server, settings: settings, scene)
}
