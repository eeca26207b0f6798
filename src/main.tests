// Scenes run the real main on a simulated network, disk and clock. items.tests has examples.
import server/scenarios
import ./account { joined }  // so that stet eval has it

// Starts the server and runs a scene. In this one, `move_clock` moves every clock at once.
pub fn play(scene: fn()) { play_on(main, scene) }

// In this one, `move_clock` only moves the browsers' clocks.
pub fn play_with_true_server(scene: fn()) { play_on(main_on_true_clock, scene) }

type TrueClock { started: Moment, reading: MonotonicTime }

TrueClock is Clock {
  fn now(self) -> Moment { @started + (Clock.monotonic() - @reading) }

  forward monotonic, monotonic_micros
}

fn main_on_true_clock() -> u8 {
  with Clock = TrueClock { started: Clock.now(), reading: Clock.monotonic() } { main() }
}

// Put any settings that the server needs here, as in "LIMIT=5".
fn play_on(server: concurrent fn() -> u8, scene: fn()) {
  settings: [Str] = [
    "ADMIN_EMAIL=admin@example.com",
    "ADMIN_PASSWORD=a-password",
    "SMTP={scenarios.mail_relay_address("smtp")}",
    "MAIL_FROM=app@example.com",
    "SITE_URL=https://app.example",
  ]

  scenarios.run(server, settings: settings, scene)
}
