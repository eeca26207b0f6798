// The time by the server's clock, since a phone's own may be minutes out.
import ../../src/board

pub var now = Clock.now()
var server_lead = 0s

task tick {
  loop {
    await sleep(500ms)
    @now = Clock.now() + @server_lead
  }
}

task set_by_server {
  loop {
    await synchronize()
    await sleep(1m)
  }
}

// If the server is slow or out of reach, the last setting is better than a new one.
fn synchronize() {
  asked = Clock.now()
  server_time = await Server.board.time() catch _ { return }
  round_trip = Clock.now() - asked
  if round_trip < 3s { @server_lead = server_time - (asked + round_trip / 2) }
}
