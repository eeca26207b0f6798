// The time by the server's clock, since a phone's own may be minutes out. Between replies it runs
// on the device's steady clock, which nobody can set.
import ../../src/board

pub var now = Clock.now()
var is_set_by_server = false

// It was last set to this time, when the steady clock had this reading.
var set_to = Clock.now()
var set_at = Clock.monotonic()

// How often the device's date has jumped.
var jumps = 0

pub view ClockWarning() {
  if not @is_set_by_server {
    <p class="alert warning clock-warning" role="status">
      "Times on this page may be wrong, since it hasn't got the server's time."
    </p>
  }
}

fn current_time() -> Moment { @set_to + (Clock.monotonic() - @set_at) }

task tick {
  loop {
    (date, steady) = (Clock.now(), Clock.monotonic())
    await sleep(500ms)
    @now = current_time()

    // Either the date was changed, or the device slept and its steady clock stood still. Only the
    // server can say which.
    if ((Clock.now() - date) - (Clock.monotonic() - steady)).abs() > 500ms {
      @is_set_by_server = false
      @jumps += 1
    }
  }
}

task set_by_server {
  restart on @jumps

  loop {
    await synchronize()
    await sleep(if @is_set_by_server { 1m } else { 2s })
  }
}

fn synchronize() {
  asked = Clock.monotonic()
  server_time = await Server.board.time() catch _ { return }
  @now = corrected(current_time(), server_time, waited: Clock.monotonic() - asked)
  @set_to = @now
  @set_at = Clock.monotonic()
  @is_set_by_server = true
}

// The server read its clock at some point in the wait, so it's now up to that much later there. A
// guess that fits is kept, so that a slow reply doesn't spoil a good setting.
fn corrected(guess: Moment, server_time: Moment, waited: Duration) -> Moment {
  claim if waited >= 0s { server_time <= result <= server_time + waited }

  if server_time <= guess <= server_time + waited { return guess }

  // Most of a long wait may have gone on tries that were lost.
  server_time + min(waited / 2, 1s)
}
