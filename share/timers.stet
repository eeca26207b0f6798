// A speaker's clock. The server and every screen read it in the same way.
import time

// One that has never been paused has run since its speech started.
pub data Timer {
  pauses: Int = 0,  // This counts one that's under way.
  is_paused: Bool = false,
  switched: Moment? = none,    // When it was last paused or resumed.
  charged: time.Seconds = 0s,  // How long it had run by then.
}

// A machine's clock can be set back, but a speech's steps still come in order.
pub fn Timer.step_time(self, started: Moment, now: Moment) -> Moment {
  max(now, @switched else started)
}

pub fn Timer.time_spoken(self, started: Moment, now: Moment) -> Duration {
  if @is_paused { @charged } else { @charged + max(0s, now - (@switched else started)) }
}

// Returns the timer as it is once it's paused. If it already is, that's the same pause.
pub fn Timer.paused(self, started: Moment, now: Moment) -> Timer {
  if @is_paused { return self }
  Timer {
    pauses: @pauses + 1,
    is_paused: true,
    switched: @step_time(started, now),
    charged: @time_spoken(started, now),
  }
}

pub fn Timer.resumed(self, started: Moment, now: Moment) -> Timer {
  require @is_paused

  Timer { ..self, is_paused: false, switched: @step_time(started, now) }
}
