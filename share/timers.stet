// A speaker's clock. The server and every screen read it in the same way.
import time

// One that has never been paused has run since its speech started.
pub data Timer {
  pauses: Int = 0,  // This counts one that's under way.
  is_paused: Bool = false,
  switched: Moment? = none,    // When it was last paused or resumed.
  charged: time.Seconds = 0s,  // How long it had run by then.
}

// A machine's clock can be set back, but a speech's steps still come in order.
pub fn Timer.step_time(self, started: Moment, now: Moment) -> Moment {
  max(now, @switched else started)
}

pub fn Timer.time_spoken(self, started: Moment, now: Moment) -> Duration {
  if @is_paused { @charged } else { @charged + max(0s, now - (@switched else started)) }
}

// Returns the timer as it is once it's paused. If it already is, that's the same pause.
pub fn Timer.paused(self, started: Moment, now: Moment) -> Timer {
  if @is_paused { return self }
  Timer {
    pauses: @pauses + 1,
    is_paused: true,
    switched: @step_time(started, now),
    charged: @time_spoken(started, now),
  }
}

pub fn Timer.resumed(self, started: Moment, now: Moment) -> Timer {
  require @is_paused

  Timer { ..self, is_paused: false, switched: @step_time(started, now) }
}

// Whether it could have come about by pausing and resuming a speech that started then.
pub spec fn Timer.fits(self, started: Moment) -> Bool {
  switched = @switched else return self == Timer {}
  @pauses > 0 and started <= switched and 0s <= @charged <= switched - started
}

// Whatever the machine's clock does, a speaker is never charged for a pause, or for more than the
// whole speech.
pub proof fn charges_fairly(timer: Timer, started: Moment, now: Moment, later: Moment) {
  require timer.fits(started) and timer.pauses < Int.max_value()

  spec at = timer.step_time(started, now)
  spec spoken = timer.time_spoken(started, now)
  claim Timer {}.fits(started) and 0s <= spoken <= at - started
  claim timer.paused(started, now).fits(started)
  claim timer.paused(started, now).time_spoken(started, later) == spoken
  claim if timer.is_paused {
    resumed = timer.resumed(started, now)
    resumed.fits(started) and resumed.time_spoken(started, later) == spoken + max(0s, later - at)
  }
}
