// The estimates to the second, which the screens only show to the minute.
import ../../share/positions { Position }
import ../../share/timers { Timer }

const nine = Moment.epoch() + 9h

fn speaker(ticket: Int, position: Position) -> Speaker {
  Speaker {
    ticket,
    name: "",
    position,
    is_carried_over: false,
    donors: [],
    has_room: false,
    minutes: 3,
  }
}

fn opened(minutes: stages.Length) -> Stage {
  :in_session(Plan { starts: nine, place: "City Hall", minutes })
}

// Ann started at 9:00, and Bo is next.
fn ann_speaking(timer: Timer) -> Board {
  Board {
    podium: Podium { speaker: speaker(1, :support), started: nine, timer },
    order: [speaker(2, :oppose)],
    passed_over: [],
    stranded: [],
  }
}

// Returns how long after 9:00 each is expected to start.
fn starts(order: [Turn]) -> List<Duration> {
  order.filter_map(turn => turn.slot.map(slot => slot.starts - nine))
}

test "a paused speaker is expected to resume at once, and use what they have left" {
  paused = Timer {}.paused(nine, nine + 1m)
  expect starts(of(ann_speaking(paused), opened(30), nine + 2m)) == [4m + 30s]
  resumed = paused.resumed(nine, nine + 3m)
  expect starts(of(ann_speaking(resumed), opened(30), nine + 4m)) == [5m + 30s]
}

test "a speaker who is paused when they've run over has nothing left" {
  paused = Timer {}.paused(nine, nine + 4m)
  expect starts(of(ann_speaking(paused), opened(30), nine + 6m)) == [6m + 30s]
}
