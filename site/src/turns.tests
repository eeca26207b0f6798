// The estimates to the second, which the screens only show to the minute.
import ../../share/positions { Position }
import ../../share/stages { Length }
import ../../share/timers { Timer }
import ./timetable { Outlook }

const nine = Moment.epoch() + 9h

fn speaker(ticket: Int, position: Position) -> Speaker {
  Speaker {
    ticket,
    name: "",
    position,
    is_carried_over: false,
    donors: [],
    has_room: false,
    minutes: 3,
  }
}

fn opened(minutes: Length) -> Stage {
  :in_session(Plan { starts: nine, place: "City Hall", minutes })
}

// Ann started at 9:00, and Bo is next.
fn board_with_timer(timer: Timer) -> Board {
  Board {
    podium: Podium { speaker: speaker(1, :support), started: nine, timer },
    order: [speaker(2, :oppose)],
    passed_over: [],
    stranded: [],
  }
}

// Returns how long after 9:00 each is expected to start.
fn starts(order: [Turn]) -> List<Duration> {
  order.filter_map(turn => turn.slot.map(slot => slot.starts - nine))
}

test "a paused speaker is expected to resume at once, and use what they have left" {
  paused = Timer {}.paused(nine, nine + 1m)
  expect starts(of(board_with_timer(paused), opened(30), Recesses {}, nine + 2m)) == [4m + 30s]
  resumed = paused.resumed(nine, nine + 3m)
  expect starts(of(board_with_timer(resumed), opened(30), Recesses {}, nine + 4m)) == [5m + 30s]
}

test "a speaker who is paused when they've run over has nothing left" {
  paused = Timer {}.paused(nine, nine + 4m)
  expect starts(of(board_with_timer(paused), opened(30), Recesses {}, nine + 6m)) == [6m + 30s]
}

// It was called at 9:01.
fn recess_until(expected_end: Moment) -> Recesses {
  Recesses { current: Recess { started: nine + 1m, expected_end, incidents_before: 0 } }
}

test "in a recess the times follow its expected end, or the present, and the marks stay" {
  order = [speaker(1, :support), speaker(2, :oppose), speaker(3, :support), speaker(4, :oppose)]
  board = Board { podium: none, order, passed_over: [], stranded: [] }
  (recesses, now, first) = each(
    (Recesses {}, nine + 1m, 1m),
    (recess_until(nine + 16m), nine + 1m, 16m),
    (recess_until(nine + 16m), nine + 18m, 18m),
    (recess_until(nine + 23m), nine + 18m, 23m),
    (Recesses { finished: 1, length: 19m + 30s }, nine + 20m + 30s, 20m + 30s),
  )

  estimated = of(board, opened(10), recesses, now)
  expect starts(estimated) == [first, first + 3m + 30s, first + 7m, first + 10m + 30s]
  marks: [Outlook] = [:likely, :likely, :borderline, :unlikely]
  expect estimated.filter_map(turn => turn.slot?.outlook) == marks
  expect remainder(opened(10), recesses, now)?.ends == nine + first + 9m
}

test "a speaker who was stopped by a recess is expected to finish after it" {
  board = board_with_timer(Timer {}.paused(nine, nine + 1m))
  expect starts(of(board, opened(30), recess_until(nine + 11m), nine + 1m)) == [13m + 30s]
}
