import ../../share/stages { Plan }
import ../../share/timers { Timer }

const nine = Moment.epoch() + 9h
const plan = Plan { starts: nine, place: "City Hall", minutes: 30 }
const open = Stage.in_session(plan)

const in_recess = Recesses {
  current: Recess { started: nine, expected_end: nine + 10m, incidents_before: 0 },
}

const ann = Speaker {
  ticket: 1,
  name: "Ann",
  position: :support,
  is_carried_over: false,
  donors: [],
  has_room: false,
  minutes: 3,
}

fn board_of(order: List<Speaker>, podium: Podium? = none) -> Board {
  Board { podium, order, passed_over: [], stranded: [] }
}

test "someone is up next only while a hearing is open, has time left and isn't in recess" {
  waiting = board_of([ann])
  expect floor_of(waiting, open, Recesses {}, nine + 30m - 1ms) == :up_next(ann)
  expect floor_of(waiting, open, Recesses {}, nine + 30m) is :time_is_up
  expect floor_of(board_of([]), open, Recesses {}, each(nine, nine + 30m)) is :empty
  expect floor_of(waiting, open, in_recess, nine + 1h) is :empty
  for stage in [Stage.unscheduled, Stage.scheduled(plan), Stage.concluded] {
    expect floor_of(waiting, stage, Recesses {}, nine) is :empty
  }
}

test "a speaker keeps the floor in a recess, and once time is up" {
  podium = Podium { speaker: ann, started: nine, timer: Timer {} }
  expect floor_of(board_of([], podium), open, each(Recesses {}, in_recess), nine + 1h)
    == :speaking(podium)
}
