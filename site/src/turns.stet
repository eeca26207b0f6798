// Joins the server's running order to the times that are estimated for it.
import locale
import ../../share/stages { Plan, Stage }
import ../../src/board { Board, Podium, Speaker }
import ./timetable { Slot }

// `slot` is none while the next hearing has no date.
pub data Turn { number: Int, speaker: Speaker, slot: Slot? }

pub fn of(board: Board, stage: Stage, now: Moment) -> List<Turn> {
  // The page keeps the server's order, and has times exactly when a hearing is planned or open.
  claim result.size == board.order.size
  claim every i in 0..result.size {
    result[i].number == i + 1
      and result[i].speaker == board.order[i]
      and (result[i].slot is none) == (stage is :unscheduled | :concluded)
  }

  // Each slot is as long as its own speaker's minutes, and follows the one before.
  claim every turn in result {
    if turn.slot is some(slot) { slot.ends == slot.starts + 1m * turn.speaker.minutes }
  }

  claim every i in 0..result.size {
    if result[i].slot is some(slot) {
      if i == 0 {
        slot.starts == first_start(board, stage, now)
      } else {
        result[i - 1].slot is some(previous) and slot.starts == previous.ends + 30s
      }
    }
  }

  // The marks go by the end of this hearing.
  claim every turn in result {
    if turn.slot is some(slot) {
      (slot.outlook is :unlikely) == (slot.starts >= time_is_up(stage, now))
        and (slot.outlook is :borderline) == (slot.starts < time_is_up(stage, now) < slot.ends)
    }
  }

  slots = match expected_plan(stage, now) {
    some(plan) => {
      minutes = board.order.map(speaker => u16(speaker.minutes))
      timetable.estimate(minutes, podium_is_free(board.podium, max(now, plan.starts)), plan.ends())
    }
    none => List<Slot>()
  }

  List.filled_by(board.order.size, i => Turn {
    number: i + 1,
    speaker: board.order[i],
    slot: slots.get(i),
  })
}

// A hearing that's late in opening is expected at any moment, and still gets its full length.
pub fn expected_plan(stage: Stage, now: Moment) -> Plan? {
  if stage is :scheduled(plan) {
    Plan { ..plan, starts: max(now, plan.starts) }
  } else {
    stage.plan()
  }
}

// Returns none unless a hearing is open and has time left.
pub fn next_to_call(board: Board, stage: Stage, now: Moment) -> Speaker? {
  if stage is :in_session(plan) and now < plan.ends() { board.order.first() } else { none }
}

// This is negative once the speaker has run over.
pub fn time_left(podium: Podium, now: Moment) -> Duration {
  1m * podium.speaker.minutes - podium.timer.time_spoken(podium.started, now)
}

pub fn Turn.time(self) -> Text {
  if @slot is some(slot) { locale.moment_time(slot.starts) } else { "–" }
}

// A speaker who is paused is expected to resume at `earliest`.
fn podium_is_free(podium: Podium?, earliest: Moment) -> Moment {
  current = podium else return earliest
  from = current.timer.step_time(current.started, earliest)
  from + max(0s, time_left(current, from)) + timetable.changeover
}

// The first person waits for the hearing to start, and for anyone at the podium to use their time.
spec fn first_start(board: Board, stage: Stage, now: Moment) -> Moment {
  opens = if stage is :scheduled(plan) | :in_session(plan) { max(now, plan.starts) } else { now }
  podium = board.podium else return opens
  switched = podium.timer.switched else podium.started
  runs_from = if podium.timer.is_paused { max(opens, switched) } else { switched }
  max(max(opens, switched), runs_from + (1m * podium.speaker.minutes - podium.timer.charged)) + 30s
}

spec fn time_is_up(stage: Stage, now: Moment) -> Moment {
  match stage {
    :scheduled(plan) => max(now, plan.starts) + 1m * plan.minutes
    :in_session(plan) => plan.starts + 1m * plan.minutes
    else => now
  }
}
