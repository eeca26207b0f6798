// Joins the server's running order to the times that are estimated for it.
import locale
import ../../share/stages { Plan, Stage }
import ../../src/board { Board, Podium, Speaker }
import ./timetable { Slot }

// `slot` is none while the next hearing has no date.
pub data Turn { number: Int, speaker: Speaker, slot: Slot? }

pub fn of(board: Board, stage: Stage, now: Moment) -> List<Turn> {
  slots = match expected_plan(stage, now) {
    some(plan) => {
      minutes = board.order.map(speaker => u16(speaker.minutes))
      timetable.estimate(minutes, podium_is_free(board.podium, max(now, plan.starts)), plan.ends())
    }
    none => List<Slot>()
  }

  List.filled_by(board.order.size, i => Turn {
    number: i + 1,
    speaker: board.order[i],
    slot: slots.get(i),
  })
}

// A hearing that's late in opening is expected at any moment, and still gets its full length.
pub fn expected_plan(stage: Stage, now: Moment) -> Plan? {
  if stage is :scheduled(plan) {
    Plan { ..plan, starts: max(now, plan.starts) }
  } else {
    stage.plan()
  }
}

// Returns none unless a hearing is open and has time left.
pub fn next_to_call(board: Board, stage: Stage, now: Moment) -> Speaker? {
  if stage is :in_session(plan) and now < plan.ends() { board.order.first() } else { none }
}

pub fn time_runs_out(podium: Podium) -> Moment { podium.started + 1m * podium.speaker.minutes }

pub fn Turn.time(self) -> Text {
  if @slot is some(slot) { locale.moment_time(slot.starts) } else { "–" }
}

fn podium_is_free(podium: Podium?, earliest: Moment) -> Moment {
  current = podium else return earliest
  max(earliest, time_runs_out(current)) + timetable.changeover
}
