// Joins the server's running order to the times that are estimated for it.
import locale
import ../../share/stages { Plan, Recess, Recesses, Stage, is_ordinary }
import ../../src/board { Board, Podium, Speaker }
import ./timetable { Slot }

// `slot` is none while the next hearing has no date.
pub data Turn { number: Int, speaker: Speaker, slot: Slot? }

// The part of a hearing that's still to come. It ends when time is up, even if that has passed.
pub data Remainder { starts: Moment, ends: Moment }

pub fn of(board: Board, stage: Stage, recesses: Recesses, now: Moment) -> List<Turn> {
  // The page keeps the server's order, and has times exactly when a hearing is planned or open.
  claim result.size == board.order.size
  claim every i in 0..result.size {
    result[i].number == i + 1
      and result[i].speaker == board.order[i]
      and (result[i].slot is none) == (stage is :unscheduled | :concluded)
  }

  // Each slot is as long as its own speaker's minutes, and follows the one before.
  claim every turn in result {
    if turn.slot is some(slot) { slot.ends == slot.starts + 1m * turn.speaker.minutes }
  }

  claim every i in 0..result.size {
    if result[i].slot is some(slot) {
      if i == 0 {
        slot.starts == first_start(board, stage, recesses, now)
      } else {
        result[i - 1].slot is some(previous) and slot.starts == previous.ends + 30s
      }
    }
  }

  // The marks go by the end of this hearing.
  claim every turn in result {
    if turn.slot is some(slot) {
      (slot.outlook is :unlikely) == (slot.starts >= time_is_up(stage, recesses, now))
        and (slot.outlook is :borderline)
          == (slot.starts < time_is_up(stage, recesses, now) < slot.ends)
    }
  }

  slots = match remainder(stage, recesses, now) {
    some(rest) => {
      minutes = board.order.map(speaker => u16(speaker.minutes))
      timetable.estimate(minutes, podium_is_free(board.podium, rest.starts), rest.ends)
    }
    none => List<Slot>()
  }

  List.filled_by(board.order.size, i => Turn {
    number: i + 1,
    speaker: board.order[i],
    slot: slots.get(i),
  })
}

// A hearing that's late in opening or resuming is expected at any moment, and loses no time by
// that.
pub fn remainder(stage: Stage, recesses: Recesses, now: Moment) -> Remainder? {
  plan = try stage.plan()
  starts = max(now, plan.starts)
  if stage is :scheduled(_) {
    return Remainder { starts, ends: starts + 1m * plan.minutes }
  }

  recess = recesses.current else return Remainder { starts, ends: plan.ends() + recesses.length }
  resumes = max(now, recess.expected_end)
  Remainder { starts: resumes, ends: resumes + recesses.time_left(plan, now) }
}

// This is negative once the speaker has run over.
pub fn time_left(podium: Podium, now: Moment) -> Duration {
  1m * podium.speaker.minutes - podium.timer.time_spoken(podium.started, now)
}

pub fn Turn.time(self) -> Text {
  if @slot is some(slot) { locale.moment_time(slot.starts) } else { "–" }
}

// A speaker who is paused is expected to resume at `earliest`.
fn podium_is_free(podium: Podium?, earliest: Moment) -> Moment {
  current = podium else return earliest
  from = current.timer.step_time(current.started, earliest)
  from + max(0s, time_left(current, from)) + timetable.changeover
}

// The first person waits for the hearing to start or resume, and for anyone at the podium to use
// their time.
spec fn first_start(board: Board, stage: Stage, recesses: Recesses, now: Moment) -> Moment {
  opens = match (stage, recesses.current) {
    (:in_session(_), some(recess)) => max(now, recess.expected_end)
    (:scheduled(plan) | :in_session(plan), _) => max(now, plan.starts)
    else => now
  }

  podium = board.podium else return opens
  switched = podium.timer.switched else podium.started
  runs_from = if podium.timer.is_paused { max(opens, switched) } else { switched }
  max(max(opens, switched), runs_from + (1m * podium.speaker.minutes - podium.timer.charged)) + 30s
}

spec fn time_is_up(stage: Stage, recesses: Recesses, now: Moment) -> Moment {
  match stage {
    :scheduled(plan) => max(now, plan.starts) + 1m * plan.minutes
    :in_session(plan) => {
      ends = plan.starts + 1m * plan.minutes + recesses.length
      recess = recesses.current else return ends
      max(now, recess.expected_end) + (ends - recess.started)
    }
    else => now
  }
}

// However long a recess is expected to last, and however late it runs, the first speaker is as far
// from the hearing's end as when it was called. So everyone keeps their mark.
pub proof fn a_recess_changes_no_mark(
  board: Board,
  plan: Plan,
  earlier: Recesses,
  recess: Recess,
  now: Moment,
) {
  require earlier.current is none and plan.starts <= recess.started
  require is_ordinary(plan.starts)
    and is_ordinary(recess.started)
    and is_ordinary(recess.expected_end)
    and is_ordinary(now)
  require 0s <= earlier.length <= recess.started - plan.starts and recess.started <= now
  require if board.podium is some(podium) {
    podium.timer.fits(podium.started)
      and podium.timer.pauses < Int.max_value()
      and plan.starts <= podium.started
      and (podium.timer.switched else podium.started) <= recess.started
      and 0 <= podium.speaker.minutes <= u16.max_value()
  }

  spec stage = Stage.in_session(plan)
  spec during = Recesses { ..earlier, current: recess }
  spec stopped = Board {
    ..board,
    podium: board.podium.map(it => Podium {
      ..it,
      timer: it.timer.paused(it.started, recess.started),
    }),
  }

  claim time_is_up(stage, during, now) - first_start(stopped, stage, during, now)
    == time_is_up(stage, earlier, recess.started)
      - first_start(board, stage, earlier, recess.started)
}
