// What is going on in the chamber, as the desk, the running order and the room display all show it.
import ../../share/stages { Recess, Recesses, Stage }
import ../../src/board { Board, Podium, Speaker }
import ../../src/matters { Notice }
import ./turns { Turn }

// Time is only said to be up while someone is waiting. In a recess nobody is next, so the floor is
// empty unless the recess paused a speech.
pub type Floor = speaking(Podium) | up_next(Speaker) | time_is_up | empty

// `deadline` is when time is expected to be up, or none while the next hearing has no date.
pub data Room { stage: Stage, recess: Recess?, floor: Floor, order: List<Turn>, deadline: Moment? }

pub fn Room.new(notice: Notice, board: Board, now: Moment) -> Room {
  (stage, recesses) = (notice.sitting.stage, notice.recesses)
  Room {
    stage,
    recess: recesses.current,
    floor: floor_of(board, stage, recesses, now),
    order: turns.of(board, stage, recesses, now),
    deadline: turns.remainder(stage, recesses, now)?.ends,
  }
}

fn floor_of(board: Board, stage: Stage, recesses: Recesses, now: Moment) -> Floor {
  if board.podium is some(podium) { return :speaking(podium) }
  if recesses.current is not none { return :empty }
  :in_session(plan) = stage else return :empty
  next = board.order.first() else return :empty
  if recesses.time_left(plan, now) > 0s { :up_next(next) } else { :time_is_up }
}
