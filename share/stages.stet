// Where a matter stands, and the plan and the recesses of its current hearing.
import time

pub const max_hearing_minutes = 720

pub type Place = Text
  where not it.is_blank() and it.char_count() <= 120, "Say where, in up to 120 characters."

pub type Length = Int where 1 <= it <= max_hearing_minutes, "Choose from 1 to 720 minutes."

pub data Plan { starts: Moment, place: Place, minutes: Length = 90 }

// This is the end if there's no recess.
pub fn Plan.ends(self) -> Moment { @starts + 1m * @minutes }

pub type Stage =
  | unscheduled
  | scheduled(Plan)
  | in_session(Plan)  // This plan starts when the clerk opened the hearing.
  | concluded

pub fn Stage.plan(self) -> Plan? {
  match self {
    :scheduled(plan) | :in_session(plan) => plan
    else => none
  }
}

pub type RecessLength = Int where 1 <= it <= 120, "Choose from 1 to 120 minutes."

// `incidents_before` places it on the record, as a speech's does.
pub data Recess { started: Moment, expected_end: Moment, incidents_before: Int }

// Those of the hearing that's open. They're kept out of its plan, so they don't count toward its 12
// hours.
pub data Recesses {
  finished: Int = 0,
  length: time.Seconds = 0s,  // How long the finished ones lasted in all.
  current: Recess? = none,
}

// Returns what the hearing's clock shows, which is negative once time is up.
pub fn Recesses.time_left(self, plan: Plan, now: Moment) -> Duration {
  plan.ends() + @length - (@current?.started else now)
}

// Sums of times are clamped some 18,000 years from now, so claims that they're exact are about the
// 5,000 years from 1970.
pub spec fn is_ordinary(moment: Moment) -> Bool {
  0s <= moment - Moment.epoch() < 24h * 365 * 5_000
}
