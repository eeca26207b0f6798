// Where a matter stands, and the plan for its current hearing.

pub const max_hearing_minutes = 720

pub type Place = Text
  where not it.is_blank() and it.char_count() <= 120, "Say where, in up to 120 characters."

pub type Length = Int where 1 <= it <= max_hearing_minutes, "Choose from 1 to 720 minutes."

pub data Plan { starts: Moment, place: Place, minutes: Length = 90 }

pub fn Plan.ends(self) -> Moment { @starts + 1m * @minutes }

pub type Stage =
  | unscheduled
  | scheduled(Plan)
  | in_session(Plan)  // This plan starts when the clerk opened the hearing.
  | concluded

pub fn Stage.plan(self) -> Plan? {
  match self {
    :scheduled(plan) | :in_session(plan) => plan
    else => none
  }
}
