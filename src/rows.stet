// The rows that the server saves. state.stet puts them in tables.
import ../share/details { Details }
import ../share/stages { Plan, Stage }

pub type UserName = Text
  where not it.is_blank() and it.char_count() <= 100, "Enter a name of up to 100 characters."

// One question before the city. It has one speakers' list, however many hearings that takes.
// `hearing` is the number of the one that's open, or else of the next.
pub data Matter { details: Details, hearing: Int = 1, stage: Stage = :unscheduled }

pub data ClosedHearing { plan: Plan, closed: Moment }
