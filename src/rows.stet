// The rows that the server saves. state.stet puts them in tables.
import ../share/details { Details }

pub type UserName = Text
  where not it.is_blank() and it.char_count() <= 100, "Enter a name of up to 100 characters."

// One question before the city. It has one speakers' list, however many hearings that takes.
pub data Matter { details: Details }
