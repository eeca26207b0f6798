// What a clerk says about a matter. A form shows the message that follows each `where`.

pub type Title = Text
  where not it.is_blank() and it.char_count() <= 120, "Enter a title of up to 120 characters."

pub type Summary = Text where it.char_count() <= 1_000, "Keep the summary to 1,000 characters."
pub type MinutesEach = Int where 1 <= it <= 15, "Choose from 1 to 15 minutes."
pub type DonorLimit = Int where 1 <= it <= 50, "Choose from 1 to 50 donors."

pub data Details {
  title: Title,
  summary: Summary = "",
  minutes_each: MinutesEach = 3,
  max_donors: DonorLimit = 4,
}
