// The record as a spreadsheet, for the clerk's minutes or a reporter.
import csv
import locale
import ../../src/record { Spoken }

pub fn text(speeches: [Spoken]) -> Text {
  var sheet = csv.Writer.for_people(',', [:general, :general, :words, :words, :words])
  sheet.write_row([
    "Hearing", "Started", "Speaker", "Position", "Donors", "Minutes allowed", "Seconds spoken",
  ])
  for speech in speeches {
    sheet.write_row([
      "{speech.hearing}",
      locale.date_time(speech.started),
      speech.name,
      speech.position.label,
      speech.donors.join("; "),
      "{speech.minutes}",
      "{speech.length.seconds()}",
    ])
  }

  "\u{feff}{sheet.take_text()}"  // Without that mark, Excel garbles accented names.
}
