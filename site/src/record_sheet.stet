// The record as a spreadsheet, for the clerk's minutes or a reporter.
import csv
import locale
import ../../src/record { Row }

pub fn text(rows: [Row]) -> Text {
  var sheet = csv.Writer.for_people(',', [:general, :general, :words, :words, :words])
  sheet.write_row([
    "Hearing", "Started", "Speaker", "Position", "Donors", "Minutes allowed", "Seconds spoken",
    "Event", "Seconds stopped",
  ])
  for row in rows {
    hearing = row.hearing.map(number => "{number}") else ""
    common: List<Text> = [
      hearing,
      locale.date_time(row.at),
      row.name else "",
      row.position?.label else "",
    ]
    rest: List<Text> = match row.event {
      :spoke(speech) => [
        speech.donors.join("; "),
        "{speech.minutes}",
        "{speech.length.seconds()}",
        "Spoke",
        "{(speech.paused else 0s).seconds()}",
      ]
      :not_here => ["", "", "", "Not here", ""]
      :struck_out(strike) => ["", "", "", "Struck out as a duplicate of {strike.repeated}", ""]
      :removed => ["", "", "", "Removed by a clerk", ""]
      :recess(length) => ["", "", "", "Recess", "{length.seconds()}"]
    }

    sheet.write_row(common + rest)
  }

  "\u{feff}{sheet.take_text()}"  // Without that mark, Excel garbles accented names.
}
