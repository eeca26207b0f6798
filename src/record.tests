import test_tabs { role }
import server/scenarios { anonymous, kill, move_clock, start, wait }
import ./chamber { Chamber, refusal, shown, withdrawing }
import ./main { play }
import ./registration
import ./scenes { crowded }

with scenarios, test_tabs

fn speak(chamber: Chamber, length: Duration) {
  chamber.start_next()
  wait(length)
  chamber.record()
}

// Cy and bo speak at the first hearing, and Flo and Di at the second, where Ed is still speaking.
fn two_hearings() -> Chamber {
  chamber = crowded()
  chamber.open()
  speak(chamber, 190s)
  speak(chamber, 305s)
  chamber.close()
  chamber.open()
  speak(chamber, 40s)
  speak(chamber, 100s)
  chamber.start_next()
  chamber
}

test "the record lists each hearing's finished speeches, and adds up each position's time" {
  play(() => {
    tab = two_hearings().tab(anonymous(), "/record")
    expect shown(tab, ".shares strong") == ["4:50", "5:05", "0:40"]
    expect shown(tab, ".shares small")
      == ["2 speeches, for 2 residents", "1 speech, for 2 residents", "1 speech, for 1 resident"]
    bar = role(:progressbar, "Share of time: For")
    expect tab.attribute(bar, "value") == "290" and tab.attribute(bar, "max") == "635"
    expect shown(tab, ".hearing h2, .hearing strong")
      == ["Hearing 2", "Flo", "Di", "Hearing 1", "Cy", "bo"]
    expect shown(tab, ".hearing hgroup p")[1] == "City Hall, Mar 1, 2027, 9:00 AM to 9:08 AM"
    expect shown(tab, ".hearing .figure")[6..]
      == ["9:00 AM", "3:00", "3:10", "9:03 AM", "6:00", "5:05"]
  })
}

test "a position's total adds up its speeches' rounded seconds" {
  play(() => {
    chamber = Chamber()
    _ = (chamber.at_desk("Ann", :support), chamber.at_desk("Bo", :support))
    chamber.open()
    for _ in 0..2 { speak(chamber, 40.7s) }
    expect shown(chamber.tab(anonymous(), "/record"), ".shares strong") == ["1:20", "0:00", "0:00"]
  })
}

test "a hearing that's closed the next day isn't recorded as lasting an hour" {
  play(() => {
    chamber = Chamber()
    chamber.open()
    wait(25h)
    chamber.close()
    expect shown(chamber.tab(anonymous(), "/record"), ".hearing hgroup p")
      == ["City Hall, Mar 1, 2027, 9:00 AM to Mar 2, 2027, 10:00 AM"]
  })
}

test "a hearing's end has a date on every screen, unless the reader would assume the right one" {
  play(() => {
    (left_open, until, closed) = each(
      (14h, "9:30 AM", "11:00 PM"),
      (16h, "Mar 1, 2027, 9:30 AM", "Mar 2, 2027, 1:00 AM"),
      (48h, "Mar 1, 2027, 9:30 AM", "Mar 3, 2027, 9:00 AM"),
    )

    chamber = Chamber()
    chamber.open()
    wait(left_open)
    for address in ["/", "/matters/1", "/matters/1/display", "/matters/1/record"] {
      expect shown(anonymous().open_tab(address), ".facts > span")[1] == "Until {until}"
    }

    chamber.close()
    expect shown(chamber.tab(anonymous(), "/record"), ".hearing hgroup p")
      == ["City Hall, Mar 1, 2027, 9:00 AM to {closed}"]
  })
}

test "the download has a row for each speech" {
  play(() => {
    tab = two_hearings().tab(anonymous(), "/record")
    tab.click("Download the record")
    sheet = tab.downloads()[0].text()
    expect sheet.lines().size == 5
    expect sheet.lines()[0]
      .ends_with(",Donors,Minutes allowed,Seconds spoken,Event,Seconds stopped")
    expect sheet.lines()[2].replace("\u{202f}", " ")
      == `1,"Mar 1, 2027, 9:03 AM",bo,Against,ann,6,305,Spoke,0`
  })
}

test "a missed call explains two turns running, even after that person has withdrawn" {
  play(() => {
    chamber = Chamber()
    chamber.open()
    _ = chamber.resident("Ann", :support)
    (bo, _) = (chamber.resident("Bo", :oppose), chamber.resident("Cy", :support))
    speak(chamber, 70s)
    chamber.pass_over_next()
    wait(1m)
    speak(chamber, 20s)
    bo.withdraw()

    tab = chamber.tab(anonymous(), "/record")
    expect shown(tab, ".hearing strong") == ["Ann", "Bo", "Cy"]
    expect shown(tab, ".hearing tbody tr:has(.badge) :is(strong, .badge, .position, .figure)")
      == ["Bo", "Not here", "Against", "9:01 AM", "", ""]
    expect shown(tab, ".shares strong") == ["1:30", "0:00", "0:00"]
    expect shown(tab, ".shares small")[1] == "0 speeches, for 0 residents"
    expect chamber.download() == [
      `1,"Mar 1, 2027, 9:00 AM",Ann,For,,3,70,Spoke,0`,
      `1,"Mar 1, 2027, 9:01 AM",Bo,Against,,,,Not here,`,
      `1,"Mar 1, 2027, 9:02 AM",Cy,For,,3,20,Spoke,0`,
    ]
  })
}

test "a missed call alone can be downloaded, and keeps its place if the clock is set back" {
  play(() => {
    chamber = Chamber()
    chamber.open()
    (ann, _) = (chamber.at_desk("Ann", :support), chamber.at_desk("Bo", :oppose))
    chamber.pass_over_next()
    expect chamber.download() == [`1,"Mar 1, 2027, 9:00 AM",Ann,For,,,,Not here,`]

    move_clock(-5m)
    chamber.hear_next()
    chamber.clerk.send(Server.registration.check_in(ann))
    move_clock(-5m)
    chamber.pass_over_next()
    expect chamber.rows().map(row => row.name else "") == ["Ann", "Bo", "Ann"]
  })
}

test "removals keep their places among a speech, a recess and a missed call" {
  play(() => {
    chamber = Chamber()
    (ann, bo, cy) = chamber.three_residents()
    flo = chamber.at_desk("Flo", :neutral)
    chamber.open()
    chamber.start_next()
    chamber.remove(flo)
    chamber.call_recess()
    expect refusal(chamber.clerk, withdrawing(ann.ticket))
      == "Those minutes are being spoken right now."
    chamber.remove(cy.ticket)
    chamber.resume_hearing()
    chamber.record()
    chamber.pass_over_next()
    chamber.close()
    chamber.remove(bo.ticket)

    expect chamber.download() == [
      `1,"Mar 1, 2027, 9:00 AM",Ann,For,,3,0,Spoke,0`,
      `1,"Mar 1, 2027, 9:00 AM",Flo,Neutral,,,,Removed by a clerk,`,
      `1,"Mar 1, 2027, 9:00 AM",,,,,,Recess,0`,
      `1,"Mar 1, 2027, 9:00 AM",Cy,For,,,,Removed by a clerk,`,
      `1,"Mar 1, 2027, 9:00 AM",Bo,Against,,,,Not here,`,
      `,"Mar 1, 2027, 9:00 AM",Bo,Against,,,,Removed by a clerk,`,
    ]

    tab = chamber.tab(anonymous(), "/record")
    expect shown(tab, ".hearing :is(h2, strong)") == ["Hearing 1", "Ann", "Recess", "Bo"]
    expect shown(tab, "main > h2, .departures strong")
      == ["Struck out or removed", "Flo", "Cy", "Bo"]
  })
}

test "a speech's timer runs on through a restart" {
  play(() => {
    chamber = crowded()
    chamber.open()
    chamber.start_next()
    expect chamber.tab(anonymous(), "/record")
      .is_visible("Speeches will be listed here as they end.")
    kill()
    wait(2m)
    start([])
    chamber.record()
    expect chamber.speeches()[0].length / 1m == 2
  })
}
