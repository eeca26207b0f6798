// What a visitor reads on a matter's main screen. Every figure here was worked out by hand.
import calls { Seen }
import test_tabs { BrowserTab, css }
import time
import server/scenarios { anonymous, wait }
import ./chamber { Chamber, shown, tonight }
import ./hearings
import ./main { play }
import ./podium
import ./scenes { crowded }

with scenarios, test_tabs

test "a visitor sees the order, the estimated times, and who is unlikely to be reached" {
  play(() => {
    chamber = crowded()
    chamber.schedule(12)
    tab = chamber.tab(anonymous())
    expect shown(tab, ".facts > span")
      == ["Hearing 1", "Mar 1, 2027, 7:00 PM", "12 minutes", "City Hall"]
    expect shown(tab, ".order .place") == ["1", "2", "3", "4", "5"]
    expect shown(tab, ".order strong") == ["Cy", "bo", "Flo", "Di", "Ed"]
    expect shown(tab, ".order .position") == ["For", "Against", "Neutral", "For", "Against"]
    expect shown(tab, ".order .minutes") == ["3", "6", "3", "3", "3"]
    expect shown(tab, ".order time") == ["7:00 PM", "7:03 PM", "7:10 PM", "7:13 PM", "7:17 PM"]
    expect shown(tab, ".order .outlook")
      == ["Likely", "Likely", "Borderline", "Unlikely to be reached", "Unlikely to be reached"]

    tab.type("Find a name", "ann")
    wait(1s)
    expect shown(tab, ".order .place") == ["2"] and tab.is_visible("With minutes from ann")
  })
}

test "the forecast counts each outlook, and draws each speech to scale" {
  play(() => {
    chamber = crowded()
    chamber.schedule(14)
    tab = chamber.tab(anonymous())
    expect shown(tab, ".forecast dt")
      == ["Waiting", "Likely", "Borderline", "Unlikely to be reached"]
    expect shown(tab, ".forecast dd") == ["5", "3", "1", "1"]

    // The whole list takes 20 minutes, and bo's 6 begin after 3½.
    bo = css(".timeline rect:nth-of-type(2)")
    expect tab.attribute(bo, "x") == "17.5%" and tab.attribute(bo, "width") == "30%"
    expect tab.attribute(css(".timeline line"), "x1") == "70%"
    expect tab.count(css(".timeline .unreached")) == 1
    expect shown(tab, "figcaption") == ["Time is up at 7:14 PM"]
  })
}

test "the countdown runs from a speaker's pooled minutes, and then counts their overrun" {
  play(() => {
    chamber = crowded()
    chamber.open()
    chamber.hear_next()
    tab = chamber.tab(anonymous())
    expect shown(tab, ".floor .caption, .floor strong") == ["Up next", "bo"]
    chamber.start_next()
    wait(55.7s)
    expect shown(tab, ".floor .caption, .floor strong") == ["Now speaking", "bo"]
    expect shown(tab, ".countdown") == ["5:05 left"]
    wait(314s)
    expect shown(tab, ".countdown.danger") == ["0:10 over"]
  })
}

test "the estimates wait for the speaker, and slip when they run over" {
  play(() => {
    chamber = crowded()
    chamber.open(12)
    chamber.start_next()
    tab = chamber.tab(anonymous())
    wait(2m)
    expect shown(tab, ".order time") == ["9:03 AM", "9:10 AM", "9:13 AM", "9:17 AM"]
    wait(190s)
    expect shown(tab, ".order time") == ["9:05 AM", "9:12 AM", "9:15 AM", "9:19 AM"]
    expect shown(tab, ".order .outlook")[..2] == ["Likely", "Unlikely to be reached"]
  })
}

test "a hearing that's late in opening is estimated from now, at its full length" {
  play(() => {
    chamber = crowded()
    chamber.schedule(12)
    wait(11h)
    tab = chamber.tab(anonymous())
    expect shown(tab, ".order time")[..2] == ["8:00 PM", "8:03 PM"]
    expect shown(tab, ".order .outlook")[..3] == ["Likely", "Likely", "Borderline"]
  })
}

test "estimates run past midnight, even on the last day that a date can name" {
  play(() => {
    chamber = crowded()
    var plan = tonight(12)
    plan.starts =
      time.parse(each("2027-03-01T23:55:00Z", "9999-12-31T23:55:00Z")) else panic("it's valid")
    chamber.clerk.send(Server.hearings.schedule(chamber.seen(), plan))
    tab = chamber.tab(anonymous())
    expect shown(tab, ".order time")[..3] == ["11:55 PM", "11:58 PM", "12:05 AM"]
    expect shown(tab, ".forecast dd") == ["5", "2", "1", "2"]
  })
}

test "an open page follows the hearing, and shows who is carried over at its close" {
  play(() => {
    chamber = crowded()
    chamber.open()
    tab = chamber.tab(anonymous())
    chamber.hear_next()
    chamber.clerk.send(Server.podium.pass_over(Seen.of(chamber.board().order[0].ticket)))
    wait(2s)
    expect shown(tab, ".order strong") == ["Ed", "Flo", "Di"]
      and shown(tab, ".out-of-line strong") == ["bo"]

    chamber.close()
    _ = chamber.at_desk("Gil", :neutral)
    wait(2s)
    expect shown(tab, ".order strong") == ["bo", "Flo", "Di", "Ed", "Gil"]
    expect shown(tab, ".order .speaker .badge").size == 4
    expect tab.is_visible("Date to be announced") and shown(tab, ".order .outlook").is_empty()
  })
}

fn with_speakers(count: Int) -> Chamber {
  chamber = Chamber()
  for number in 1..=count { _ = chamber.at_desk("Speaker {number}", :oppose) }
  chamber.open()
  chamber
}

test "someone who reads ten rows at a time can still turn the page as the list shrinks" {
  play(() => {
    chamber = with_speakers(26)
    tab = chamber.tab(anonymous())
    tab.type(css("select"), "10")
    chamber.hear_next()
    wait(2s)
    expect shown(tab, ".order strong").size == 10 and tab.is_visible("Next page")
  })
}

fn names_on_every_page(tab: BrowserTab) -> List<Text> {
  while can_press(tab, "Previous page") { tab.click("Previous page") }
  var names = shown(tab, ".order strong")
  while can_press(tab, "Next page") {
    tab.click("Next page")
    names += shown(tab, ".order strong")
  }

  names
}

fn can_press(tab: BrowserTab, label: Str) -> Bool {
  tab.is_visible(label) and not tab.is_disabled(label)
}

test "the whole running order can be read all evening, whatever the size of a page" {
  play(() => {
    chamber = with_speakers(31)
    tab = chamber.tab(anonymous())
    tab.type(css("select"), each("10", "25", "50", "100"))
    for _ in 0..6 {
      for _ in 0..5 { chamber.hear_next() }
      wait(2s)
      expect names_on_every_page(tab) == chamber.order()
    }
  })
}

test "an empty list and a wrong address each say so" {
  play(() => {
    expect Chamber().tab(anonymous()).is_visible("Nobody is waiting to speak.")
    expect anonymous().open_tab("/matters/9").is_visible("There's no such matter.")
  })
}

test "the room display shows the speaker and the next five, with nobody signed in" {
  play(() => {
    chamber = crowded()
    _ = (chamber.at_desk("Gil", :oppose), chamber.at_desk("Hal", :oppose))
    chamber.schedule()
    tab = chamber.tab(anonymous(), "/display")
    expect tab.is_visible("The hearing hasn't opened yet.") and tab.is_visible("and 2 more")

    chamber.open(1)
    chamber.start_next()
    wait(70s)
    expect shown(tab, ".floor strong") == ["Cy"]
    expect shown(tab, ".coming-up strong") == ["bo", "Flo", "Di", "Ed", "Gil"]
    chamber.record()
    wait(2s)
    expect tab.is_visible("Time is up.")
  })
}
