// What a page shows when its device's clock is wrong.
import test_tabs { BrowserTab, open_blank_tab }
import server/scenarios { anonymous, move_clock, wait }
import ./chamber { Chamber, shown }
import ./main { play_with_true_server }
import ./board

with scenarios, test_tabs

// A 12-minute hearing opens at 9:00, and Ann starts at once. Bo, Cy and Dee are waiting.
fn ann_speaking() -> Chamber {
  chamber = Chamber()
  _ = (chamber.at_desk("Ann", :support), chamber.at_desk("Bo", :oppose))
  _ = (chamber.at_desk("Cy", :support), chamber.at_desk("Dee", :oppose))
  chamber.open(12)
  chamber.start_next()
  chamber
}

// Returns the countdown in seconds, which is negative once the speaker has run over.
fn countdown(tab: BrowserTab) -> Int {
  text = copy shown(tab, ".countdown")[0]
  (figure, some(word)) = text.cut(' ') else panic("it says left or over")
  (minutes, some(seconds)) = figure.cut(':') else panic("it has a colon")
  total = 60 * (minutes.to_int() else panic("minutes")) + (seconds.to_int() else panic("seconds"))
  if word == "over" { -total } else { total }
}

// A fault only holds one reply, so this sets it again before the page can next ask for the time.
fn hold_next_reply(tab: BrowserTab, delay: Duration) {
  tab.set_network(:late_reply(delay), only: "board/time", optional: true)
}

fn open_slowly(delay: Duration) -> BrowserTab {
  tab = open_blank_tab()
  hold_next_reply(tab, delay)
  tab.visit("/matters/1")
  tab
}

test "a visitor whose clock is four minutes out gets the right times on a slow connection" {
  set_time_limit(2m)
  play_with_true_server(() => {
    _ = ann_speaking()
    move_clock(each(4m, -4m))
    tab = open_slowly(3.1s)
    for _ in 0..80 {
      hold_next_reply(tab, 3.1s)
      wait(1s)
    }

    expect 96 <= countdown(tab) <= 104
    expect shown(tab, ".order .outlook") == ["Likely", "Likely", "Borderline"]
  })
}

test "the desk's countdown is right within five seconds of its clock changing" {
  play_with_true_server(() => {
    (chamber, (error, change)) = (ann_speaking(), each((1h, -1h), (0s, 1h)))
    move_clock(error)
    desk = chamber.tab(chamber.clerk, "/desk")
    wait(20s)
    move_clock(change)
    wait(5s)

    // A scene's browsers share a clock, so the display is opened once that has changed.
    display = chamber.tab(anonymous(), "/display")
    for elapsed in 26..36 {
      wait(1s)
      expect (countdown(desk) - countdown(display)).abs() <= 1
      expect (countdown(desk) - (180 - elapsed)).abs() <= 1
    }
  })
}
