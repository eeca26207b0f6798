// What a page shows when its device's clock is wrong.
import test_server { every_time }
import test_tabs { BrowserTab, open_blank_tab }
import server/scenarios { anonymous, move_clock, wait }
import ./chamber { Chamber, shown }
import ./main { play, play_on }

with scenarios, test_tabs

// In this scene, `move_clock` only moves the browsers' clocks.
fn play_with_true_server(scene: fn()) { play_on(main_on_true_clock, scene) }

type TrueClock { started: Moment, reading: MonotonicTime }

TrueClock is Clock {
  fn now(self) -> Moment { @started + (Clock.monotonic() - @reading) }

  forward monotonic, monotonic_micros
}

fn main_on_true_clock() -> u8 {
  with Clock = TrueClock { started: Clock.now(), reading: Clock.monotonic() } { main.main() }
}

// A 12-minute hearing opens at 9:00, and Ann starts at once. Bo, Cy and Dee are waiting.
fn short_hearing() -> Chamber {
  chamber = Chamber()
  _ = (chamber.at_desk("Ann", :support), chamber.at_desk("Bo", :oppose))
  _ = (chamber.at_desk("Cy", :support), chamber.at_desk("Dee", :oppose))
  chamber.open(12)
  chamber.start_next()
  chamber
}

// Returns the countdown in seconds, which is negative once the speaker has run over.
fn countdown(tab: BrowserTab) -> Int {
  text = copy shown(tab, ".countdown")[0]
  (figure, some(word)) = text.cut(' ') else panic("it says left or over")
  (minutes, some(seconds)) = figure.cut(':') else panic("it has a colon")
  total = 60 * (minutes.to_int() else panic("minutes")) + (seconds.to_int() else panic("seconds"))
  if word == "over" { -total } else { total }
}

// A fault only holds one reply, so this sets it again before the page can next ask for the time.
fn hold_next_reply(tab: BrowserTab, delay: Duration) {
  tab.set_network(:late_reply(delay), only: "board/time", optional: true)
}

fn open_slowly(delay: Duration) -> BrowserTab {
  tab = open_blank_tab()
  hold_next_reply(tab, delay)
  tab.visit("/matters/1")
  tab
}

test "the countdown goes by the server's clock when the device's is wrong" {
  play_with_true_server(() => {
    chamber = short_hearing()
    move_clock(each(10m, -10m))
    tab = chamber.tab(anonymous())
    wait(20.7s)
    expect shown(tab, ".countdown") == ["2:40 left"]
  })
}

test "a visitor whose clock is four minutes out gets the right times on a slow connection" {
  set_time_limit(2m)
  play_with_true_server(() => {
    _ = short_hearing()
    move_clock(each(4m, -4m))
    tab = open_slowly(3.1s)
    for _ in 0..80 {
      hold_next_reply(tab, 3.1s)
      wait(1s)
    }

    expect 96 <= countdown(tab) <= 104
    expect shown(tab, ".order .outlook") == ["Likely", "Likely", "Borderline"]
  })
}

test "the desk's countdown is right within five seconds of its clock changing" {
  play_with_true_server(() => {
    (chamber, (error, change)) = (short_hearing(), each((1h, -1h), (0s, 1h)))
    move_clock(error)
    desk = chamber.tab(chamber.clerk, "/desk")
    wait(20s)
    move_clock(change)
    wait(5s)

    // A scene's browsers share a clock, so the display is opened once that has changed.
    display = chamber.tab(anonymous(), "/display")
    for elapsed in 26..36 {
      wait(1s)
      expect (countdown(desk) - countdown(display)).abs() <= 1
      expect (countdown(desk) - (180 - elapsed)).abs() <= 1
    }
  })
}

const warning = "Times on this page may be wrong, since it hasn't got the server's time."

table Link | delay: Duration {
  fast     | 0s
  slow     | 3.1s
  crawling | 12s
  broken   | 0s
}

type Shift = Int where -7_200 <= it <= 7_200

// A page that's reloaded has to learn the time afresh.
data Upset { seconds: Shift, link: Link, is_reloaded: Bool }

// Lets a second pass on that link.
fn pass_second(tab: BrowserTab, link: Link) {
  if link is not :broken { hold_next_reply(tab, link.delay) }
  wait(1s)
}

test "whatever its clock does, a page is right to within a reply's delay, or says that it may not be" (
  upsets: [Upset; 3],
) {
  set_time_limit(5m)
  play_with_true_server(() => {
    chamber = short_hearing()
    (tab, began) = (chamber.tab(anonymous(), "/display"), Clock.monotonic())
    var slowest = 0s
    for upset in upsets {
      if upset.link is :broken {
        tab.set_network(:lost_request(every_time), only: "board/time", optional: true)
      } else {
        hold_next_reply(tab, upset.link.delay)
      }

      move_clock(1s * upset.seconds)
      if upset.is_reloaded { tab.reload() }
      slowest = max(slowest, upset.link.delay)
      for _ in 0..5 + upset.link.delay.seconds() {
        pass_second(tab, upset.link)
        error = 1s * countdown(tab) - (3m - (Clock.monotonic() - began))

        // The countdown is rounded up, and drawn twice a second.
        expect tab.is_visible(warning) or -slowest - 500ms <= error <= slowest + 1.5s
      }

      if upset.link is not :broken { expect not tab.is_visible(warning) }
    }
  })
}

test "every screen says so while it can't learn the server's time, and stops once it has" {
  play_with_true_server(() => {
    _ = short_hearing()
    move_clock(4m)
    tab = open_blank_tab()
    tab.set_network(:lost_request(every_time), only: "board/time")
    tab.visit(each("/", "/matters/1", "/matters/1/display", "/matters/1/record"))
    wait(40s)
    expect tab.is_visible(warning)
    tab.set_network(:ok)
    wait(5s)
    expect not tab.is_visible(warning)
  })
}

// Some devices' steady clocks stand still while they sleep, so all that a page sees is that both
// its own date and the server's have jumped.
test "a device that wakes from sleep catches up within five seconds" {
  play(() => {
    tab = short_hearing().tab(anonymous())
    wait(10s)
    move_clock(2m)
    wait(5s)
    expect 44 <= countdown(tab) <= 46 and not tab.is_visible(warning)
  })
}

test "a page that has learned the time keeps it through an outage, with no warning" {
  play_with_true_server(() => {
    _ = short_hearing()
    move_clock(4m)
    tab = anonymous().open_tab("/matters/1/display")
    wait(1s)
    tab.set_network(:lost_request(every_time), only: "board/time")
    wait(99s)
    expect 79 <= countdown(tab) <= 81 and not tab.is_visible(warning)
  })
}
