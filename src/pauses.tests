// Pausing a speaker. Each scene starts at 9:00, and each call in it takes a few milliseconds.
import calls { Seen }
import test_tabs
import server/scenarios { anonymous, kill, move_clock, start, wait }
import ./chamber { Chamber, pausing, refusal, resuming, shown }
import ./hearings
import ./main { play }
import ./people { invited }
import ./podium
import ./scenes { ann_speaking }

with scenarios

test "a paused speaker keeps the podium and the minutes, and can be recorded" with test_tabs {
  play(() => {
    chamber = Chamber()
    (ann, bo, cy) = chamber.three_residents()
    expect cy.give(ann) == ""
    chamber.open()
    chamber.start_next()
    wait(5s)
    chamber.pause()
    wait(25s)
    expect chamber.undo_start() == "That speech has run for 30 seconds, so it can only be recorded."
    expect cy.take_back(ann) == "Those minutes are being spoken right now."
    busy = "Someone is speaking. Record their speech first."
    expect refusal(chamber.clerk, Server.podium.start(Seen.of(bo.ticket))) == busy
    expect refusal(chamber.clerk, Server.hearings.close(chamber.seen())) == busy

    wait(90s)
    chamber.record()
    expect chamber.download() == [`1,"Mar 1, 2027, 9:00 AM",Ann,For,Cy,6,5,Spoke,115`]
    chamber.start_next()
    expect chamber.speaking().speaker.name == "Bo" and not chamber.speaking().timer.is_paused
  })
}

test "a pause is refused with nobody at the podium, or if it was meant for an earlier speech" {
  play(() => {
    chamber = ann_speaking()
    undone = chamber.speaking()
    chamber.pause()
    expect chamber.undo_start() == ""
    expect refusal(chamber.clerk, pausing(undone)) == "That speech was canceled."
    chamber.start_next()
    expect refusal(chamber.clerk, pausing(undone)) == "That speech was canceled."

    chamber.pause()
    recorded = chamber.speaking()
    chamber.record()
    for call in [pausing(recorded), resuming(recorded)] {
      expect refusal(chamber.clerk, call) == "That speech has already been recorded."
    }
  })
}

test "a speech can be paused and resumed after the hearing's time is up" {
  play(() => {
    chamber = Chamber()
    _ = chamber.three_residents()
    chamber.open()
    wait(29m)
    chamber.start_next()
    wait(2m)
    expect refusal(chamber.clerk, pausing(chamber.speaking())) == ""
    expect refusal(chamber.clerk, resuming(chamber.speaking())) == ""
  })
}

test "a second clerk whose screen is behind can't move a pause, or undo a later press" {
  play(() => {
    (deputy, _) = invited("deputy", :clerk)
    chamber = ann_speaking()
    running = chamber.speaking()
    chamber.pause()
    first_pause = chamber.speaking()
    wait(10s)
    expect refusal(deputy, pausing(running)) == "That speech is already paused."
    expect chamber.speaking() == first_pause

    chamber.resume_speech()
    expect refusal(deputy, resuming(first_pause)) == "That speech has already been resumed."
    expect refusal(deputy, pausing(running))
      == "That speech has just been paused and resumed. Check it, and try again."

    chamber.pause()
    expect refusal(deputy, resuming(first_pause))
      == "That pause is over, and the speech has been paused again."
    expect chamber.speaking().timer.is_paused
  })
}

test "neither the speaker nor a visitor can pause a speech or resume it" {
  play(() => {
    chamber = Chamber()
    (ann, _, _) = chamber.three_residents()
    chamber.open()
    chamber.start_next()
    is_paused = each(false, true)
    if is_paused { chamber.pause() }
    call = if is_paused { resuming(chamber.speaking()) } else { pausing(chamber.speaking()) }
    expect ann.client.send(call) fails e and e.kind is :forbidden
    expect anonymous().send(call) fails e and e.kind is :signed_out
  })
}

test "a speech stays paused through a restart" {
  play(() => {
    chamber = ann_speaking()
    wait(1m)
    chamber.pause()
    paused = chamber.speaking()
    kill()
    wait(2m)
    start([])
    expect chamber.speaking() == paused and paused.timer.charged.seconds() == 60
  })
}

test "a pause and a stretch of speaking count as nothing if the clock is set back during them" {
  play(() => {
    chamber = ann_speaking()
    wait(1m)
    chamber.pause()
    move_clock(-5m)
    chamber.resume_speech()
    move_clock(-5m)
    if each(false, true) { chamber.pause() }
    chamber.record()
    expect chamber.speeches().map(it => (it.length, it.paused)) == [(60s, some(0s))]
  })
}

test "each total is rounded down, and not each pause" {
  play(() => {
    chamber = ann_speaking()
    for _ in 0..3 {
      wait(0.9s)
      chamber.pause()
      wait(0.6s)
      chamber.resume_speech()
    }

    chamber.record()
    expect chamber.speeches().map(it => (it.length, it.paused)) == [(2s, some(1s))]
  })
}

// ## Through the page

test "the record leaves both pauses out of the time spoken, and shows how long they took"
    with test_tabs {
  play(() => {
    chamber = ann_speaking()
    for length in [2m, 30s] {
      wait(1m)
      chamber.pause()
      wait(length)
      chamber.resume_speech()
    }

    wait(50s)
    chamber.record()
    chamber.hear_next()
    tab = chamber.tab(anonymous(), "/record")
    expect shown(tab, ".hearing :is(strong, small, .figure)")
      == ["Ann", "Paused for 2:30", "9:00 AM", "3:00", "2:50", "Bo", "9:05 AM", "3:00", "0:00"]
    expect shown(tab, ".shares strong") == ["2:50", "0:00", "0:00"]
    expect shown(tab, ".facts > span")[1] == "Until 9:30 AM"
    expect chamber.download()[0] == `1,"Mar 1, 2027, 9:00 AM",Ann,For,,3,170,Spoke,150`
  })
}

test "each screen freezes the countdown, while the estimates slip and the hearing's clock runs"
    with test_tabs {
  play(() => {
    chamber = ann_speaking()
    wait(1m)
    chamber.pause()
    screen = each("/desk", "", "/display")
    tab = chamber.tab(if screen == "/desk" { copy chamber.clerk } else { anonymous() }, screen)
    wait(1m)
    expect shown(tab, ".clock > *") == ["2:00 left", "Clock paused"]
    expect shown(tab, "time") == ["9:04 AM", "9:08 AM"]
    wait(1m)
    expect shown(tab, ".clock > *") == ["2:00 left", "Clock paused"]
    expect shown(tab, "time") == ["9:05 AM", "9:09 AM"]

    chamber.resume_speech()
    wait(40.7s)
    expect shown(tab, ".clock > *") == ["1:20 left"]
    expect shown(tab, "time") == ["9:05 AM", "9:09 AM"]
    expect shown(tab, ".facts > span")[1] == "Until 9:30 AM"
  })
}

test "one press pauses or resumes, and a double click does no more" with test_tabs {
  play(() => {
    chamber = ann_speaking()
    desk = chamber.tab(chamber.clerk, "/desk")
    wait(each(2s, 40s))  // The undo is on the desk, or it has gone.
    is_double = each(false, true)
    for label in ["Pause", "Resume", "Pause"] {
      if is_double { desk.double_click(label) } else { desk.click(label) }
      wait(2s)
      expect chamber.speaking().timer.is_paused == (label == "Pause")
    }

    expect chamber.speaking().timer.pauses == 2 and chamber.rows().is_empty()
  })
}

test "a clerk whose pause arrives second is told that it's already paused" with test_tabs {
  play(() => {
    chamber = ann_speaking()
    desk = chamber.tab(invited("deputy", :clerk).0, "/desk")
    desk.set_network(:late_request(3s))
    desk.click("Pause")
    chamber.pause()
    first_press = chamber.speaking()
    wait(10s)
    expect desk.screen().contains("That speech is already paused.")
    expect chamber.speaking() == first_press
  })
}
