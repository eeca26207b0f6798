// Recesses. Each scene starts at 9:00, and each call in it takes a few milliseconds.
import calls { Seen }
import test_tabs
import server/scenarios { anonymous, kill, move_clock, start, wait }
import ./chamber { Chamber, pausing, refusal, resuming, shown }
import ./hearings
import ./main { play }
import ./people { invited }
import ./podium
import ./registration
import ./gifts
import ./duplicates
import ./scenes { ann_speaking }

with scenarios

const in_recess = "The hearing is in recess. Resume it first."
const time_is_up = "The hearing's time is up. Extend it or close it."

fn until(chamber: Chamber) -> Text { shown(chamber.tab(anonymous()), ".facts > span")[1] }

test "a recess that runs late gives the hearing back just the time that it had left"
    with test_tabs {
  play(() => {
    chamber = Chamber()
    (ann, _, _) = chamber.three_residents()
    chamber.open(10)
    wait(1m)
    chamber.call_recess(15)
    wait(17m)
    chamber.clerk.send(chamber.new_length(5))
    wait(150s)
    chamber.resume_hearing()
    is_late = each(false, true)
    wait(if is_late { 9m } else { 9m - 1s })  // It's now 9:29:30 or 9:29:29.
    expect refusal(chamber.clerk, Server.podium.start(Seen.of(ann.ticket)))
      == if is_late { time_is_up } else { "" }
    expect shown(
      chamber.tab(anonymous(), "/record"),
      ".hearing :is(strong, small, .position, .figure)",
    ) == ["Recess", "Lasted 19 minutes 30 seconds", "9:01 AM", "", ""]
  })
}

test "a recess pauses the speech, outlasts a restart, and leaves the speech paused" with test_tabs {
  play(() => {
    chamber = ann_speaking()
    wait(1m)
    chamber.call_recess(10)
    (paused, recesses) = (chamber.speaking(), chamber.recesses())
    expect refusal(chamber.clerk, resuming(paused)) == in_recess
    expect refusal(chamber.clerk, pausing(paused)) == "That speech is already paused."
    kill()
    wait(10m)
    start([])
    expect chamber.recesses() == recesses
    chamber.resume_hearing()
    expect chamber.speaking() == paused and paused.timer.is_paused

    wait(1m)
    chamber.resume_speech()
    wait(2m)
    chamber.record()
    expect chamber.download() == [
      `1,"Mar 1, 2027, 9:00 AM",Ann,For,,3,180,Spoke,660`,
      `1,"Mar 1, 2027, 9:01 AM",,,,,,Recess,600`,
    ]

    expect shown(chamber.tab(anonymous(), "/record"), ".shares strong") == ["3:00", "0:00", "0:00"]
  })
}

test "a speech that's already paused is recorded in a recess, with both parts of its pause" {
  play(() => {
    chamber = ann_speaking()
    wait(20s)
    chamber.pause()
    wait(1m)
    chamber.call_recess()
    wait(2m)
    chamber.record()
    expect chamber.speeches().map(it => (it.length, it.paused)) == [(20s, some(180s))]
    expect chamber.recesses().current is not none and chamber.rows().size == 1
  })
}

test "in a recess nobody is called, the rest goes on, and it's the same hearing afterward"
    with test_tabs {
  play(() => {
    chamber = Chamber()
    (_, bo, cy) = chamber.three_residents()
    chamber.open()
    chamber.hear_next()
    chamber.pass_over_next()
    expect bo.check_in() == ""
    chamber.pass_over_next()

    seen = chamber.seen()
    chamber.call_recess(20)
    expect refusal(chamber.clerk, Server.podium.start(Seen.of(cy.ticket))) == in_recess
    expect refusal(chamber.clerk, Server.podium.pass_over(Seen.of(cy.ticket))) == in_recess
    cy.client.send(Server.gifts.set_spokesperson(cy.ticket, true))
    expect chamber.resident("Dee", :support).give(cy) == ""
    chamber.clerk.send(Server.hearings.extend(seen, 5))
    wait(10m)
    chamber.resume_hearing()

    expect until(chamber) == "Until 9:45 AM"
    expect bo.check_in().contains("clerk")
    chamber.clerk.send(Server.registration.check_in(bo.ticket))
    expect chamber.board().order.map(it => (it.ticket, it.minutes, it.is_carried_over))
      == [(bo.ticket, 3, false), (cy.ticket, 6, false)]
  })
}

test "a recess doesn't count toward the 12 hours, or make room for an extension" with test_tabs {
  play(() => {
    chamber = Chamber()
    minutes = each(715, 720)
    chamber.open(minutes)
    chamber.call_recess(60)
    wait(1h)
    chamber.resume_hearing()
    expect until(chamber) == if minutes == 715 { "Until 9:55 PM" } else { "Until 10:00 PM" }
    expect refusal(chamber.clerk, Server.hearings.extend(chamber.seen(), 5))
      == if minutes == 715 { "" } else { "A hearing can't last more than 12 hours." }
  })
}

test "a recess is refused before the hearing opens, during another, and once time is up" {
  play(() => {
    chamber = Chamber()
    chamber.schedule()
    expect refusal(chamber.clerk, Server.hearings.call_recess(chamber.recess_id(), 5))
      == "The hearing isn't open."
    chamber.open()
    chamber.call_recess()
    expect refusal(chamber.clerk, Server.hearings.call_recess(chamber.recess_id(), 5))
      == "The hearing is already in recess."

    chamber.resume_hearing()
    wait(30m)
    expect refusal(chamber.clerk, Server.hearings.call_recess(chamber.recess_id(), 5)) == time_is_up
  })
}

test "a recess is expected to last from 1 to 120 minutes" {
  play(() => {
    chamber = Chamber()
    chamber.open()
    minutes = each(0, 1, 120, 121)
    body = "\{\"which\":\{\"matter_id\":1,\"hearing\":1,\"number\":1},\"minutes\":{minutes}}"
    reply = chamber.clerk.post("/_calls/hearings/call_recess", body)
    expect chamber.recesses().current.map(it => it.expected_end - it.started)
      == if minutes is 1 | 120 { some(1m * minutes) } else { none }
    expect reply.contains("Choose from 1 to 120 minutes.") == (minutes is 0 | 121)
  })
}

test "a second clerk whose screen is behind can't repeat a step, or touch a later recess" {
  play(() => {
    (chamber, (deputy, _)) = (Chamber(), invited("deputy", :clerk))
    chamber.open()
    first = chamber.recess_id()
    chamber.call_recess()
    new_length = chamber.new_length(5)
    chamber.clerk.send(new_length)
    expect refusal(deputy, new_length)
      == "This recess has just been given a new length. Check it, and try again."

    chamber.resume_hearing()
    late_calls = [Server.hearings.resume(first), new_length]
    for call in late_calls {
      expect refusal(deputy, call) == "The hearing has already resumed."
    }

    expect refusal(deputy, Server.hearings.call_recess(first, 5))
      == "A recess has just been held. Check the hearing, and try again."

    chamber.call_recess()
    for call in late_calls {
      expect refusal(deputy, call) == "That recess is over, and another has been called."
    }

    chamber.close()
    chamber.open()
    expect refusal(deputy, Server.hearings.call_recess(first, 5)) == "That hearing has been closed."
    chamber.call_recess()
    for call in late_calls {
      expect refusal(deputy, call) == "That hearing has been closed."
    }
  })
}

test "neither a resident nor a visitor can call a recess, change it or end it" {
  play(() => {
    chamber = Chamber()
    ann = chamber.resident("Ann", :support)
    chamber.open()
    var attempts = [Server.hearings.call_recess(chamber.recess_id(), 5)].list()
    if each(false, true) {
      chamber.call_recess()
      attempts = [chamber.new_length(5), Server.hearings.resume(chamber.recess_id())]
    }

    for call in attempts {
      expect ann.client.send(call) fails e and e.kind is :forbidden
      expect anonymous().send(call) fails e and e.kind is :signed_out
    }
  })
}

test "a recess counts as nothing if the clock is set back to before it began" {
  play(() => {
    chamber = Chamber()
    chamber.open()
    chamber.call_recess()
    move_clock(-5m)
    chamber.resume_hearing()
    expect chamber.recesses().length == 0s and chamber.rows()[0].event == :recess(0s)
  })
}

test "a recess keeps its place on the record, even if a start is undone or the clock is set back" {
  play(() => {
    chamber = ann_speaking()
    chamber.call_recess()
    expect chamber.undo_start() == ""
    chamber.resume_hearing()
    move_clock(-5m)
    chamber.hear_next()
    chamber.call_recess()
    bo = chamber.board().order[0].ticket
    chamber.clerk.send(Server.duplicates.strike_out(chamber.at_desk("Robert", :oppose), bo))
    chamber.close()
    move_clock(-5m)
    chamber.open()
    chamber.hear_next()
    chamber.call_recess()
    chamber.resume_hearing()
    chamber.hear_next()
    expect chamber.rows().map(row => row.name else "recess")
      == ["recess", "Ann", "recess", "Robert", "Bo", "recess", "Cy"]
  })
}

// ## Through the page

test "closing a hearing ends its recess, and the next hearing starts afresh" with test_tabs {
  play(() => {
    chamber = Chamber()
    _ = chamber.three_residents()
    chamber.open()
    wait(10m)
    chamber.call_recess(5)
    wait(15m)
    chamber.close()
    expect chamber.download() == [`1,"Mar 1, 2027, 9:10 AM",,,,,,Recess,900`]
    expect chamber.board().order.map(it => it.is_carried_over) == [true, true, true]

    chamber.open()
    desk = chamber.tab(chamber.clerk, "/desk")
    expect shown(desk, "aside dd") == ["30:00"] and until(chamber) == "Until 9:55 AM"
    expect shown(desk, ".recess, .floor .caption") == ["Up next"]
  })
}

test "a clerk calls a recess, gives it a new length and ends it, and every screen follows"
    with test_tabs {
  set_time_limit(2m)
  play(() => {
    chamber = Chamber()
    (_, _, cy) = chamber.three_residents()
    _ = chamber.resident("Dee", :oppose)
    chamber.open(10)
    (desk, order) = (chamber.tab(chamber.clerk, "/desk"), chamber.tab(cy.client))
    (display, home) = (chamber.tab(anonymous(), "/display"), anonymous().open_tab("/"))
    wait(1m)
    desk.type("Recess in minutes", "15")
    desk.click("Call a recess")

    for (meanwhile, back, times, ends) in [
      ("it begins", "about 9:16 AM", "9:16 AM, 9:19 AM, 9:23 AM, 9:26 AM", "9:25 AM"),
      ("it runs late", "shortly", "9:18 AM, 9:21 AM, 9:25 AM, 9:28 AM", "9:27 AM"),
      ("it's given 5", "about 9:23 AM", "9:23 AM, 9:26 AM, 9:30 AM, 9:33 AM", "9:32 AM"),
    ] {
      if meanwhile == "it runs late" { wait(17m) }
      if meanwhile == "it's given 5" {
        desk.type("Minutes from now", "5")
        desk.click("Give a new length")
      }

      wait(2s)
      for tab in [desk, order, display, home] {
        expect shown(tab, ".recess") == ["In recess, back {back}"] and not tab.is_visible("Up next")
        expect shown(tab, ".facts > span")[..2]
          == ["Hearing 1 is in recess", "Time is up at {ends}"]
      }

      for tab in [desk, order, display] { expect shown(tab, "time").join(", ") == times }
      for tab in [desk, order] {
        expect shown(tab, ".order .outlook")
          == ["Likely", "Likely", "Borderline", "Unlikely to be reached"]
        expect shown(tab, "figcaption") == ["Time is up at {ends}"]
      }

      expect shown(order, "aside dd")[2] == shown(order, "time")[2]
      expect shown(desk, "aside dd") == ["9:00"] and not desk.is_visible("Start their time")
    }

    wait(144s)
    desk.click("Resume the hearing")
    wait(2s)
    for tab in [desk, order, display] {
      expect shown(tab, ".recess, .floor .caption, .floor strong") == ["Up next", "Ann"]
    }

    expect shown(home, ".facts > span")[..2] == ["Hearing 1 is in session", "Until 9:29 AM"]
  })
}

test "the screens show both a recess and the speech that it paused" with test_tabs {
  set_time_limit(120s)
  play(() => {
    chamber = ann_speaking()
    wait(1m)
    chamber.call_recess(10)
    desk = chamber.tab(chamber.clerk, "/desk")
    tabs = [desk, chamber.tab(anonymous()), chamber.tab(anonymous(), "/display")]
    for tab in tabs {
      expect shown(tab, ".recess, .clock > *")
        == ["In recess, back about 9:11 AM", "2:00 left", "Clock paused"]
      expect shown(tab, "time") == ["9:13 AM", "9:17 AM"]
    }

    expect desk.is_disabled("Resume") and desk.is_enabled("End and record")
    wait(10m)
    desk.double_click("Resume the hearing")
    wait(2s)
    for tab in tabs {
      expect shown(tab, ".recess, .clock > *") == ["2:00 left", "Clock paused"]
    }

    expect desk.is_enabled("Resume") and until(chamber) == "Until 9:40 AM"
  })
}

test "a recess shows with nobody waiting, and the desk offers none once time is up" with test_tabs {
  play(() => {
    chamber = Chamber()
    chamber.open(1)
    desk = chamber.tab(chamber.clerk, "/desk")
    desk.type("Recess in minutes", each("0", "121"))
    desk.click("Call a recess")
    expect desk.screen().contains("Choose from 1 to 120 minutes.")
    desk.type("Recess in minutes", "120")
    desk.click("Call a recess")
    expect shown(chamber.tab(anonymous(), "/display"), ".recess, .interval")
      == ["In recess, back about 11:00 AM"]

    wait(2s)
    desk.click("Resume the hearing")
    expect desk.value("Recess in minutes") == ""
    wait(61s)  // The page's clock only ticks twice a second.
    expect not desk.is_visible("Call a recess")
  })
}
