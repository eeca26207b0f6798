import test_tabs
import server/scenarios { anonymous, wait }
import ./account { joined }
import ./chamber { Chamber, refusal, shown, withdrawing }
import ./main { play }
import ./registration
import ./scenes { crowded }
import ./board

with scenarios

test "only the next speaker can be called, one at a time, and the rotation outlasts a hearing" {
  play(() => {
    chamber = Chamber()
    (ann, bo) = (chamber.at_desk("Ann", :support), chamber.at_desk("Bo", :support))
    cy = chamber.at_desk("Cy", :oppose)
    expect refusal(chamber.clerk, Server.podium.start(Seen.of(ann))) == "The hearing isn't open."
    chamber.open()
    chamber.start_next()
    busy = "Someone is speaking. Record their speech first."
    expect refusal(chamber.clerk, Server.podium.start(Seen.of(cy))) == busy
    expect refusal(chamber.clerk, Server.hearings.close(chamber.seen())) == busy
    chamber.record()
    chamber.close()

    chamber.open()
    expect chamber.order() == ["Cy", "Bo"]
    expect refusal(chamber.clerk, Server.podium.start(Seen.of(bo)))
      .starts_with("It isn't Bo's turn.")
    expect refusal(chamber.clerk, Server.podium.pass_over(Seen.of(bo)))
      .starts_with("It isn't Bo's turn.")
    expect refusal(chamber.clerk, Server.podium.start(Seen.of(ann)))
      .starts_with("It isn't Ann's turn.")
  })
}

test "a speech may finish after time is up, but the next needs an extension" {
  play(() => {
    chamber = Chamber()
    (_, bo) = (chamber.at_desk("Ann", :support), chamber.at_desk("Bo", :oppose))
    chamber.open(2)
    chamber.start_next()
    wait(3m)
    chamber.record()
    expect refusal(chamber.clerk, Server.podium.start(Seen.of(bo)))
      == "The hearing's time is up. Extend it or close it."
    chamber.clerk.send(Server.hearings.extend(chamber.seen(), 5))
    expect refusal(chamber.clerk, Server.podium.start(Seen.of(bo))) == ""
  })
}

test "nobody misses their call once time is up, so an extension goes on with them" {
  play(() => {
    chamber = Chamber()
    (ann, _) = (chamber.at_desk("Ann", :support), chamber.at_desk("Bo", :oppose))
    chamber.open(2)
    wait(2m)
    expect refusal(chamber.clerk, Server.podium.pass_over(Seen.of(ann)))
      == "The hearing's time is up. Extend it or close it."
    chamber.clerk.send(Server.hearings.extend(chamber.seen(), 5))
    expect chamber.order() == ["Ann", "Bo"]
  })
}

test "someone who misses their call has their place again when they're back, or at the next hearing" {
  play(() => {
    chamber = Chamber()
    (ann, _) = (chamber.resident("ann", :oppose), chamber.at_desk("bo", :oppose))
    chamber.open()
    chamber.clerk.send(Server.podium.pass_over(Seen.of(ann.ticket)))
    expect chamber.order() == ["bo"] and ann.registration().standing is :passed_over
    ann.client.send(Server.registration.check_in(ann.ticket))
    expect chamber.order() == ["ann", "bo"]

    chamber.clerk.send(Server.podium.pass_over(Seen.of(ann.ticket)))
    chamber.close()
    expect chamber.order() == ["ann", "bo"] and chamber.board().passed_over.is_empty()
  })
}

test "someone who misses their call and then gives their minutes away is only listed as a donor" {
  play(() => {
    chamber = Chamber()
    (ann, bo) = (chamber.resident("ann", :oppose), chamber.spokesperson("bo", :oppose))
    chamber.open()
    chamber.clerk.send(Server.podium.pass_over(Seen.of(ann.ticket)))
    expect ann.give(bo) == ""
    expect chamber.board().order.map(it => (it.ticket, it.minutes)) == [(bo.ticket, 6)]
    expect chamber.board().passed_over.is_empty()

    expect ann.take_back(bo) == ""
    expect chamber.board().passed_over.map(it => (it.ticket, it.minutes)) == [(ann.ticket, 3)]
  })
}

test "someone who has spoken can't get new minutes by withdrawing, or at the next hearing" {
  play(() => {
    chamber = Chamber()
    ann = chamber.resident("ann", :oppose)
    chamber.open()
    chamber.hear_next()
    chamber.close()
    for client in [copy ann.client, copy chamber.clerk] {
      expect refusal(client, withdrawing(ann.ticket)) == "Those minutes have already been used."
    }

    expect refusal(ann.client, Server.registration.register(chamber.id, :neutral, "1 Elm Street"))
      == "You've already registered on this matter."
    expect chamber.order().is_empty()
  })
}

test "a canceled start uses no turn, and a late call can't touch the speech that follows it" {
  play(() => {
    chamber = Chamber()
    (ann, _) = (chamber.at_desk("Ann", :support), chamber.at_desk("Bo", :oppose))
    chamber.open()
    chamber.start_next()
    first = chamber.board().podium?.started else panic("Ann is speaking")
    chamber.clerk.send(Server.podium.cancel(ann, first))
    expect chamber.order() == ["Ann", "Bo"]

    wait(5s)
    chamber.start_next()
    second = chamber.board().podium?.started else panic("Ann is speaking")
    expect refusal(chamber.clerk, Server.podium.record(ann, first)) == "That speech was canceled."
    chamber.record()
    expect refusal(chamber.clerk, Server.podium.cancel(ann, second))
      == "That speech has already been recorded."
  })
}

test "a speech that has run its time can't be undone, so its donor can't have their minutes again" {
  play(() => {
    chamber = Chamber()
    (ann, bo) = (chamber.spokesperson("ann", :oppose), chamber.resident("bo", :oppose))
    expect bo.give(ann) == ""
    chamber.open()
    chamber.start_next()
    wait(362s)
    expect chamber.undo_start() == "That speech has run for 30 seconds, so it can only be recorded."
    expect bo.take_back(ann) == "Those minutes are being spoken right now."
  })
}

fn wait_until_speech_has_run(chamber: Chamber, length: Duration) {
  started = chamber.board().podium?.started else panic("nobody is speaking")
  wait(started + length - anonymous().send(Server.board.time()))
}

test "a start is undone at 29 seconds, but at 30 it can only be recorded" {
  play(() => {
    chamber = Chamber()
    chamber.open()
    (ann, bo) = (chamber.spokesperson("ann", :oppose), chamber.resident("bo", :oppose))
    expect bo.give(ann) == ""
    chamber.start_next()
    wait_until_speech_has_run(chamber, 29s)
    expect chamber.undo_start() == ""
    expect chamber.board().order.map(it => (it.ticket, it.minutes)) == [(ann.ticket, 6)]

    chamber.start_next()
    wait_until_speech_has_run(chamber, 30s)
    expect chamber.undo_start() == "That speech has run for 30 seconds, so it can only be recorded."
    expect bo.take_back(ann) == "Those minutes are being spoken right now."
    wait_until_speech_has_run(chamber, 40s)
    chamber.record()
    expect chamber.speeches().map(it => (it.minutes, it.length.seconds())) == [(6, 40)]
  })
}

// ## Through the page

test "a clerk hears one speaker, passes over the next, and undoes a false start" with test_tabs {
  play(() => {
    chamber = crowded()
    chamber.open()
    desk = chamber.tab(chamber.clerk, "/desk")
    desk.click("Start their time")
    expect desk.is_disabled("Close the hearing")
    wait(1m)
    desk.set_network(each(:ok, :lost_reply(1)))
    desk.click("End and record")
    wait(20s)
    expect shown(desk, ".floor .caption, .floor strong") == ["Up next", "bo"]
    expect not desk.screen().contains("already been recorded")

    for button in ["Not here", "Start their time", "Started by mistake", "Undo the start"] {
      wait(2s)
      desk.click(button)
    }

    expect chamber.order() == ["Ed", "Flo", "Di"] and chamber.board().podium is none
    desk.click("bo is back")
    expect chamber.order() == ["bo", "Flo", "Di", "Ed"]
  })
}

test "the desk stops offering an undo at 30 seconds, and an open question can't get round that"
    with test_tabs {
  play(() => {
    chamber = crowded()
    chamber.open()
    desk = chamber.tab(chamber.clerk, "/desk")
    desk.click("Start their time")
    wait_until_speech_has_run(chamber, 28s)
    desk.click("Started by mistake")
    wait_until_speech_has_run(chamber, 30s)
    desk.click("Undo the start")
    wait(1s)
    expect desk.screen().contains("That speech has run for 30 seconds")
    expect not desk.is_visible("Started by mistake") and desk.is_visible("End and record")
    expect chamber.board().podium?.speaker.name == "Cy"
  })
}

test "a clerk is stopped once if someone else has just become next" with test_tabs {
  play(() => {
    chamber = Chamber()
    _ = chamber.at_desk("Ann", :oppose)
    chamber.open()
    desk = chamber.tab(chamber.clerk, "/desk")
    _ = chamber.resident("bo", :support)
    wait(3s)
    desk.click("Start their time")
    expect desk.screen().contains("has changed since") and chamber.board().podium is none
    desk.click("Start their time")
    expect chamber.board().podium?.speaker.name == "bo"
  })
}

test "a resident gets neither the desk nor its calls" with test_tabs {
  play(() => {
    (chamber, mal) = (Chamber(), joined("mal"))
    ann = chamber.at_desk("Ann", :oppose)
    chamber.open()
    expect not chamber.tab(mal).is_visible("Clerk's desk")
    expect not chamber.tab(mal, "/desk").is_visible("Start their time")
    for call in [
      Server.podium.start(Seen.of(ann)),
      Server.podium.pass_over(Seen.of(ann)),
      Server.podium.record(ann, Moment.epoch()),
      Server.podium.cancel(ann, Moment.epoch()),
    ] {
      expect mal.send(call) fails e and e.kind is :forbidden
    }
  })
}
