// Recesses. Each scene starts at 9:00, and each call in it takes a few milliseconds.
import calls { Seen }
import server/scenarios { anonymous, kill, move_clock, start, wait }
import ./chamber { Chamber, pausing, refusal, resuming }
import ./hearings
import ./main { play }
import ./pauses { ann_speaking }
import ./people { invited }
import ./podium
import ./registration
import ./gifts

with scenarios

const in_recess = "The hearing is in recess. Resume it first."
const time_is_up = "The hearing's time is up. Extend it or close it."

test "a recess that runs late gives the hearing back just the time that it had left" {
  play(() => {
    chamber = Chamber()
    (ann, _, _) = chamber.three_residents()
    chamber.open(10)
    wait(1m)
    chamber.call_recess(15)
    wait(17m)
    chamber.clerk.send(chamber.new_length(5))
    wait(150s)
    chamber.resume_hearing()
    is_late = each(false, true)
    wait(if is_late { 9m } else { 9m - 1s })  // It's now 9:29:30 or 9:29:29.
    expect refusal(chamber.clerk, Server.podium.start(Seen.of(ann.ticket)))
      == if is_late { time_is_up } else { "" }
  })
}

test "a recess pauses the speech, outlasts a restart, and leaves the speech paused" {
  play(() => {
    chamber = ann_speaking()
    wait(1m)
    chamber.call_recess(10)
    (paused, recesses) = (chamber.speaking(), chamber.recesses())
    expect refusal(chamber.clerk, resuming(paused)) == in_recess
    expect refusal(chamber.clerk, pausing(paused)) == "That speech is already paused."
    kill()
    wait(10m)
    start([])
    expect chamber.recesses() == recesses
    chamber.resume_hearing()
    expect chamber.speaking() == paused and paused.timer.is_paused

    wait(1m)
    chamber.resume_speech()
    wait(2m)
    chamber.record()
    expect chamber.speeches().map(it => (it.length, it.paused)) == [(180s, some(660s))]
  })
}

test "a speech that's already paused is recorded in a recess, with both parts of its pause" {
  play(() => {
    chamber = ann_speaking()
    wait(20s)
    chamber.pause()
    wait(1m)
    chamber.call_recess()
    wait(2m)
    chamber.record()
    expect chamber.speeches().map(it => (it.length, it.paused)) == [(20s, some(180s))]
    expect chamber.recesses().current is not none
  })
}

test "in a recess nobody is called, the rest goes on, and it's the same hearing afterward" {
  play(() => {
    chamber = Chamber()
    (_, bo, cy) = chamber.three_residents()
    chamber.open()
    chamber.hear_next()
    chamber.pass_over_next()
    expect bo.check_in() == ""
    chamber.pass_over_next()

    seen = chamber.seen()
    chamber.call_recess(20)
    expect refusal(chamber.clerk, Server.podium.start(Seen.of(cy.ticket))) == in_recess
    expect refusal(chamber.clerk, Server.podium.pass_over(Seen.of(cy.ticket))) == in_recess
    cy.client.send(Server.gifts.set_spokesperson(cy.ticket, true))
    expect chamber.resident("Dee", :support).give(cy) == ""
    chamber.clerk.send(Server.hearings.extend(seen, 5))
    wait(10m)
    chamber.resume_hearing()

    expect chamber.sitting().stage.plan()?.minutes == 35
      and chamber.recesses().length.seconds() == 600
    expect bo.check_in().contains("clerk")
    chamber.clerk.send(Server.registration.check_in(bo.ticket))
    expect chamber.board().order.map(it => (it.ticket, it.minutes, it.is_carried_over))
      == [(bo.ticket, 3, false), (cy.ticket, 6, false)]
  })
}

test "a recess doesn't count toward the 12 hours, or make room for an extension" {
  play(() => {
    chamber = Chamber()
    minutes = each(715, 720)
    chamber.open(minutes)
    chamber.call_recess(60)
    wait(1h)
    chamber.resume_hearing()
    expect refusal(chamber.clerk, Server.hearings.extend(chamber.seen(), 5))
      == if minutes == 715 { "" } else { "A hearing can't last more than 12 hours." }
  })
}

test "a recess is refused before the hearing opens, during another, and once time is up" {
  play(() => {
    chamber = Chamber()
    chamber.schedule()
    expect refusal(chamber.clerk, Server.hearings.call_recess(chamber.recess_id(), 5))
      == "The hearing isn't open."
    chamber.open()
    chamber.call_recess()
    expect refusal(chamber.clerk, Server.hearings.call_recess(chamber.recess_id(), 5))
      == "The hearing is already in recess."

    chamber.resume_hearing()
    wait(30m)
    expect refusal(chamber.clerk, Server.hearings.call_recess(chamber.recess_id(), 5)) == time_is_up
  })
}

test "a recess is expected to last from 1 to 120 minutes" {
  play(() => {
    chamber = Chamber()
    chamber.open()
    minutes = each(0, 1, 120, 121)
    body = "\{\"which\":\{\"matter_id\":1,\"hearing\":1,\"number\":1},\"minutes\":{minutes}}"
    reply = chamber.clerk.post("/_calls/hearings/call_recess", body)
    expect chamber.recesses().current.map(it => it.expected_end - it.started)
      == if minutes is 1 | 120 { some(1m * minutes) } else { none }
    expect reply.contains("Choose from 1 to 120 minutes.") == (minutes is 0 | 121)
  })
}

test "a second clerk whose screen is behind can't repeat a step, or touch a later recess" {
  play(() => {
    (chamber, (deputy, _)) = (Chamber(), invited("deputy", :clerk))
    chamber.open()
    first = chamber.recess_id()
    chamber.call_recess()
    new_length = chamber.new_length(5)
    chamber.clerk.send(new_length)
    expect refusal(deputy, new_length)
      == "This recess has just been given a new length. Check it, and try again."

    chamber.resume_hearing()
    late_calls = [Server.hearings.resume(first), new_length]
    for call in late_calls {
      expect refusal(deputy, call) == "The hearing has already resumed."
    }

    expect refusal(deputy, Server.hearings.call_recess(first, 5))
      == "A recess has just been held. Check the hearing, and try again."

    chamber.call_recess()
    for call in late_calls {
      expect refusal(deputy, call) == "That recess is over, and another has been called."
    }

    chamber.close()
    chamber.open()
    expect refusal(deputy, Server.hearings.call_recess(first, 5)) == "That hearing has been closed."
    chamber.call_recess()
    for call in late_calls {
      expect refusal(deputy, call) == "That hearing has been closed."
    }
  })
}

test "neither a resident nor a visitor can call a recess, change it or end it" {
  play(() => {
    chamber = Chamber()
    ann = chamber.resident("Ann", :support)
    chamber.open()
    var attempts = [Server.hearings.call_recess(chamber.recess_id(), 5)].list()
    if each(false, true) {
      chamber.call_recess()
      attempts = [chamber.new_length(5), Server.hearings.resume(chamber.recess_id())]
    }

    for call in attempts {
      expect ann.client.send(call) fails e and e.kind is :forbidden
      expect anonymous().send(call) fails e and e.kind is :signed_out
    }
  })
}

test "a recess counts as nothing if the clock is set back to before it began" {
  play(() => {
    chamber = Chamber()
    chamber.open()
    chamber.call_recess()
    move_clock(-5m)
    chamber.resume_hearing()
    expect chamber.recesses().length == 0s
  })
}
