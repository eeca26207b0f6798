// Several people act at the same moment. The store makes one change at a time, so each race is run
// in every order that its calls could arrive in, and also with the calls overlapping.
import calls { Seen }
import tasks
import server/scenarios { Call, anonymous }
import ./account { joined, signed_in }
import ./chamber { Chamber, pausing, resuming, withdrawing }
import ./duplicates
import ./gifts
import ./hearings
import ./main { play }
import ./people { invite_code, invited }
import ./podium
import ./registration
import ./reset
import ../share/positions { Position }

with scenarios

// Returns whether each call was accepted. A refusal has to be an ordinary one, and not a crash.
fn at_once(requests: [Call], refused: Int = 400) -> List<Bool> {
  statuses = if each(true, false) {
    in_every_order(requests)
  } else {
    simulate(only: [], () => tasks.map_index(requests.size, i => requests[i].send().status()))
  }

  expect statuses.all(status => status == 200 or status == refused)
  statuses.map(status => status == 200)
}

fn in_every_order(requests: [Call]) -> List<Int> {
  var statuses = List.filled(requests.size, 0), unsent = List.filled_by(requests.size, i => i)
  while not unsent.is_empty() {
    next = unsent.remove(each(0..unsent.size))
    statuses[next] = requests[next].send().status()
  }

  statuses
}

test "four donors race for a spokesperson's two places" {
  play(() => {
    chamber = Chamber()
    ann = chamber.spokesperson("ann", :oppose)
    donors = ["bo", "cy", "di", "ed"].map(name => chamber.resident(name, :oppose))
    accepted =
      at_once(donors.map(it => it.client.new_call(Server.gifts.give(it.ticket, ann.ticket))))
    expect accepted.count(it => it) == 2
    expect chamber.board().order.map(speaker => speaker.minutes) == [9, 3, 3]
  })
}

test "two residents give to each other, and one of them is left to speak" {
  play(() => {
    chamber = Chamber()
    (ann, bo) = (chamber.spokesperson("ann", :oppose), chamber.spokesperson("bo", :oppose))
    accepted = at_once([
      ann.client.new_call(Server.gifts.give(ann.ticket, bo.ticket)),
      bo.client.new_call(Server.gifts.give(bo.ticket, ann.ticket)),
    ])

    expect accepted[0] != accepted[1]
    expect chamber.board().order.map(speaker => (speaker.ticket, speaker.minutes))
      == [(if accepted[0] { bo.ticket } else { ann.ticket }, 6)]
  })
}

test "minutes that are taken back as the speech starts end up in exactly one place" {
  play(() => {
    chamber = Chamber()
    (ann, bo) = (chamber.spokesperson("ann", :oppose), chamber.resident("bo", :oppose))
    expect bo.give(ann) == ""
    chamber.open()
    accepted = at_once([
      bo.client.new_call(Server.gifts.take_back(bo.ticket, ann.ticket)),
      chamber.clerk.new_call(Server.podium.start(Seen.of(ann.ticket))),
    ])

    outcome = (chamber.board().podium?.speaker.minutes else 0, chamber.order().join(","))
    expect outcome == if accepted[0] { (3, "bo") } else { (6, "") }
  })
}

test "one clerk starts a speech as another closes the hearing, and only one succeeds" {
  play(() => {
    (chamber, (deputy, _)) = (Chamber(), invited("deputy", :clerk))
    ann = chamber.at_desk("Ann", :oppose)
    chamber.open()
    accepted = at_once([
      deputy.new_call(Server.podium.start(Seen.of(ann))),
      chamber.clerk.new_call(Server.hearings.close(chamber.seen())),
    ])

    expect accepted[0] != accepted[1]
    expect chamber.order().is_empty() == accepted[0]
  })
}

test "a resident who registers from three devices is listed once" {
  play(() => {
    (chamber, ann) = (Chamber(), joined("ann"))
    accepted = at_once(Position.all.map(position => {
      ann.new_call(Server.registration.register(chamber.id, position, "1 Elm Street"))
    }))

    expect chamber.order() == ["ann"]
    expect accepted == Position.all.map(position => position == chamber.board().order[0].position)
  })
}

test "a donor who gives to two spokespeople at once only pays one" {
  play(() => {
    chamber = Chamber()
    (ann, bo) = (chamber.spokesperson("ann", :oppose), chamber.spokesperson("bo", :oppose))
    cy = chamber.resident("cy", :oppose)
    accepted = at_once(
      [ann.ticket, bo.ticket].map(to => cy.client.new_call(Server.gifts.give(cy.ticket, to)))
    )
    expect accepted[0] != accepted[1]
    expect chamber.board().order.map(speaker => speaker.minutes)
      == if accepted[0] { [6, 3] } else { [3, 6] }
  })
}

test "of two calls to the podium, a pass and a withdrawal, only those that agree succeed" {
  play(() => {
    (chamber, (deputy, _)) = (Chamber(), invited("deputy", :clerk))
    ann = chamber.resident("ann", :oppose)
    chamber.open()
    [started, also_started, passed, withdrew] = at_once([
      chamber.clerk.new_call(Server.podium.start(Seen.of(ann.ticket))),
      deputy.new_call(Server.podium.start(Seen.of(ann.ticket))),
      deputy.new_call(Server.podium.pass_over(Seen.of(ann.ticket))),
      ann.client.new_call(withdrawing(ann.ticket)),
    ]) else panic("each call has an answer")

    expect [started, also_started, withdrew].count(it => it) == 1
    expect withdrew or not passed
    expect (chamber.board().podium is none) == withdrew
  })
}

test "a speech that's recorded as it's canceled is either heard or still to come" {
  play(() => {
    (chamber, (deputy, _)) = (Chamber(), invited("deputy", :clerk))
    ann = chamber.resident("ann", :oppose)
    chamber.open()
    chamber.start_next()
    started = chamber.board().podium?.started else panic("Ann is speaking")
    accepted = at_once([
      chamber.clerk.new_call(Server.podium.record(ann.ticket, started)),
      deputy.new_call(Server.podium.cancel(ann.ticket, started)),
    ])

    expect accepted[0] != accepted[1]
    expect ann.registration().standing == if accepted[0] { :heard } else { :waiting }
  })
}

test "two who register as the hearing closes are both listed, in the order of their tickets" {
  play(() => {
    (chamber, ann, bo) = (Chamber(), joined("ann"), joined("bo"))
    chamber.open()
    accepted = at_once([
      ann.new_call(Server.registration.register(chamber.id, :oppose, "1 Elm Street")),
      bo.new_call(Server.registration.register(chamber.id, :oppose, "2 Elm Street")),
      chamber.clerk.new_call(Server.hearings.close(chamber.seen())),
    ])

    expect accepted == [true, true, true]
    expect chamber.board().order.map(speaker => speaker.ticket) == [1, 2]
  })
}

test "a gift that's struck out as the speech starts is either spoken or on the record as lost" {
  play(() => {
    (chamber, (deputy, _)) = (Chamber(), invited("deputy", :clerk))
    (ann, bo) = (chamber.spokesperson("ann", :oppose), chamber.resident("bo", :oppose))
    expect bo.give(ann) == ""
    chamber.open()
    [struck, started] = at_once([
      deputy.new_call(Server.duplicates.strike_out(bo.ticket, ann.ticket)),
      chamber.clerk.new_call(Server.podium.start(Seen.of(ann.ticket))),
    ]) else panic("each call has an answer")

    expect started
    expect (chamber.board().podium?.speaker.minutes else 0, chamber.rows().size)
      == if struck { (3, 1) } else { (6, 0) }
  })
}

test "two clerks strike out each of a pair as the other's duplicate, and one of them is left" {
  play(() => {
    (chamber, (deputy, _)) = (Chamber(), invited("deputy", :clerk))
    (bo, robert) = (chamber.at_desk("Bo", :oppose), chamber.at_desk("Robert", :oppose))
    accepted = at_once([
      deputy.new_call(Server.duplicates.strike_out(bo, robert)),
      chamber.clerk.new_call(Server.duplicates.strike_out(robert, bo)),
    ])

    expect accepted[0] != accepted[1] and chamber.rows().size == 1
    expect chamber.order() == [if accepted[0] { "Robert" } else { "Bo" }]
  })
}

test "of two clerks who press pause, one is refused, and the speech stays paused" {
  play(() => {
    (chamber, (deputy, _)) = (Chamber(), invited("deputy", :clerk))
    _ = chamber.at_desk("Ann", :support)
    chamber.open()
    chamber.start_next()
    call = pausing(chamber.speaking())
    accepted = at_once([chamber.clerk.new_call(call), deputy.new_call(call)])
    expect accepted[0] != accepted[1]
    expect chamber.speaking().timer.is_paused and chamber.speaking().timer.pauses == 1
  })
}

test "a speech that's started or resumed as a recess is called doesn't run in it" {
  play(() => {
    (chamber, (deputy, _)) = (Chamber(), invited("deputy", :clerk))
    ann = chamber.at_desk("Ann", :support)
    chamber.open()
    has_started = each(false, true)
    if has_started {
      chamber.start_next()
      chamber.pause()
    }

    call = if has_started {
      resuming(chamber.speaking())
    } else {
      Server.podium.start(Seen.of(ann))
    }

    [ran, recessed] = at_once([
      chamber.clerk.new_call(call),
      deputy.new_call(Server.hearings.call_recess(chamber.recess_id(), 10)),
    ]) else panic("each call has an answer")

    expect recessed
    expect chamber.board().podium?.timer.is_paused
      == if ran or has_started { some(true) } else { none }
  })
}

test "a recess that two clerks end as one closes the hearing is on the record once" {
  play(() => {
    (chamber, (deputy, _)) = (Chamber(), invited("deputy", :clerk))
    chamber.open()
    chamber.call_recess()
    call = Server.hearings.resume(chamber.recess_id())
    [resumed, also_resumed, closed] = at_once([
      chamber.clerk.new_call(call),
      deputy.new_call(call),
      deputy.new_call(Server.hearings.close(chamber.seen())),
    ]) else panic("each call has an answer")

    expect closed and not (resumed and also_resumed)
    expect chamber.rows().size == 1 and chamber.recesses().current is none
  })
}

test "a gift that races with either person's change of position never crosses sides" {
  play(() => {
    chamber = Chamber()
    (ann, bo) = (chamber.spokesperson("ann", :oppose), chamber.resident("bo", :oppose))
    [gave, ann_changed, bo_changed] = at_once([
      bo.client.new_call(Server.gifts.give(bo.ticket, ann.ticket)),
      ann.client.new_call(Server.registration.change_position(ann.ticket, :support)),
      bo.client.new_call(Server.registration.change_position(bo.ticket, :neutral)),
    ]) else panic("each call has an answer")

    expect ann_changed != gave and bo_changed != gave
    expect chamber.board().order.map(speaker => (speaker.position, speaker.minutes))
      == if gave { [(Position.oppose, 6)] } else { [(Position.support, 3), (Position.neutral, 3)] }
  })
}

test "someone who changes position as they're called either speaks for the old one or waits" {
  play(() => {
    chamber = Chamber()
    (ann, _, _) = chamber.three_residents()
    chamber.open()
    [changed, started] = at_once([
      ann.client.new_call(Server.registration.change_position(ann.ticket, :neutral)),
      chamber.clerk.new_call(Server.podium.start(Seen.of(ann.ticket))),
    ]) else panic("each call has an answer")

    expect changed != started
    expect ann.registration().position == if changed { :neutral } else { :support }
    expect chamber.order().join(",") == if changed { "Cy,Bo,Ann" } else { "Bo,Cy" }
  })
}

test "an invitation that's accepted as its admin is disabled is either used or ended" {
  play(() => {
    (admin, (max, max_id)) = (signed_in("admin"), invited("max", :admin))
    code = invite_code(max, "ann", :admin)
    requests = [
      anonymous().new_call(Server.reset.set_password(code, "a-password")),
      admin.new_call(Server.people.set_disabled(max_id, true)),
    ]

    [accepted, disabled] = at_once(requests) else panic("each call has an answer")
    expect disabled
    ann = admin.send(Server.people.list()).first_where(it => it.name == "ann")
    expect ann?.is_invited == if accepted { some(false) } else { none }
  })
}

test "someone who withdraws as two clerks remove them is on the record only if a clerk was first" {
  play(() => {
    (chamber, (deputy, _)) = (Chamber(), invited("deputy", :clerk))
    ann = chamber.resident("ann", :oppose)
    call = withdrawing(ann.ticket)
    accepted = at_once(
      [ann.client.new_call(call), chamber.clerk.new_call(call), deputy.new_call(call)],
      refused: 404,
    )

    expect accepted.count(it => it) == 1
    expect chamber.rows().size == if accepted[0] { 0 } else { 1 }
    expect ann.client.send(Server.registration.was_removed(chamber.id)) != accepted[0]
  })
}
