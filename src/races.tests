// Several people act at the same moment. Each simulation tries many orders of arrival.
import calls { Seen }
import tasks
import server/scenarios { Call }
import ./account { joined }
import ./chamber { Chamber }
import ./gifts
import ./hearings
import ./main { play }
import ./people { invited }
import ./podium
import ./registration
import ../share/positions { Position }

with scenarios

// Returns whether each call was accepted. A refusal has to be an ordinary one, and not a crash.
fn at_once(requests: [Call]) -> List<Bool> {
  statuses = tasks.map_index(requests.size, i => requests[i].send().status())
  expect statuses.all(status => status is 200 | 400)
  statuses.map(status => status == 200)
}

test "four donors race for a spokesperson's two places" {
  play(() => simulate(only: [], () => {
    chamber = Chamber()
    ann = chamber.spokesperson("ann", :oppose)
    donors = ["bo", "cy", "di", "ed"].map(name => chamber.resident(name, :oppose))
    accepted =
      at_once(donors.map(it => it.client.new_call(Server.gifts.give(it.ticket, ann.ticket))))
    expect accepted.count(it => it) == 2
    expect chamber.board().order.map(speaker => speaker.minutes) == [9, 3, 3]
  }))
}

test "two residents give to each other, and one of them is left to speak" {
  play(() => simulate(only: [], () => {
    chamber = Chamber()
    (ann, bo) = (chamber.spokesperson("ann", :oppose), chamber.spokesperson("bo", :oppose))
    _ = at_once([
      ann.client.new_call(Server.gifts.give(ann.ticket, bo.ticket)),
      bo.client.new_call(Server.gifts.give(bo.ticket, ann.ticket)),
    ])

    expect chamber.board().order.map(speaker => speaker.minutes) == [6]
  }))
}

test "minutes that are taken back as the speech starts end up in exactly one place" {
  play(() => simulate(only: [], () => {
    chamber = Chamber()
    (ann, bo) = (chamber.spokesperson("ann", :oppose), chamber.resident("bo", :oppose))
    expect bo.give(ann) == ""
    chamber.open()
    accepted = at_once([
      bo.client.new_call(Server.gifts.take_back(bo.ticket, ann.ticket)),
      chamber.clerk.new_call(Server.podium.start(Seen.of(ann.ticket))),
    ])

    outcome = (chamber.board().podium?.speaker.minutes else 0, chamber.order().join(","))
    expect outcome == if accepted[0] { (3, "bo") } else { (6, "") }
  }))
}

test "one clerk starts a speech as another closes the hearing, and only one succeeds" {
  play(() => simulate(only: [], () => {
    (chamber, (deputy, _)) = (Chamber(), invited("deputy", :clerk))
    ann = chamber.at_desk("Ann", :oppose)
    chamber.open()
    accepted = at_once([
      deputy.new_call(Server.podium.start(Seen.of(ann))),
      chamber.clerk.new_call(Server.hearings.close(chamber.seen())),
    ])

    expect accepted[0] != accepted[1]
    expect chamber.order().is_empty() == accepted[0]
  }))
}

test "a resident who registers from three devices is listed once" {
  play(() => simulate(only: [], () => {
    (chamber, ann) = (Chamber(), joined("ann"))
    _ = at_once(Position.all.map(position => {
      ann.new_call(Server.registration.register(chamber.id, position, "1 Elm Street"))
    }))

    expect chamber.order() == ["ann"]
  }))
}
