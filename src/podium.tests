import server/scenarios { wait }
import ./chamber { Chamber, refusal }
import ./main { play }
import ./registration

with scenarios

test "only the next speaker can be called, one at a time, and the rotation outlasts a hearing" {
  play(() => {
    chamber = Chamber()
    (ann, bo) = (chamber.at_desk("Ann", :support), chamber.at_desk("Bo", :support))
    cy = chamber.at_desk("Cy", :oppose)
    expect refusal(chamber.clerk, Server.podium.start(ann)) == "The hearing isn't open."
    chamber.open()
    chamber.start_next()
    busy = "Someone is speaking. Record their speech first."
    expect refusal(chamber.clerk, Server.podium.start(cy)) == busy
    expect refusal(chamber.clerk, Server.hearings.close(chamber.seen())) == busy
    chamber.record()
    chamber.close()

    chamber.open()
    expect chamber.order() == ["Cy", "Bo"]
    expect refusal(chamber.clerk, Server.podium.start(bo)).starts_with("It isn't Bo's turn.")
    expect refusal(chamber.clerk, Server.podium.pass_over(bo)).starts_with("It isn't Bo's turn.")
    expect refusal(chamber.clerk, Server.podium.start(ann)).starts_with("It isn't Ann's turn.")
  })
}

test "a speech may finish after time is up, but the next needs an extension" {
  play(() => {
    chamber = Chamber()
    (_, bo) = (chamber.at_desk("Ann", :support), chamber.at_desk("Bo", :oppose))
    chamber.open(2)
    chamber.start_next()
    wait(3m)
    chamber.record()
    expect refusal(chamber.clerk, Server.podium.start(bo))
      == "The hearing's time is up. Extend it or close it."
    chamber.clerk.send(Server.hearings.extend(chamber.seen(), 5))
    expect refusal(chamber.clerk, Server.podium.start(bo)) == ""
  })
}

test "someone who misses their call has their place again when they're back, or at the next hearing" {
  play(() => {
    chamber = Chamber()
    (ann, _) = (chamber.resident("ann", :oppose), chamber.at_desk("bo", :oppose))
    chamber.open()
    chamber.clerk.send(Server.podium.pass_over(ann.ticket))
    expect chamber.order() == ["bo"] and ann.registration().standing is :passed_over
    ann.client.send(Server.registration.check_in(ann.ticket))
    expect chamber.order() == ["ann", "bo"]

    chamber.clerk.send(Server.podium.pass_over(ann.ticket))
    chamber.close()
    expect chamber.order() == ["ann", "bo"] and chamber.board().passed_over.is_empty()
  })
}

test "someone who has spoken can't get new minutes by withdrawing, or at the next hearing" {
  play(() => {
    chamber = Chamber()
    ann = chamber.resident("ann", :oppose)
    chamber.open()
    chamber.hear_next()
    chamber.close()
    for client in [copy ann.client, copy chamber.clerk] {
      expect refusal(client, Server.registration.withdraw(ann.ticket))
        == "Those minutes have already been used."
    }

    expect refusal(ann.client, Server.registration.register(chamber.id, :neutral, "1 Elm Street"))
      == "You've already registered on this matter."
    expect chamber.order().is_empty()
  })
}

test "a canceled start uses no turn, and a late call can't touch the speech that follows it" {
  play(() => {
    chamber = Chamber()
    (ann, _) = (chamber.at_desk("Ann", :support), chamber.at_desk("Bo", :oppose))
    chamber.open()
    chamber.start_next()
    first = chamber.board().podium?.started else panic("Ann is speaking")
    chamber.clerk.send(Server.podium.cancel(ann, first))
    expect chamber.order() == ["Ann", "Bo"]

    wait(5s)
    chamber.start_next()
    second = chamber.board().podium?.started else panic("Ann is speaking")
    expect refusal(chamber.clerk, Server.podium.record(ann, first)) == "That speech was canceled."
    chamber.record()
    expect refusal(chamber.clerk, Server.podium.cancel(ann, second))
      == "That speech has already been recorded."
  })
}
