import server/scenarios { anonymous, kill, start, stored_rows }
import ./chamber { Chamber, refusal }
import ./hearings
import ./main { play }

with scenarios

test "those who are carried over go before newcomers of their position, even after a restart" {
  play(() => {
    chamber = Chamber()
    ann = chamber.resident("ann", :oppose)
    chamber.open()
    expect not ann.registration().is_carried_over
    chamber.close()
    kill()
    start([])
    _ = (chamber.at_desk("bo", :oppose), chamber.at_desk("cy", :support))
    expect chamber.order() == ["cy", "ann", "bo"]
    expect chamber.board().order.map(it => it.is_carried_over) == [false, true, false]
    expect ann.registration().is_carried_over
  })
}

test "a resident is on each matter's list once" {
  play(() => {
    (chamber, other) = (Chamber(), Chamber())
    ann = chamber.resident("ann", :oppose).client
    expect refusal(ann, Server.registration.register(chamber.id, :neutral, "1 Elm Street"))
      == "You've already registered on this matter."
    at_desk = Server.registration.register_at_desk(chamber.id, " ANN ", :neutral, "1 Elm Street")
    expect refusal(chamber.clerk, at_desk).starts_with("That name is on the list.")

    expect other.order().is_empty()
    expect refusal(ann, Server.registration.register(other.id, :neutral, "1 Elm Street")) == ""
  })
}

test "withdrawing erases the address and gives up the place" {
  play(() => {
    chamber = Chamber()
    (ann, _) = (chamber.resident("ann", :oppose), chamber.at_desk("bo", :oppose))
    withdrawing = Server.registration.withdraw(ann.ticket)
    ann.client.send(withdrawing)
    expect stored_rows("addresses").size == 1
    _ = ann.client.send(Server.registration.register(chamber.id, :oppose, "1 Elm Street"))
    expect refusal(ann.client, withdrawing) == "That registration has been withdrawn."
    expect chamber.order() == ["bo", "ann"]
  })
}

test "only the resident or a clerk can take them off the list" {
  play(() => {
    chamber = Chamber()
    (ann, bo) = (chamber.resident("ann", :oppose), chamber.resident("bo", :support))
    removing = Server.registration.withdraw(ann.ticket)
    expect refusal(bo.client, removing) == "That isn't your registration."
    expect anonymous().send(removing) fails e and e.kind is :signed_out
    chamber.clerk.send(removing)
    expect chamber.order() == ["bo"]
  })
}

test "nobody can register on a concluded matter, until it's reopened" {
  play(() => {
    chamber = Chamber()
    chamber.clerk.send(Server.hearings.conclude(chamber.seen()))
    registering = Server.registration.register(chamber.id, :neutral, "1 Elm Street")
    expect refusal(chamber.clerk, registering) == "This matter has been concluded."
    chamber.schedule()
    expect refusal(chamber.clerk, registering) == ""
  })
}
