import calls { Seen }
import test_tabs { open_tab, role }
import server/scenarios { anonymous, kill, start, stored_rows, wait }
import ./account { join_by_form, joined }
import ./chamber { Chamber, refusal, shown, withdrawing }
import ./podium
import ./hearings
import ./main { play }
import ./scenes { crowded }

with scenarios

test "those who are carried over go before newcomers of their position, even after a restart" {
  play(() => {
    chamber = Chamber()
    ann = chamber.resident("ann", :oppose)
    chamber.open()
    expect not ann.registration().is_carried_over
    chamber.close()
    kill()
    start([])
    _ = (chamber.at_desk("bo", :oppose), chamber.at_desk("cy", :support))
    expect chamber.order() == ["cy", "ann", "bo"]
    expect chamber.board().order.map(it => it.is_carried_over) == [false, true, false]
    expect ann.registration().is_carried_over
  })
}

test "a resident is on each matter's list once" {
  play(() => {
    (chamber, other) = (Chamber(), Chamber())
    ann = chamber.resident("ann", :oppose).client
    expect refusal(ann, Server.registration.register(chamber.id, :neutral, "1 Elm Street"))
      == "You've already registered on this matter."
    at_desk = Server.registration.register_at_desk(chamber.id, " ANN ", :neutral, "1 Elm Street")
    expect refusal(chamber.clerk, at_desk).starts_with("That name is on the list.")

    expect other.order().is_empty()
    expect refusal(ann, Server.registration.register(other.id, :neutral, "1 Elm Street")) == ""
  })
}

test "someone who was heard on a card from the desk can't register again with an account" {
  play(() => {
    chamber = Chamber()
    _ = chamber.at_desk("Ann", :oppose)
    chamber.open()
    chamber.hear_next()
    expect refusal(joined("ann"), Server.registration.register(chamber.id, :oppose, "2 Desk Row"))
      == "Someone with your name has registered at the desk. If that wasn't you, see a clerk."
    expect chamber.order().is_empty()
  })
}

test "nobody can keep a resident off the list by joining under their name" {
  play(() => {
    chamber = Chamber()
    _ = (chamber.resident("ann-lee", :support), chamber.resident("ann.lee", :oppose))
    expect chamber.order() == ["ann-lee", "ann.lee"]
  })
}

test "the desk knows a name that's typed with other spaces or punctuation" {
  play(() => {
    chamber = Chamber()
    _ = chamber.at_desk("Ann O'Neil", :oppose)
    name: UserName = each("Ann  O'Neil", "Ann O’Neil")
    again = Server.registration.register_at_desk(chamber.id, name, :oppose, "2 Desk Row")
    expect refusal(chamber.clerk, again).starts_with("That name is on the list.")
  })
}

test "withdrawing erases the address and gives up the place" {
  play(() => {
    chamber = Chamber()
    (ann, _) = (chamber.resident("ann", :oppose), chamber.at_desk("bo", :oppose))
    ann.withdraw()
    expect stored_rows("addresses").size == 1
    _ = ann.client.send(Server.registration.register(chamber.id, :oppose, "1 Elm Street"))
    expect refusal(ann.client, withdrawing(ann.ticket)) == "That registration has been withdrawn."
    expect chamber.order() == ["bo", "ann"]
  })
}

test "only the resident or a clerk can take them off the list" {
  play(() => {
    chamber = Chamber()
    (ann, bo) = (chamber.resident("ann", :oppose), chamber.resident("bo", :support))
    removing = withdrawing(ann.ticket)
    expect refusal(bo.client, removing) == "That isn't your registration."
    expect anonymous().send(removing) fails e and e.kind is :signed_out
    chamber.clerk.send(removing)
    expect chamber.order() == ["bo"]
  })
}

test "nobody can register on a concluded matter, until it's reopened" {
  play(() => {
    chamber = Chamber()
    chamber.clerk.send(Server.hearings.conclude(chamber.seen(), 0))
    registering = Server.registration.register(chamber.id, :neutral, "1 Elm Street")
    expect refusal(chamber.clerk, registering) == "This matter has been concluded."
    chamber.schedule()
    expect refusal(chamber.clerk, registering) == ""
  })
}

test "on a concluded matter a repeated name is refused as that, and a gift can only come back" {
  play(() => {
    chamber = Chamber()
    (ann, cy) = (chamber.spokesperson("Ann", :support), chamber.resident("Cy", :support))
    expect cy.give(ann) == ""
    chamber.clerk.send(Server.hearings.conclude(chamber.seen(), 2))
    namesake = Server.registration.register_at_desk(chamber.id, "ANN", :oppose, "2 Desk Row")
    expect refusal(chamber.clerk, namesake)
      == "That name is on the list. If this is someone else, add an initial."
    expect refusal(ann.client, Server.registration.register(chamber.id, :support, "1 Elm Street"))
      == "You've already registered on this matter."

    concluded = "This matter has been concluded."
    newcomer = Server.registration.register_at_desk(chamber.id, "Flo", :neutral, "2 Desk Row")
    expect refusal(chamber.clerk, newcomer) == concluded and cy.change_to(:oppose) == concluded
    expect cy.take_back(ann) == "" and cy.give(ann) == concluded
  })
}

test "after a second missed call only a clerk can check someone in, until the next hearing" {
  play(() => {
    chamber = Chamber()
    chamber.open()
    bo = chamber.resident("Bo", :oppose)
    chamber.pass_over_next()
    expect bo.check_in() == ""
    chamber.pass_over_next()
    see_a_clerk = "You've missed your call more than once, so only a clerk can check you in."
    expect bo.check_in() == see_a_clerk
    chamber.clerk.send(Server.registration.check_in(bo.ticket))
    chamber.pass_over_next()
    expect bo.check_in() == see_a_clerk

    chamber.close()
    chamber.open()
    chamber.pass_over_next()
    expect bo.check_in() == "" and chamber.order() == ["Bo"]
    expect chamber.rows().all(row => row.event is :not_here)
    expect chamber.rows().map(row => row.hearing else 0) == [1, 1, 1, 2]
  })
}

// ## Through the page

test "a visitor joins, registers, sees their turn, and withdraws" with test_tabs {
  play(() => {
    chamber = Chamber()
    _ = chamber.at_desk("bo", :support)
    chamber.schedule(3)
    tab = open_tab("/matters/1")
    tab.click("Sign in to register")
    join_by_form(tab, "ann")
    tab.click(role(:radio, "Against"))
    tab.type("Home address", " ")
    tab.click("Register")
    expect tab.is_visible("Enter an address of up to 200 characters.")
    tab.type("Home address", "1 Elm Street")
    tab.set_network(each(:ok, :lost_reply(1)))
    tab.click("Register")
    wait(20s)
    expect shown(tab, "aside dd") == ["2", "3", "7:03 PM"]
    expect shown(tab, "aside .outlook") == ["Unlikely to be reached"]
    expect shown(tab, "tr:has(.you) strong, tr:has(.you) .position") == ["ann", "Against"]

    tab.click("Withdraw")
    tab.click("Leave the list")
    expect tab.is_visible("Have your say") and chamber.order() == ["bo"]
  })
}

test "a resident who missed their call says that they're back, and is carried over" with test_tabs {
  play(() => {
    chamber = Chamber()
    ann = chamber.resident("ann", :oppose)
    chamber.open()
    chamber.clerk.send(Server.podium.pass_over(Seen.of(ann.ticket)))
    tab = chamber.tab(ann.client)
    expect tab.is_visible("You missed your call, but you still have your place.")
    tab.click("I'm here now")
    expect chamber.order() == ["ann"] and tab.is_visible("You're on the list.")
    chamber.close()
    wait(2s)
    expect tab.is_visible("You were carried over, and have kept your place.")
  })
}

test "a resident who missed two calls is told to see a clerk, or can start again" with test_tabs {
  play(() => {
    chamber = Chamber()
    chamber.open()
    tab = chamber.tab(chamber.resident("ann", :oppose).client)
    for _ in 0..2 {
      chamber.pass_over_next()
      wait(3s)
      tab.click("I'm here now")
      chamber.pass_over_next()
      wait(3s)
      expect tab.is_visible(
        "You've missed your call more than once, so only a clerk can check you in."
      )
      expect not tab.is_visible("I'm here now")

      tab.click("Withdraw")
      tab.click("Leave the list")
      tab.click(role(:radio, "Against"))
      tab.type("Home address", "1 Elm Street")
      tab.click("Register")
    }
  })
}

test "a clerk reads everyone's status, adds someone, checks one in and removes one" with test_tabs {
  play(() => {
    chamber = crowded()
    chamber.open()
    chamber.hear_next()
    chamber.clerk.send(Server.podium.pass_over(Seen.of(chamber.board().order[0].ticket)))
    tab = chamber.tab(chamber.clerk, "/registrations")
    tab.type("Their name", "Gil")
    tab.click(role(:radio, "Neutral"))
    tab.type("Their home address", "7 Quay Road")
    tab.click("Add to the list")
    expect shown(tab, ".roster strong") == ["ann", "bo", "Cy", "Di", "Ed", "Flo", "Gil"]
    expect shown(tab, ".roster .standing")[..4]
      == ["Gave minutes (bo)", "Missed their call", "Heard", "Waiting"]
    expect shown(tab, ".roster .speaker small")[5..] == ["2 Desk Row", "7 Quay Road"]
    expect not tab.is_visible("Actions for Cy")
    tab.click("Actions for ann")
    expect shown(tab, "[role=menuitem]") == ["Strike out as a duplicate"]
    tab.press("escape")

    tab.click("Actions for bo")
    tab.click("They're back")
    tab.click("Actions for Gil")
    tab.click("Make a spokesperson")
    tab.click("Actions for Flo")
    tab.click("Remove from the list")
    tab.click("Remove them")
    expect chamber.order() == ["bo", "Gil", "Di", "Ed"] and chamber.board().order[1].has_room
  })
}

test "a concluded matter tells those left unheard, and takes no more gifts" with test_tabs {
  play(() => {
    chamber = Chamber()
    (ann, bo) = (chamber.resident("ann", :oppose), chamber.spokesperson("bo", :oppose))
    chamber.clerk.send(Server.hearings.conclude(chamber.seen(), 2))
    tab = chamber.tab(ann.client)
    expect tab.is_visible("This matter was concluded before your turn came.")
    expect tab.is_visible("Left unheard") and not tab.is_visible("Give my minutes to bo")
    expect ann.give(bo) == "This matter has been concluded."
    expect not chamber.tab(anonymous()).is_visible("Sign in to register")
  })
}
