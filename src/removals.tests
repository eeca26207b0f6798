// A clerk takes someone else off a list.
import test_tabs { BrowserTab, role }
import server/scenarios { anonymous, kill, start, stored_rows, wait }
import ./chamber { Chamber, refusal, shown, withdrawing }
import ./duplicates
import ./hearings
import ./main { play }
import ./registration

with scenarios, test_tabs

const notice = "A clerk removed you from this list. That's on the public record."

fn is_told(tab: BrowserTab) -> Bool { shown(tab, "aside .standing") == [notice] }

test "a clerk's removals are on the record, and the resident is told until they register again" {
  play(() => {
    chamber = Chamber()
    (ann, bo, _) = chamber.three_residents()
    flo = chamber.at_desk("Flo", :neutral)
    bo.withdraw()
    chamber.remove(ann.ticket)
    wait(1m)
    chamber.remove(flo)
    downloaded: List<Text> = [
      `,"Mar 1, 2027, 9:00 AM",Ann,For,,,,Removed by a clerk,`,
      `,"Mar 1, 2027, 9:01 AM",Flo,Neutral,,,,Removed by a clerk,`,
    ]

    record = chamber.tab(anonymous(), "/record")
    expect shown(record, ".departures li > div > *, .departures .figure") == [
      "Ann",
      "For",
      "Removed by a clerk.",
      "Mar 1, 2027, 9:00 AM",
      "Flo",
      "Neutral",
      "Removed by a clerk.",
      "Mar 1, 2027, 9:01 AM",
    ]
    expect chamber.download() == downloaded
    expect shown(record, ".shares strong") == ["0:00", "0:00", "0:00"]
    expect shown(record, ".shares small").all(it => it == "0 speeches, for 0 residents")
    expect stored_rows("addresses").size == 1

    kill()
    start([])
    own = chamber.tab(ann.client)
    expect is_told(own) and not is_told(chamber.tab(bo.client))
    own.click(role(:radio, "For"))
    own.type("Home address", "1 Elm Street")
    own.click("Register")
    expect not is_told(own) and chamber.order() == ["Cy", "Ann"]

    own.click("Withdraw")
    own.click("Leave the list")
    expect own.is_visible("Register") and not is_told(own)
    expect chamber.download() == downloaded
  })
}

test "a donor can't be removed, and a spokesperson's removal leaves their gifts given" {
  play(() => {
    chamber = Chamber()
    (ann, _, cy) = chamber.three_residents()
    expect cy.give(ann) == ""
    chamber.open()
    expect refusal(chamber.clerk, withdrawing(cy.ticket))
      == "Those minutes have been given away. Their owner has to take them back first."
    expect chamber.rows().is_empty()

    chamber.remove(ann.ticket)
    expect chamber.download() == [`1,"Mar 1, 2027, 9:00 AM",Ann,For,,,,Removed by a clerk,`]
    expect shown(chamber.tab(anonymous(), "/record"), ".hearing strong, .departures strong")
      == ["Ann"]
    own = chamber.tab(cy.client)
    expect own.is_visible(
      "Your spokesperson has left the list. Take your minutes back to use them."
    )
    own.click("Take back my minutes")
    expect chamber.order() == ["Cy", "Bo"]
  })
}

test "a clerk is told that a removal goes on the record, unless the registration is their own" {
  play(() => {
    chamber = Chamber()
    _ = (chamber.resident("Ann", :support), chamber.at_desk("Flo", :neutral))
    _ = chamber.clerk.send(Server.registration.register(chamber.id, :oppose, "1 Elm Street"))
    (tab, name) = (chamber.tab(chamber.clerk, "/registrations"), each("Ann", "Flo", "Admin"))
    tab.click("Actions for {name}")
    tab.click("Remove from the list")
    expect tab.screen().contains("goes on the public record") == (name != "Admin")
    tab.set_network(:lost_reply(1))
    tab.click("Remove them")
    wait(20s)
    expect chamber.order().size == 2 and chamber.rows().size == if name == "Admin" { 0 } else { 1 }
    expect not is_told(chamber.tab(chamber.clerk))
  })
}

test "a notice of removal is only for that matter, and outlasts its conclusion" {
  play(() => {
    (chamber, other) = (Chamber(), Chamber())
    ann = chamber.resident("Ann", :support)
    own = chamber.tab(ann.client)
    chamber.remove(ann.ticket)
    wait(2s)
    expect is_told(own) and not is_told(other.tab(ann.client))

    _ = ann.client.send(Server.registration.register(other.id, :support, "1 Elm Street"))
    chamber.clerk.send(Server.hearings.conclude(chamber.seen(), 0))
    expect refusal(ann.client, Server.registration.register(chamber.id, :support, "1 Elm Street"))
      == "This matter has been concluded."
    wait(2s)
    expect is_told(own) and not own.is_visible("Register")
  })
}

test "a card under a removed resident's name keeps them off, and each removal brings the notice" {
  play(() => {
    chamber = Chamber()
    ann = chamber.resident("Ann", :support)
    chamber.remove(ann.ticket)
    card = chamber.at_desk("ANN", :oppose)
    own = chamber.tab(ann.client)
    own.click(role(:radio, "Neutral"))
    own.type("Home address", "1 Elm Street")
    own.click("Register")
    expect own.is_visible(
      "Someone with your name has registered at the desk. If that wasn't you, see a clerk."
    )
    expect is_told(own)

    chamber.remove(card)
    own.click("Register")
    expect shown(own, "aside .standing") == ["You're on the list."]
    chamber.remove(ann.registration().ticket)
    wait(2s)
    expect is_told(own)
    expect chamber.download() == [
      `,"Mar 1, 2027, 9:00 AM",Ann,For,,,,Removed by a clerk,`,
      `,"Mar 1, 2027, 9:00 AM",ANN,Against,,,,Removed by a clerk,`,
      `,"Mar 1, 2027, 9:00 AM",Ann,Neutral,,,,Removed by a clerk,`,
    ]
  })
}

test "someone who is removed, returns and is struck out is told only of the strike" {
  play(() => {
    chamber = Chamber()
    bo = chamber.resident("Bo", :oppose)
    chamber.remove(bo.ticket)
    ann = chamber.resident("Ann", :support)
    again = bo.client.send(Server.registration.register(chamber.id, :support, "1 Elm Street"))
    chamber.clerk.send(Server.duplicates.strike_out(again, ann.ticket))

    own = chamber.tab(bo.client)
    expect shown(own, "aside > *") == [
      "Your registration",
      "It was struck out as a duplicate, so this account can't register on this matter again. "
        + "If that's a mistake, see a clerk.",
    ]
    expect shown(chamber.tab(anonymous(), "/record"), "main > h2, .departures .speaker > *") == [
      "Struck out or removed",
      "Bo",
      "Against",
      "Removed by a clerk.",
      "Bo",
      "For",
      "A duplicate of Ann.",
    ]
  })
}
