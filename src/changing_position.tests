// Changing position. Each scene starts at 9:00, and each call in it takes a few milliseconds.
import calls { Seen }
import test_tabs { BrowserTab, css }
import server/scenarios { anonymous, kill, start, stored_rows, wait }
import ../share/positions { Position }
import ./chamber { Chamber, Resident, refusal, shown }
import ./gifts
import ./hearings
import ./main { play }
import ./people { invited }
import ./podium
import ./registration

with scenarios

const being_spoken = "Those minutes are being spoken right now."
const used = "Those minutes have already been used."

data Four { chamber: Chamber, ann: Resident, bo: Resident, cy: Resident, dee: Resident }

// Ann (For), Bo (Against), Cy (For) and Dee (Against) register in that order, and Ann takes gifts.
fn four() -> Four {
  chamber = Chamber()
  (ann, bo, cy) = chamber.three_residents()
  dee = chamber.resident("Dee", :oppose)
  Four { chamber, ann, bo, cy, dee }
}

test "someone who changes position goes where they'd have been, and can change back" {
  play(() => {
    Four { chamber, bo, cy, .. } = four()
    at_first = (chamber.board(), stored_rows("entries"))
    expect cy.change_to(:oppose) == "" and chamber.order() == ["Ann", "Bo", "Cy", "Dee"]
    expect chamber.board().order[2].position is :oppose
    expect bo.change_to(:neutral) == "" and chamber.order() == ["Ann", "Cy", "Bo", "Dee"]
    expect cy.change_to(:support) == "" and bo.change_to(:oppose) == ""
    expect (chamber.board(), stored_rows("entries")) == at_first
    expect chamber.rows().is_empty()
  })
}

test "someone who was carried over still is, even after a restart" {
  play(() => {
    Four { chamber, dee, .. } = four()
    chamber.open()
    chamber.close()
    _ = chamber.resident("Eve", :neutral)
    expect dee.change_to(:neutral) == ""
    if each(false, true) {
      kill()
      start([])
    }

    expect chamber.order() == ["Ann", "Bo", "Dee", "Cy", "Eve"]
    expect chamber.board().order.map(it => it.is_carried_over) == [true, true, true, true, false]
  })
}

test "the estimates and the podium follow a change, which is refused to whoever has started"
    with test_tabs {
  play(() => {
    Four { chamber, ann, bo, dee, .. } = four()
    chamber.open(9)
    chamber.start_next()
    tab = chamber.tab(anonymous())
    wait(1m)
    expect bo.change_to(:support) == ""
    wait(2s)
    expect shown(tab, ".order strong") == ["Dee", "Bo", "Cy"]
    expect shown(tab, ".order time") == ["9:03 AM", "9:07 AM", "9:10 AM"]
    expect shown(tab, ".order .outlook") == ["Likely", "Borderline", "Unlikely to be reached"]

    expect ann.change_to(:neutral) == being_spoken
    chamber.pause()
    expect ann.change_to(:neutral) == being_spoken
    chamber.record()
    expect ann.change_to(:neutral) == used
    expect refusal(chamber.clerk, Server.podium.start(Seen.of(bo.ticket)))
      == "It isn't Bo's turn. The running order may have changed."
    expect refusal(chamber.clerk, Server.podium.start(Seen.of(dee.ticket))) == ""
  })
}

test "someone whose start is undone can change position again" {
  play(() => {
    Four { chamber, ann, .. } = four()
    chamber.open()
    chamber.start_next()
    expect chamber.undo_start() == "" and ann.change_to(:neutral) == ""
    expect chamber.order() == ["Cy", "Bo", "Ann", "Dee"]
  })
}

test "missed calls still count, and stay on the record under the old position" with test_tabs {
  play(() => {
    Four { chamber, ann, .. } = four()
    chamber.open()
    chamber.pass_over_next()
    expect ann.check_in() == ""
    chamber.pass_over_next()
    expect ann.change_to(:neutral) == ""
    expect chamber.board().passed_over.map(it => it.ticket) == [ann.ticket]
    expect ann.check_in()
      == "You've missed your call more than once, so only a clerk can check you in."

    chamber.clerk.send(Server.registration.check_in(ann.ticket))
    expect chamber.order() == ["Cy", "Bo", "Ann", "Dee"]
    for _ in 0..2 { chamber.hear_next() }
    chamber.start_next()
    wait(40s)
    chamber.record()
    expect chamber.download().filter(line => line.contains(",Ann,")) == [
      `1,"Mar 1, 2027, 9:00 AM",Ann,For,,,,Not here,`,
      `1,"Mar 1, 2027, 9:00 AM",Ann,For,,,,Not here,`,
      `1,"Mar 1, 2027, 9:00 AM",Ann,Neutral,,3,40,Spoke,0`,
    ]
    expect shown(chamber.tab(anonymous(), "/record"), ".shares strong") == ["0:00", "0:00", "0:40"]
  })
}

test "a clerk changes a card from the desk, and only its resident changes an account's position" {
  play(() => {
    Four { chamber, ann, bo, .. } = four()
    (admin, (clerk, _)) = (copy chamber.clerk, invited("deputy", :clerk))
    flo = chamber.at_desk("Flo", :support)
    clerk.send(Server.registration.change_position(flo, :neutral))
    expect chamber.order() == ["Ann", "Bo", "Flo", "Cy", "Dee"]

    at_first = chamber.board()
    for position in Position.all {
      for staff in [clerk, admin] {
        expect refusal(staff, Server.registration.change_position(bo.ticket, position))
          == "Only that resident can change their position."
      }

      for ticket in [ann.ticket, flo] {
        changing = Server.registration.change_position(ticket, position)
        expect refusal(bo.client, changing) == "That isn't your registration."
        expect anonymous().send(changing) fails e and e.kind is :signed_out
      }
    }

    expect chamber.board() == at_first
    own = clerk.send(Server.registration.register(chamber.id, :support, "1 Elm Street"))
    expect refusal(clerk, Server.registration.change_position(own, :oppose)) == ""
  })
}

test "a change is accepted in a recess, but not while the matter is concluded" {
  play(() => {
    Four { chamber, cy, dee, .. } = four()
    chamber.open()
    chamber.call_recess()
    expect dee.change_to(:neutral) == "" and chamber.order() == ["Ann", "Bo", "Dee", "Cy"]
    chamber.close()
    chamber.clerk.send(Server.hearings.conclude(chamber.seen(), 4))
    expect cy.change_to(:oppose) == "This matter has been concluded."
    chamber.schedule()
    expect cy.change_to(:oppose) == "" and cy.registration().position is :oppose
  })
}

test "picking the same position is no error, even when a change would be refused" {
  play(() => {
    Four { chamber, ann, bo, cy, .. } = four()
    expect cy.give(ann) == ""
    at_first = stored_rows("entries")
    expect ann.change_to(:support) == "" and cy.change_to(:support) == ""
    chamber.open()
    chamber.hear_next()
    expect ann.change_to(:support) == ""
    chamber.close()
    chamber.clerk.send(Server.hearings.conclude(chamber.seen(), 2))
    expect bo.change_to(:oppose) == "" and stored_rows("entries") == at_first
  })
}

// ## Gifts

const has_donors = "Others gave their minutes for this position. They have to take them back first."

test "a gift holds both people to their position until it's taken back" {
  play(() => {
    Four { chamber, ann, bo, cy, .. } = four()
    expect cy.give(ann) == ""
    expect cy.change_to(:oppose) == "You've given your minutes to Ann. Take them back first."
    expect ann.change_to(:oppose) == has_donors
    expect cy.take_back(ann) == "" and ann.change_to(:oppose) == ""

    // Her offer goes with her.
    expect cy.give(ann) == "Choose someone who shares your position on this matter."
    expect bo.give(ann) == "" and chamber.order() == ["Cy", "Ann", "Dee"]
  })
}

test "a clerk can't take gifts to another position, and a donor can't change once they're spoken" {
  play(() => {
    Four { chamber, bo, .. } = four()
    flo = chamber.at_desk("Flo", :neutral)
    chamber.clerk.send(Server.gifts.set_spokesperson(flo, true))
    expect bo.change_to(:neutral) == ""
    bo.client.send(Server.gifts.give(bo.ticket, flo))
    expect refusal(chamber.clerk, Server.registration.change_position(flo, :support)) == has_donors

    chamber.open()
    for _ in 0..2 { chamber.hear_next() }
    chamber.start_next()
    expect bo.change_to(:oppose) == being_spoken
    chamber.record()
    expect bo.change_to(:oppose) == used
  })
}

test "a donor whose spokesperson has left can change position, and the gift stays given" {
  play(() => {
    Four { chamber, ann, cy, .. } = four()
    expect cy.give(ann) == ""
    ann.withdraw()
    expect cy.change_to(:oppose) == "" and cy.registration().standing is :stranded
    expect cy.take_back(ann) == "" and chamber.order() == ["Bo", "Cy", "Dee"]
  })
}

// ## Through the page

fn pick(tab: BrowserTab, label: Str) { tab.click(css("dialog label", text: label)) }

test "a resident picks a position and confirms, and every screen follows" with test_tabs {
  play(() => {
    Four { chamber, dee, .. } = four()
    chamber.schedule()
    (own, home) = (chamber.tab(dee.client), anonymous().open_tab("/"))
    (desk, display) = (chamber.tab(chamber.clerk, "/desk"), chamber.tab(anonymous(), "/display"))
    roster = chamber.tab(chamber.clerk, "/registrations")
    expect shown(own, "aside .position, aside dd") == ["Against", "4", "3", "7:10 PM"]

    own.click("Change position")
    expect shown(own, "dialog .position") == ["Against"]
    pick(own, "Neutral")
    own.set_network(each(:ok, :lost_reply(1)))
    own.click("Confirm")
    wait(20s)
    expect not own.is_visible("Confirm")
    expect shown(own, "aside .position, aside dd") == ["Neutral", "3", "3", "7:07 PM"]
    for tab in [own, desk, display] {
      expect shown(tab, ":is(.order, .coming-up) :is(strong, .position)")
        == ["Ann", "For", "Bo", "Against", "Dee", "Neutral", "Cy", "For"]
    }

    expect shown(roster, ".roster .position") == ["For", "Against", "For", "Neutral"]
    expect shown(home, ".turnout b") == ["2", "1", "1"]
  })
}

test "nothing changes if someone picks their own position, or doesn't confirm" with test_tabs {
  play(() => {
    Four { chamber, ann, dee, .. } = four()
    at_first = chamber.board()
    anns = chamber.tab(ann.client)
    anns.click("Change position")
    pick(anns, "For")
    anns.click("Confirm")
    expect not anns.is_visible("Confirm")

    dees = chamber.tab(dee.client)
    dees.click("Change position")
    pick(dees, "Neutral")
    wait(5s)
    if each(true, false) { dees.click("Cancel") } else { dees.reload() }
    expect shown(dees, "aside .position") == ["Against"]
    dees.click("Change position")
    expect dees.count(css("dialog input:checked")) == 0
    expect chamber.board() == at_first
  })
}

test "someone who confirms too late is told why, and isn't offered a change again" with test_tabs {
  play(() => {
    Four { chamber, ann, .. } = four()
    tab = chamber.tab(ann.client)
    tab.click("Change position")
    pick(tab, "Neutral")
    is_concluded = each(false, true)
    if is_concluded {
      chamber.clerk.send(Server.hearings.conclude(chamber.seen(), 4))
    } else {
      chamber.open()
      chamber.start_next()
    }

    wait(3s)
    tab.click("Confirm")
    expect tab.is_visible(
      if is_concluded { "This matter has been concluded." } else { being_spoken }
    )
    tab.click("Cancel")
    expect not tab.is_visible("Change position") and shown(tab, "aside .position") == ["For"]
  })
}

test "a donor is told to take their minutes back, and can then change" with test_tabs {
  play(() => {
    Four { chamber, ann, cy, .. } = four()
    expect cy.give(ann) == ""
    tab = chamber.tab(cy.client)
    tab.click("Change position")
    pick(tab, "Against")
    tab.click("Confirm")
    expect tab.is_visible("You've given your minutes to Ann. Take them back first.")
    tab.click("Cancel")

    tab.click("Take back my minutes")
    tab.click("Change position")
    pick(tab, "Against")
    tab.click("Confirm")
    expect shown(tab, "aside .position") == ["Against"]
  })
}

test "a clerk's menu offers a change of position only for a card from the desk" with test_tabs {
  play(() => {
    chamber = four().chamber
    _ = chamber.at_desk("Flo", :support)
    tab = chamber.tab(chamber.clerk, "/registrations")
    tab.click("Actions for Bo")
    expect not tab.is_visible("Change position")
    tab.press("escape")

    tab.click("Actions for Flo")
    tab.click("Change position")
    expect shown(tab, "dialog h2, dialog .position") == ["Change Flo's position", "For"]
    pick(tab, "Neutral")
    tab.click("Confirm")
    expect shown(tab, ".roster .position") == ["For", "Against", "For", "Against", "Neutral"]
    expect chamber.order() == ["Ann", "Bo", "Flo", "Cy", "Dee"]
  })
}
