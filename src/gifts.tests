import calls { Seen }
import test_tabs { wait }
import server/scenarios { anonymous }
import ./chamber { Chamber, refusal, shown, withdrawing }
import ./main { play }
import ./podium
import ./registration

with scenarios

test "minutes are pooled up to the limit, and taking them back restores the donor's place" {
  play(() => {
    chamber = Chamber()
    (ann, bo) = (chamber.resident("ann", :oppose), chamber.resident("bo", :oppose))
    (cy, di) = (chamber.resident("cy", :oppose), chamber.spokesperson("di", :oppose))
    expect ann.give(di) == "" and bo.give(di) == ""
    expect cy.give(di) == "di already has as many donors as are allowed."
    expect chamber.minutes() == ["cy 3", "di 9"]

    expect ann.take_back(di) == ""
    expect ann.take_back(di) == "They don't have your minutes."
    expect chamber.minutes() == ["ann 3", "cy 3", "di 6"]
  })
}

test "minutes only go once, to a willing ally, and aren't passed on" {
  play(() => {
    chamber = Chamber()
    (ann, bo) = (chamber.spokesperson("ann", :oppose), chamber.spokesperson("bo", :oppose))
    (cy, di) = (chamber.spokesperson("cy", :oppose), chamber.resident("di", :oppose))
    not_an_ally = "Choose someone who shares your position on this matter."
    expect ann.give(chamber.spokesperson("ed", :support)) == not_an_ally
    expect ann.give(Chamber().spokesperson("flo", :oppose)) == not_an_ally
    expect ann.give(ann) == "You can't give your minutes to yourself."
    expect ann.give(di) == "di isn't taking other people's minutes."

    expect ann.give(bo) == ""
    expect ann.give(cy) == "You've already given your minutes away."
    expect di.give(ann) == "ann isn't taking other people's minutes."
    expect bo.give(cy) == "Others have given you their minutes, so you can't give yours away."
  })
}

test "neither the spokesperson nor a clerk can move a resident's minutes" {
  play(() => {
    chamber = Chamber()
    (ann, bo) = (chamber.resident("ann", :oppose), chamber.spokesperson("bo", :oppose))
    other = if each(true, false) { copy bo.client } else { copy chamber.clerk }
    expect other.send(Server.gifts.give(ann.ticket, bo.ticket)) fails e and e.kind is :forbidden
    expect ann.give(bo) == ""
    expect other.send(Server.gifts.take_back(ann.ticket, bo.ticket)) fails e
      and e.kind is :forbidden
    expect refusal(chamber.clerk, withdrawing(ann.ticket)).contains("take them back first")
  })
}

test "once the speech begins, its minutes are fixed for good" {
  play(() => {
    chamber = Chamber()
    (ann, bo) = (chamber.resident("ann", :oppose), chamber.spokesperson("bo", :oppose))
    cy = chamber.spokesperson("cy", :oppose)
    expect ann.give(bo) == ""
    chamber.open()
    chamber.start_next()
    expect ann.take_back(bo) == "Those minutes are being spoken right now."
    expect cy.give(bo) == "bo has already been called."

    chamber.record()
    chamber.close()
    used = "Those minutes have already been used."
    expect ann.take_back(bo) == used and ann.give(cy) == used and bo.give(cy) == used
    expect refusal(ann.client, withdrawing(ann.ticket)) == used
    expect chamber.minutes() == ["cy 3"]
  })
}

test "a gift is carried over, and waits for its donor if the spokesperson leaves" {
  play(() => {
    chamber = Chamber()
    (ann, bo) = (chamber.resident("ann", :oppose), chamber.spokesperson("bo", :oppose))
    expect ann.give(bo) == ""
    chamber.open()
    chamber.close()
    expect chamber.minutes() == ["bo 6"]

    bo.withdraw()
    _ = bo.client.send(Server.registration.register(chamber.id, :support, "1 Elm Street"))
    expect chamber.minutes() == ["bo 3"] and ann.registration().standing is :stranded
    expect ann.take_back(bo) == ""
    expect chamber.minutes() == ["bo 3", "ann 3"] and ann.registration().is_carried_over
  })
}

test "a clerk can make a spokesperson of a card from the desk, but can only stop an account's gifts" {
  play(() => {
    chamber = Chamber()
    chamber.open()
    (bo, dee) = (chamber.resident("Bo", :oppose), chamber.at_desk("Dee", :oppose))
    not_theirs = "Only that resident can offer to be a spokesperson."
    expect refusal(chamber.clerk, Server.gifts.set_spokesperson(dee, true)) == ""
    expect refusal(chamber.clerk, Server.gifts.set_spokesperson(bo.ticket, true)) == not_theirs

    bo.client.send(Server.gifts.set_spokesperson(bo.ticket, true))
    expect refusal(chamber.clerk, Server.gifts.set_spokesperson(bo.ticket, false)) == ""
    expect refusal(chamber.clerk, Server.gifts.set_spokesperson(bo.ticket, true)) == not_theirs
    expect chamber.board().order.map(speaker => speaker.has_room) == [false, true]
  })
}

// ## Through the page

test "one resident offers to be a spokesperson, and another gives and takes back" with test_tabs {
  play(() => {
    chamber = Chamber()
    _ = chamber.spokesperson("cy", :support)
    ann = chamber.tab(chamber.resident("ann", :oppose).client)
    bo = chamber.tab(chamber.resident("bo", :oppose).client)
    expect shown(ann, ".spokespeople strong").is_empty()
    bo.click("Let others give me their minutes")
    wait(3s)
    expect shown(ann, ".spokespeople strong") == ["bo"]
      and shown(bo, ".spokespeople strong").is_empty()

    ann.click("Give my minutes to bo")
    wait(3s)
    expect ann.is_visible("bo will speak for you.") and not ann.is_visible("Withdraw")
    expect bo.is_visible("You also speak for ann.")
    expect shown(ann, "aside dd") == ["2", "6"] and shown(bo, "aside dd") == ["2", "6"]

    ann.click("Take back my minutes")
    wait(3s)
    expect shown(ann, "aside dd") == ["2", "3"] and shown(bo, "aside dd") == ["3", "3"]
  })
}

test "a clerk's menu can stop a resident's new gifts, but doesn't offer to start them"
    with test_tabs {
  play(() => {
    chamber = Chamber()
    _ = chamber.spokesperson("bo", :oppose)
    tab = chamber.tab(chamber.clerk, "/registrations")
    tab.click("Actions for bo")
    tab.click("Stop new gifts")
    tab.click("Actions for bo")
    expect shown(tab, "[role=menuitem]") == ["Remove from the list", "Strike out as a duplicate"]
  })
}

test "a donor whose request arrives just after the speech begins is told so" with test_tabs {
  play(() => {
    chamber = Chamber()
    (ann, bo) = (chamber.resident("ann", :oppose), chamber.spokesperson("bo", :oppose))
    expect ann.give(bo) == ""
    chamber.open()
    tab = chamber.tab(ann.client)
    tab.set_network(:late_request(2s))
    tab.click("Take back my minutes")
    chamber.start_next()
    wait(5s)
    expect tab.is_visible("Those minutes are being spoken right now.")
    expect tab.is_visible("bo is speaking for you now.")
      and not tab.is_visible("Take back my minutes")
    expect chamber.board().podium?.speaker.minutes == 6
  })
}

test "a donor is told when their spokesperson leaves" with test_tabs {
  play(() => {
    chamber = Chamber()
    (ann, bo) = (chamber.resident("ann", :oppose), chamber.spokesperson("bo", :oppose))
    expect ann.give(bo) == ""
    bo.withdraw()
    tab = chamber.tab(ann.client)
    expect tab.is_visible(
      "Your spokesperson has left the list. Take your minutes back to use them."
    )
    tab.click("Take back my minutes")
    expect chamber.order() == ["ann"]
  })
}

test "a donor whose spokesperson left is still listed among those left unheard" with test_tabs {
  play(() => {
    chamber = Chamber()
    (ann, bo) = (chamber.resident("ann", :oppose), chamber.spokesperson("bo", :oppose))
    expect ann.give(bo) == ""
    bo.withdraw()
    chamber.clerk.send(Server.hearings.conclude(chamber.seen(), 1))
    expect chamber.tab(anonymous()).is_visible("ann")
  })
}

type Fate = stays | misses_call | withdraws | is_removed | changes_sides

test "whatever becomes of a spokesperson, visitors find their donor in one place" with test_tabs {
  play(() => {
    chamber = Chamber()
    (zed, bo) = (chamber.resident("zed", :oppose), chamber.spokesperson("bo", :oppose))
    expect zed.give(bo) == ""
    chamber.open()
    match Fate.all[each(0..Fate.all.size)] {
      :stays => {}
      :misses_call => chamber.clerk.send(Server.podium.pass_over(Seen.of(bo.ticket)))
      :withdraws => bo.withdraw()
      :is_removed => chamber.remove(bo.ticket)
      :changes_sides => {
        bo.withdraw()
        _ = bo.client.send(Server.registration.register(chamber.id, :support, "1 Elm Street"))
      }
    }

    expect times_named(chamber, "zed") == 1
    chamber.close()
    expect times_named(chamber, "zed") == 1
  })
}

fn times_named(chamber: Chamber, name: Str) -> Int {
  shown(chamber.tab(anonymous()), ".order .speaker, .list .speaker").count(it => it.contains(name))
}

test "a spokesperson who has all the donors that are allowed isn't offered" with test_tabs {
  play(() => {
    chamber = Chamber()
    ann = chamber.spokesperson("ann", :oppose)
    expect chamber.resident("bo", :oppose).give(ann) == ""
    tab = chamber.tab(chamber.resident("cy", :oppose).client)
    expect shown(tab, ".spokespeople strong") == ["ann"]
    expect chamber.resident("di", :oppose).give(ann) == ""
    wait(3s)
    expect shown(tab, ".spokespeople strong").is_empty()
  })
}
