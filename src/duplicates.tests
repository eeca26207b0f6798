import test_tabs { BrowserTab, role }
import server/scenarios { anonymous, kill, start, stored_rows, wait }
import ./account { joined }
import ./chamber { Chamber, Resident, refusal, shown }
import ./gifts
import ./main { play }
import ./record { Struck }
import ./registration

with scenarios

// Bo has a second account, Robert.
data Trio { chamber: Chamber, ann: Resident, bo: Resident, robert: Resident }

fn trio() -> Trio {
  chamber = Chamber()
  chamber.open()
  (ann, bo) = (chamber.spokesperson("Ann", :oppose), chamber.resident("Bo", :oppose))
  Trio { chamber, ann, bo, robert: chamber.spokesperson("Robert", :oppose) }
}

test "a struck account's gift goes to nobody, and it stays off that list after a restart" {
  play(() => {
    Trio { chamber, ann, bo, robert } = trio()
    expect robert.give(ann) == ""
    expect chamber.strike_out(robert, bo) == ""
    kill()
    start([])
    expect chamber.minutes() == ["Ann 3", "Bo 3"] and stored_rows("addresses").size == 2
    expect chamber.rows().map(row => (copy row.name, copy row.event))
      == [("Robert", :struck_out(Struck { repeated: "Bo", spokesperson: "Ann" }))]

    expect refusal(
      robert.client,
      Server.registration.register(chamber.id, :neutral, "1 Elm Street"),
    ) == "Your registration on this matter was struck out as a duplicate. See a clerk."
    expect refusal(
      robert.client,
      Server.registration.register(Chamber().id, :oppose, "1 Elm Street"),
    ) == ""
  })
}

test "a strike needs a clerk, another registration on the matter, and unspoken minutes" {
  play(() => {
    Trio { chamber, ann, bo, robert } = trio()
    expect robert.give(ann) == ""
    expect ann.client.send(Server.duplicates.strike_out(robert.ticket, bo.ticket)) fails e
      and e.kind is :forbidden
    for original in [copy robert, Chamber().resident("Cy", :oppose)] {
      expect chamber.strike_out(robert, original) == "Choose another registration on this matter."
    }

    chamber.start_next()
    for person in [copy robert, copy ann] {
      expect chamber.strike_out(person, bo) == "Those minutes are being spoken right now."
    }

    expect chamber.rows().is_empty()
    chamber.record()
    for person in [copy robert, copy ann] {
      expect chamber.strike_out(person, bo) == "Those minutes have already been used."
    }

    expect chamber.rows().size == 1 and chamber.speeches()[0].donors == ["Robert"]
  })
}

test "the gifts that a struck spokesperson held stay given, until they're taken back" {
  play(() => {
    Trio { chamber, ann, bo, robert } = trio()
    expect ann.give(robert) == "" and chamber.strike_out(robert, bo) == ""
    expect chamber.minutes() == ["Bo 3"] and ann.registration().standing is :stranded
    expect ann.take_back(robert) == "" and chamber.minutes() == ["Ann 3", "Bo 3"]
  })
}

test "a clerk who strikes out their own registration is on the record, and stays off the list" {
  play(() => {
    chamber = Chamber()
    registering = Server.registration.register(chamber.id, :neutral, "1 Elm Street")
    own = chamber.clerk.send(registering)
    chamber.clerk.send(Server.duplicates.strike_out(own, chamber.at_desk("Flo", :neutral)))
    expect chamber.rows().map(row => (copy row.name, copy row.event))
      == [("Admin", :struck_out(Struck { repeated: "Flo", spokesperson: none }))]
    expect refusal(chamber.clerk, registering)
      == "Your registration on this matter was struck out as a duplicate. See a clerk."
  })
}

// ## Through the page

fn strike_out_robert(tab: BrowserTab) {
  tab.click("Actions for Robert")
  tab.click("Strike out as a duplicate")
  tab.type("Which registration does it repeat?", "bo")
  tab.click(role(:option, "Bo, 1 Elm Street (Against, ticket 2)"))
  tab.click("Strike it out")
}

test "a clerk strikes out a duplicate that has given its minutes away" with test_tabs {
  play(() => {
    Trio { chamber, ann, bo: _, robert } = trio()
    expect robert.give(ann) == "" and chamber.minutes() == ["Ann 6", "Bo 3"]
    strike_out_robert(chamber.tab(chamber.clerk, "/registrations"))
    expect chamber.minutes() == ["Ann 3", "Bo 3"]
  })
}

test "the record shows each strike, and the struck account's page says why" with test_tabs {
  play(() => {
    Trio { chamber, ann, bo, robert } = trio()
    (cy, own_tab) = (chamber.resident("Cy", :support), chamber.tab(robert.client))
    expect robert.give(ann) == "" and chamber.strike_out(robert, bo) == ""
    wait(1m)
    chamber.close()
    expect chamber.strike_out(cy, bo) == ""
    bo.withdraw()

    tab = chamber.tab(anonymous(), "/record")
    expect shown(tab, ".departures :is(strong, .position, small, .figure)") == [
      "Robert",
      "Against",
      "A duplicate of Bo. Ann lost its minutes.",
      "Mar 1, 2027, 9:00 AM",
      "Cy",
      "For",
      "A duplicate of Bo.",
      "Mar 1, 2027, 9:01 AM",
    ]
    expect shown(tab, ".hearing strong").is_empty()
    expect chamber.download() == [
      `1,"Mar 1, 2027, 9:00 AM",Robert,Against,,,,Struck out as a duplicate of Bo,`,
      `,"Mar 1, 2027, 9:01 AM",Cy,For,,,,Struck out as a duplicate of Bo,`,
    ]

    told = shown(own_tab, "aside .standing").join("")
    expect told.contains("struck out as a duplicate") and told.ends_with("see a clerk.")
    expect not own_tab.is_visible("Register") and chamber.tab(bo.client).is_visible("Register")
  })
}

test "a strike needs a choice, and is refused if the speech begins meanwhile" with test_tabs {
  play(() => {
    Trio { chamber, ann, bo: _, robert } = trio()
    expect robert.give(ann) == ""
    tab = chamber.tab(chamber.clerk, "/registrations")
    tab.click("Actions for Robert")
    tab.click("Strike out as a duplicate")
    expect tab.is_visible("Ann loses those minutes.")
    tab.type("Which registration does it repeat?", "elm")
    expect shown(tab, "[role=option]").map(label => Text(label.cut(',').0)) == ["Ann", "Bo"]
    tab.press("tab")
    tab.click("Strike it out")
    expect tab.is_visible("Choose one of the options.")

    tab.type("Which registration does it repeat?", "Bo, 1 Elm Street (Against, ticket 2)")
    tab.press("tab")
    chamber.start_next()
    wait(3s)
    tab.click("Strike it out")
    expect tab.is_visible("Those minutes are being spoken right now.")
    tab.click("Cancel")
    expect not tab.is_visible("Strike it out") and chamber.rows().is_empty()
  })
}

test "a line break in an address doesn't stop a clerk from naming that registration"
    with test_tabs {
  play(() => {
    chamber = Chamber()
    _ = chamber.resident("Robert", :oppose)
    _ = joined("Bo").send(Server.registration.register(chamber.id, :oppose, "1 Elm\r\nStreet"))
    strike_out_robert(chamber.tab(chamber.clerk, "/registrations"))
    expect chamber.order() == ["Bo"]
  })
}

type Use = kept | missed_call | given | given_to_original | stranded | pooled | carried_over

test "whatever a duplicate has done with its unspoken minutes, a clerk can strike it out"
    with test_tabs {
  play(() => {
    Trio { chamber, ann, bo, robert } = trio()
    bo.client.send(Server.gifts.set_spokesperson(bo.ticket, true))
    var left: List<Text> = ["Ann 3", "Bo 3"]
    match Use.all[each(0..Use.all.size)] {
      :kept => {}
      :missed_call => {
        for _ in 0..3 { chamber.pass_over_next() }
        expect ann.check_in() == "" and bo.check_in() == ""
      }
      :given => expect robert.give(ann) == ""
      :given_to_original => expect robert.give(bo) == ""
      :stranded => {
        expect robert.give(ann) == ""
        ann.withdraw()
        left = ["Bo 3"]
      }
      :pooled => {
        expect ann.give(robert) == ""
        left = ["Bo 3"]
      }
      :carried_over => chamber.close()
    }

    tab = chamber.tab(chamber.clerk, "/registrations")
    strike_out_robert(tab)
    expect chamber.minutes() == left
    expect not shown(tab, ".roster strong").has("Robert")
    expect stored_rows("addresses").size == stored_rows("entries").size
  })
}
