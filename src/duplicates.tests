import test_tabs { BrowserTab, role }
import server/scenarios { anonymous, kill, start, stored_rows, wait }
import ./chamber { Chamber, Resident, refusal, shown }
import ./gifts
import ./main { play }
import ./record { Struck }
import ./registration

with scenarios

// Bo has a second account, Robert.
data Trio { chamber: Chamber, ann: Resident, bo: Resident, robert: Resident }

fn trio() -> Trio {
  chamber = Chamber()
  chamber.open()
  (ann, bo) = (chamber.spokesperson("Ann", :oppose), chamber.resident("Bo", :oppose))
  Trio { chamber, ann, bo, robert: chamber.spokesperson("Robert", :oppose) }
}

fn minutes(chamber: Chamber) -> List<Text> {
  chamber.board().order.map(speaker => "{speaker.name} {speaker.minutes}")
}

test "a struck account's gift goes to nobody, and it stays off that list after a restart" {
  play(() => {
    Trio { chamber, ann, bo, robert } = trio()
    expect robert.give(ann) == ""
    expect chamber.strike_out(robert, bo) == ""
    kill()
    start([])
    expect minutes(chamber) == ["Ann 3", "Bo 3"] and stored_rows("addresses").size == 2
    expect chamber.rows().map(row => (copy row.name, copy row.event))
      == [("Robert", :struck_out(Struck { repeated: "Bo", spokesperson: "Ann" }))]

    expect refusal(
      robert.client,
      Server.registration.register(chamber.id, :neutral, "1 Elm Street"),
    ) == "Your registration on this matter was struck out as a duplicate. See a clerk."
    expect refusal(
      robert.client,
      Server.registration.register(Chamber().id, :oppose, "1 Elm Street"),
    ) == ""
  })
}

test "a strike needs a clerk, another registration on the matter, and unspoken minutes" {
  play(() => {
    Trio { chamber, ann, bo, robert } = trio()
    expect robert.give(ann) == ""
    expect ann.client.send(Server.duplicates.strike_out(robert.ticket, bo.ticket)) fails e
      and e.kind is :forbidden
    for original in [copy robert, Chamber().resident("Cy", :oppose)] {
      expect chamber.strike_out(robert, original) == "Choose another registration on this matter."
    }

    chamber.start_next()
    for person in [copy robert, copy ann] {
      expect chamber.strike_out(person, bo) == "Those minutes are being spoken right now."
    }

    expect chamber.rows().is_empty()
    chamber.record()
    for person in [copy robert, copy ann] {
      expect chamber.strike_out(person, bo) == "Those minutes have already been used."
    }

    expect chamber.rows().size == 1 and chamber.speeches()[0].donors == ["Robert"]
  })
}

test "the gifts that a struck spokesperson held stay given, until they're taken back" {
  play(() => {
    Trio { chamber, ann, bo, robert } = trio()
    expect ann.give(robert) == "" and chamber.strike_out(robert, bo) == ""
    expect minutes(chamber) == ["Bo 3"] and ann.registration().standing is :stranded
    expect ann.take_back(robert) == "" and minutes(chamber) == ["Ann 3", "Bo 3"]
  })
}

// ## Through the page

fn strike_out_robert(tab: BrowserTab) {
  tab.click("Actions for Robert")
  tab.click("Strike out as a duplicate")
  tab.type("Which registration does it repeat?", "bo")
  tab.click(role(:option, "Bo, 1 Elm Street (Against, ticket 2)"))
  tab.click("Strike it out")
}

test "a clerk strikes out a duplicate that has given its minutes away" with test_tabs {
  play(() => {
    Trio { chamber, ann, bo: _, robert } = trio()
    expect robert.give(ann) == "" and minutes(chamber) == ["Ann 6", "Bo 3"]
    strike_out_robert(chamber.tab(chamber.clerk, "/registrations"))
    expect minutes(chamber) == ["Ann 3", "Bo 3"]
  })
}

type Use = kept | missed_call | given | given_to_original | stranded | pooled | carried_over

test "whatever a duplicate has done with its unspoken minutes, a clerk can strike it out"
    with test_tabs {
  play(() => {
    Trio { chamber, ann, bo, robert } = trio()
    bo.client.send(Server.gifts.set_spokesperson(bo.ticket, true))
    var left: List<Text> = ["Ann 3", "Bo 3"]
    match Use.all[each(0..Use.all.size)] {
      :kept => {}
      :missed_call => {
        for _ in 0..3 { chamber.pass_over_next() }
        expect ann.check_in() == "" and bo.check_in() == ""
      }
      :given => expect robert.give(ann) == ""
      :given_to_original => expect robert.give(bo) == ""
      :stranded => {
        expect robert.give(ann) == ""
        ann.client.send(Server.registration.withdraw(ann.ticket))
        left = ["Bo 3"]
      }
      :pooled => {
        expect ann.give(robert) == ""
        left = ["Bo 3"]
      }
      :carried_over => chamber.close()
    }

    tab = chamber.tab(chamber.clerk, "/registrations")
    strike_out_robert(tab)
    expect minutes(chamber) == left
    expect not shown(tab, ".roster strong").has("Robert")
    expect stored_rows("addresses").size == stored_rows("entries").size
  })
}
