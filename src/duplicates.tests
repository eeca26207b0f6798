import test_tabs { BrowserTab, role }
import server/scenarios { anonymous, stored_rows, wait }
import ./chamber { Chamber, Resident, shown }
import ./gifts
import ./main { play }
import ./registration

with scenarios

// Bo has a second account, Robert.
data Trio { chamber: Chamber, ann: Resident, bo: Resident, robert: Resident }

fn trio() -> Trio {
  chamber = Chamber()
  chamber.open()
  (ann, bo) = (chamber.spokesperson("Ann", :oppose), chamber.resident("Bo", :oppose))
  Trio { chamber, ann, bo, robert: chamber.spokesperson("Robert", :oppose) }
}

fn minutes(chamber: Chamber) -> List<Text> {
  chamber.board().order.map(speaker => "{speaker.name} {speaker.minutes}")
}

// ## Through the page

fn strike_out_robert(tab: BrowserTab) {
  tab.click("Actions for Robert")
  tab.click("Strike out as a duplicate")
  tab.type("Which registration does it repeat?", "bo")
  tab.click(role(:option, "Bo, 1 Elm Street (Against, ticket 2)"))
  tab.click("Strike it out")
}

test "a clerk strikes out a duplicate that has given its minutes away" with test_tabs {
  play(() => {
    Trio { chamber, ann, bo: _, robert } = trio()
    expect robert.give(ann) == "" and minutes(chamber) == ["Ann 6", "Bo 3"]
    strike_out_robert(chamber.tab(chamber.clerk, "/registrations"))
    expect minutes(chamber) == ["Ann 3", "Bo 3"]
  })
}

type Use = kept | missed_call | given | given_to_original | stranded | pooled | carried_over

test "whatever a duplicate has done with its unspoken minutes, a clerk can strike it out"
    with test_tabs {
  play(() => {
    Trio { chamber, ann, bo, robert } = trio()
    bo.client.send(Server.gifts.set_spokesperson(bo.ticket, true))
    var left: List<Text> = ["Ann 3", "Bo 3"]
    match Use.all[each(0..Use.all.size)] {
      :kept => {}
      :missed_call => {
        for _ in 0..3 { chamber.pass_over_next() }
        expect ann.check_in() == "" and bo.check_in() == ""
      }
      :given => expect robert.give(ann) == ""
      :given_to_original => expect robert.give(bo) == ""
      :stranded => {
        expect robert.give(ann) == ""
        ann.client.send(Server.registration.withdraw(ann.ticket))
        left = ["Bo 3"]
      }
      :pooled => {
        expect ann.give(robert) == ""
        left = ["Bo 3"]
      }
      :carried_over => chamber.close()
    }

    tab = chamber.tab(chamber.clerk, "/registrations")
    strike_out_robert(tab)
    expect minutes(chamber) == left
    expect not shown(tab, ".roster strong").has("Robert")
    expect stored_rows("addresses").size == stored_rows("entries").size
  })
}
