// The room display's layout, in Chromium. Nobody can scroll a projector.
import test_tabs { BoundingBox, BrowserTab, css }
import server/scenarios { anonymous, wait }
import ../share/details { Details }
import ./account { joined_as, signed_in }
import ./chamber { Chamber, shown }
import ./gifts
import ./main { play }
import ./matters
import ./registration
import ./rows { UserName }

with scenarios, test_tabs

const projectors: List<(Int, Int)> = [(1024, 768), (1280, 720), (1920, 1080)]

fn is_on_screen(box: BoundingBox, width: Int, height: Int) -> Bool {
  box.x >= 0.0
    and box.y >= 0.0
    and box.x + box.width <= F64(width)
    and box.y + box.height <= F64(height)
}

fn add_spokesperson(chamber: Chamber, name: UserName, donors: [Text]) {
  spokesperson = chamber.at_desk(name, :support)
  chamber.clerk.send(Server.gifts.set_spokesperson(spokesperson, true))
  for number, donor_name in donors {
    donor = joined_as(donor_name, mailbox: "donor-{number}")
    ticket = donor.send(Server.registration.register(chamber.id, :support, "1 Elm Street"))
    donor.send(Server.gifts.give(ticket, spokesperson))
  }
}

test "a spokesperson with a long name keeps their clock on the screen in a recess" {
  play(() => {
    clerk = signed_in("admin")
    id = clerk.send(Server.matters.post(Details { title: "Mill Street rezoning" }))
    chamber = Chamber { clerk, id }
    name: UserName = "Christopher Montgomery, Mill Street Residents' Association"
    add_spokesperson(chamber, name, ["Ann Lee", "Bo Diaz", "Cy Park", "Dee Shah"])
    _ = chamber.at_desk("Flo", :oppose)
    chamber.open()
    chamber.start_next()
    chamber.call_recess()
    tab = chamber.tab(anonymous(), "/display")
    for (width, height) in projectors {
      tab.resize(width, height)
      expect tab.bounding_boxes(css(".clock > *")).map(box => is_on_screen(box, width, height))
        == [true, true]
    }

    expect shown(tab, ".speaker small")
      == ["With minutes from Ann Lee, Bo Diaz, Cy Park, and Dee Shah"]
  })
}
