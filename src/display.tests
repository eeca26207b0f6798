// The room display's layout, in Chromium. Nobody can scroll a projector.
import test_server { every_time }
import test_tabs { BoundingBox, BrowserTab, css, open_blank_tab }
import unicode
import server/scenarios { anonymous, wait }
import ../share/details { Details }
import ../share/stages { Plan }
import ./account { joined_as }
import ./chamber { Chamber, shown, tonight }
import ./gifts
import ./hearings
import ./main { play }
import ./registration
import ./rows { UserName }

with scenarios, test_tabs

const projectors: List<(Int, Int)> = [(1024, 768), (1280, 720), (1920, 1080)]
const rezoning = Details { title: "Mill Street rezoning" }

fn is_on_screen(box: BoundingBox, width: Int, height: Int) -> Bool {
  box.x >= 0.0
    and box.y >= 0.0
    and box.x + box.width <= F64(width)
    and box.y + box.height <= F64(height)
}

fn add_spokesperson(chamber: Chamber, name: UserName, donors: [Text]) {
  spokesperson = chamber.at_desk(name, :support)
  chamber.clerk.send(Server.gifts.set_spokesperson(spokesperson, true))
  for number, donor_name in donors {
    donor = joined_as(donor_name, mailbox: "donor-{number}")
    ticket = donor.send(Server.registration.register(chamber.id, :support, "1 Elm Street"))
    donor.send(Server.gifts.give(ticket, spokesperson))
  }
}

test "a spokesperson with a long name keeps their clock on the screen in a recess" {
  set_time_limit(2m)
  play(() => {
    chamber = Chamber(rezoning)
    name: UserName = "Christopher Montgomery, Mill Street Residents' Association"
    add_spokesperson(chamber, name, ["Ann Lee", "Bo Diaz", "Cy Park", "Dee Shah"])
    _ = chamber.at_desk("Flo", :oppose)
    chamber.open()
    chamber.start_next()
    chamber.call_recess()
    tab = chamber.tab(anonymous(), "/display")
    for (width, height) in projectors {
      tab.resize(width, height)
      expect tab.bounding_boxes(css(".clock > *")).map(box => is_on_screen(box, width, height))
        == [true, true]
    }

    expect shown(tab, ".speaker small")
      == ["With minutes from Ann Lee, Bo Diaz, Cy Park, and Dee Shah"]
  })
}

// Everything that the display draws is one of these, or inside one.
const pieces = """
  h1, .facts > span, .recess, .interval, .caption, .speaker > *, .introduction > p:last-child,
  .clock > *, progress, .alert, .coming-up li > *, .coming-up > .muted
  """

// These have to be read whole.
const never_cut =
  "html, .recess, .clock, .clock > *, .facts > span:not(:last-child), time, .outlook"

fn expect_to_fit(tab: BrowserTab) {
  wait(2s)
  for (width, height) in projectors {
    tab.resize(width, height)
    expect is_on_screen(tab.bounding_box(css("html")), width, height)
    expect not tab.overflows_horizontally(css(never_cut))
    boxes = tab.bounding_boxes(css(pieces))
    for i, box in boxes {
      expect is_on_screen(box, width, height)
      expect boxes[..i].filter(other => other.overlaps(box)) == []
    }

    // It can still be read from the back row.
    if tab.count(css(".countdown")) > 0 {
      expect tab.bounding_box(css(".countdown")).height >= F64(height) / 6.0
    }
  }
}

// Returns `length` characters, which end in the number so that no two names are the same.
fn filled(pattern: Str, length: Int, number: Int = 0) -> Text {
  "{unicode.first_graphemes(pattern.repeat(length), length - 2)}{number.zero_pad(2)}"
}

test "everything fits on a projector at each stage of a hearing, however long the texts are" {
  set_time_limit(5m)
  play(() => {
    // The last two have the longest title and names that aren't shrunk or counted.
    (pattern, length, name_length, donors) = each(
      ("Montgomery ", 120, 100, 50),
      ("\u{fdfd}", 120, 100, 1),  // This is among the widest characters there are.
      ("W", 120, 24, 3),
      ("W", 36, 24, 3),
    )

    text = filled(pattern, length)
    chamber = Chamber(Details { title: text, minutes_each: 15, max_donors: 50 })
    names = List.filled_by(7 + donors, number => filled(pattern, name_length, number))
    add_spokesperson(chamber, names[0], names[7..])
    for name in names[1..7] { _ = chamber.at_desk(name, :oppose) }

    // Everyone is then marked as carried over, and all but the first as unlikely to be reached.
    chamber.open()
    chamber.close()

    // The warning that its times may be wrong needs room too.
    tab = open_blank_tab()
    tab.set_network(:lost_request(every_time), only: "board/time")
    tab.visit("/matters/{chamber.id}/display")
    expect tab.count(css(".display .alert")) == 1
    expect_to_fit(tab)
    chamber.clerk.send(Server.hearings.schedule(chamber.seen(), Plan { ..tonight(), place: text }))
    expect_to_fit(tab)
    chamber.clerk.send(Server.hearings.open(chamber.seen(), 10))
    expect_to_fit(tab)
    chamber.start_next()
    expect_to_fit(tab)
    chamber.pause()
    expect_to_fit(tab)
    chamber.call_recess(120)
    expect_to_fit(tab)
    expect shown(tab, ".recess, .clock .badge")
      == ["In recess, back about 11:00 AM", "Clock paused"]
    expect shown(tab, ".countdown")[0].starts_with("{15 * (1 + donors) - 1}:5")
    chamber.record()
    expect_to_fit(tab)
  })
}

test "an ordinary title and name are shown in full" {
  set_time_limit(2m)
  play(() => {
    chamber = Chamber(rezoning)
    donors = List.filled(4, Text("Alexandra Featherstonehaugh"))
    add_spokesperson(chamber, "Christopher Montgomery", donors)
    chamber.open()
    tab = chamber.tab(anonymous(), "/display")
    for (width, height) in projectors {
      tab.resize(width, height)
      expect not tab.overflows_horizontally(css(".coming-up strong"))
    }

    chamber.start_next()
    chamber.call_recess()
    expect_to_fit(tab)
    expect shown(tab, "h1, .speaker > *")
      == ["Mill Street rezoning", "Christopher Montgomery", "With minutes from 4 residents"]

    // Each takes one line, so none of it is cut off below.
    for (width, height) in projectors {
      tab.resize(width, height)
      two_lines = tab.bounding_box(css(".countdown")).height / 2.0
      expect tab.bounding_boxes(css("h1 a, .speaker strong")).all(box => box.height < two_lines)
    }
  })
}

test "the display counts donors whose names take over 80 characters, and the order names them" {
  play(() => {
    (chamber, length) = (Chamber(), each(80, 81))
    donor = "d".repeat(length)
    add_spokesperson(chamber, "Ann", [donor])
    chamber.open()
    expect shown(chamber.tab(anonymous(), "/display"), ".floor :is(.caption, strong, small)")
      == ["Up next", "Ann", "With minutes from {if length == 80 { donor } else { "1 resident" }}"]
    expect shown(chamber.tab(anonymous()), ".floor small, .order small")
      == ["With minutes from {donor}", "With minutes from {donor}"]
  })
}
