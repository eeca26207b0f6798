import test_tabs { css, open_tab }
import time
import server/scenarios { anonymous }
import ../share/stages { Plan }
import ./account { join_by_form, joined, signed_in }
import ./chamber { Chamber, shown, tonight }
import ./main { play }
import ./scenes { crowded }

with scenarios

test "a clerk posts a matter, and a visitor sees it arrive" with test_tabs {
  play(() => {
    (visitor, clerk) = (open_tab("/"), signed_in("admin").open_tab("/"))
    expect visitor.is_visible("No hearings have been posted yet.")
    clerk.click("Post a matter")
    clerk.type("Title", "Mill Street")
    clerk.type("Minutes for each resident", "16")
    clerk.click("Post")
    expect clerk.is_visible("Choose from 1 to 15 minutes.")
    clerk.type("Minutes for each resident", "2")
    clerk.click("Post")
    expect test_tabs.becomes_true(3s, () => visitor.texts(css(".notice h2")) == ["Mill Street"])
  })
}

test "a visitor joins, and a sign-out clears every tab" with test_tabs {
  play(() => {
    tab = open_tab("/")
    tab.click("Sign in or join")
    join_by_form(tab, "ann")
    expect tab.is_visible("ann") and not tab.is_visible("Post a matter")
    open_tab("/").click("Sign out")
    expect tab.is_visible("Sign in or join") and not tab.is_visible("ann")
  })
}

test "nobody but a clerk can post a matter" {
  play(() => {
    posting = Server.matters.post(Details { title: "Mill Street" })
    expect joined("ann").send(posting) fails e and e.kind is :forbidden
    expect anonymous().send(posting) fails e and e.kind is :signed_out
  })
}

test "a clerk can shorten everyone's time, but only until someone has spoken" with test_tabs {
  play(() => {
    chamber = crowded()
    tab = chamber.tab(chamber.clerk, "/settings")
    tab.type("Minutes for each resident", "2")
    tab.click("Save")
    expect chamber.board().order.map(speaker => speaker.minutes) == [2, 4, 2, 2, 2]

    chamber.open()
    chamber.hear_next()
    tab.type("Minutes for each resident", "1")
    tab.click("Save")
    expect tab.is_visible("Someone has already spoken, so everyone else gets the same minutes.")
  })
}

test "a resident can't edit a matter" {
  play(() => {
    details = Details { title: "Mill Street" }
    id = signed_in("admin").send(Server.matters.post(details))
    change = Edit.of(details, Details { ..details, minutes_each: 15 })
    expect joined("ann").send(Server.matters.update(id, change)) fails e and e.kind is :forbidden
  })
}

test "the first screen puts an open hearing first, and counts donors in the turnout"
    with test_tabs {
  play(() => {
    chamber = crowded()
    _ = chamber.clerk.send(Server.matters.post(Details { title: "Harbor Avenue" }))
    chamber.open()
    chamber.hear_next()
    chamber.hear_next()
    chamber.start_next()
    tab = signed_in("ann").open_tab("/")
    expect shown(tab, ".notice .row > *") == ["Mill Street", "You're registered", "Harbor Avenue"]
    expect shown(tab, ".turnout b") == ["2", "3", "1"] and tab.is_visible("3 of 6 heard")
  })
}

test "the first screen lists the open, the soonest, the newest without a date, and the concluded"
    with test_tabs {
  play(() => {
    [a, b, _, d, _, f] = ["A", "B", "C", "D", "E", "F"].map(title => Chamber(Details { title }))
      else panic("there are six")

    for (chamber, year) in [(a, 2098), (b, 2099)] {
      starts = time.parse("{year}-03-01T19:00:00Z") else panic("that's a valid time")
      chamber.clerk.send(Server.hearings.schedule(chamber.seen(), Plan { ..tonight(), starts }))
    }

    d.open()
    f.clerk.send(Server.hearings.conclude(f.seen(), 0))
    expect shown(open_tab("/"), ".notice h2") == ["D", "A", "B", "E", "C", "F"]
  })
}
