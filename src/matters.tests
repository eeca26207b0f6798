import test_tabs { css, open_tab }
import server/scenarios { anonymous }
import ./account { join_by_form, joined, signed_in }
import ./main { play }

with scenarios

test "a clerk posts a matter, and a visitor sees it arrive" with test_tabs {
  play(() => {
    (visitor, clerk) = (open_tab("/"), signed_in("admin").open_tab("/"))
    expect visitor.is_visible("No hearings have been posted yet.")
    clerk.click("Post a matter")
    clerk.type("Title", "Mill Street")
    clerk.type("Minutes for each resident", "16")
    clerk.click("Post")
    expect clerk.is_visible("Choose from 1 to 15 minutes.")
    clerk.type("Minutes for each resident", "2")
    clerk.click("Post")
    expect test_tabs.becomes_true(3s, () => visitor.texts(css(".notice h3")) == ["Mill Street"])
  })
}

test "a visitor joins, and a sign-out clears every tab" with test_tabs {
  play(() => {
    tab = open_tab("/")
    tab.click("Sign in or join")
    join_by_form(tab, "ann")
    expect tab.is_visible("ann") and not tab.is_visible("Post a matter")
    open_tab("/").click("Sign out")
    expect tab.is_visible("Sign in or join") and not tab.is_visible("ann")
  })
}

test "nobody but a clerk can post a matter" {
  play(() => {
    posting = Server.matters.post(Details { title: "Mill Street" })
    expect joined("ann").send(posting) fails e and e.kind is :forbidden
    expect anonymous().send(posting) fails e and e.kind is :signed_out
  })
}
