import test_tabs
import server/scenarios { wait }
import ./account { joined, sign_in_by_form }
import ./chamber { Chamber, refusal, shown, tonight }
import ./main { play }
import ./scenes { crowded }

with scenarios

test "a hearing that's opened late runs for the length that the clerk sets, from then" {
  play(() => {
    chamber = Chamber()
    chamber.schedule(30)
    wait(11h)
    chamber.clerk.send(Server.hearings.open(chamber.seen(), 45))
    expect chamber.sitting().stage is :in_session(plan)
      and (plan.ends() - tonight().starts) / 1m == 105
    chamber.close()
    expect chamber.sitting() == Sitting { matter_id: chamber.id, hearing: 2, stage: :unscheduled }
  })
}

test "a hearing can't be scheduled for a time that has passed" {
  play(() => {
    chamber = Chamber()
    wait(11h)
    expect refusal(chamber.clerk, Server.hearings.schedule(chamber.seen(), tonight()))
      == "That time has already passed."
  })
}

test "a step that's out of order is refused, with the reason" {
  play(() => {
    chamber = Chamber()
    (clerk, unscheduled) = (chamber.clerk, chamber.seen())
    expect refusal(clerk, Server.hearings.open(unscheduled, 30))
      == "Only a scheduled hearing can be opened."
    expect refusal(clerk, Server.hearings.close(unscheduled)) == "The hearing isn't open."
    expect refusal(clerk, Server.hearings.extend(unscheduled, 5)) == "The hearing isn't open."

    chamber.open(30)
    opened = chamber.seen()
    expect refusal(clerk, Server.hearings.conclude(opened, 0)) == "Close the open hearing first."
    expect refusal(clerk, Server.hearings.schedule(opened, tonight()))
      == "Close the open hearing first."
    expect refusal(clerk, Server.hearings.extend(opened, 691))
      == "A hearing can't last more than 12 hours."
  })
}

test "a screen that's out of date can't extend a hearing again, or close the next one" {
  play(() => {
    chamber = Chamber()
    chamber.open(30)
    stale = chamber.seen()
    changed = "This hearing has just been changed. Check it, and try again."
    chamber.clerk.send(Server.hearings.extend(stale, 15))
    expect refusal(chamber.clerk, Server.hearings.extend(stale, 15)) == changed
    expect chamber.sitting().stage.plan()?.minutes == 45

    chamber.close()
    chamber.open(30)
    expect refusal(chamber.clerk, Server.hearings.close(stale)) == changed
  })
}

test "a resident can't run a hearing" {
  play(() => {
    (seen, ann) = (Chamber().seen(), joined("ann"))
    for call in [
      Server.hearings.schedule(seen, tonight()),
      Server.hearings.open(seen, 30),
      Server.hearings.extend(seen, 5),
      Server.hearings.close(seen),
      Server.hearings.conclude(seen, 0),
    ] {
      expect ann.send(call) fails e and e.kind is :forbidden
    }
  })
}

// ## Through the page

test "a clerk schedules a hearing in their own time zone, but not in the past" with test_tabs {
  play(() => {
    chamber = Chamber()
    desk = test_tabs.open_blank_tab()
    desk.set_time_zone("America/Chicago")
    desk.visit("/matters/1/desk")
    sign_in_by_form(desk, "admin", "a-password")
    desk.type("Starts", "2027-02-28T13:00")
    desk.type("Place", "City Hall")
    desk.type("Planned minutes", "45")
    desk.click("Schedule")
    expect desk.is_visible("That time has already passed.")
    desk.type("Starts", "2027-03-01T13:00")
    desk.click("Schedule")
    expect chamber.sitting().stage == :scheduled(tonight(45))
    expect desk.value("Length in minutes") == "45"
  })
}

test "a clerk opens a hearing, runs out of time, extends it, and carries the rest over"
    with test_tabs {
  play(() => {
    chamber = crowded()
    chamber.schedule()
    desk = chamber.tab(chamber.clerk, "/desk")
    desk.type("Length in minutes", "1")
    desk.click("Open the hearing")
    chamber.hear_next()
    wait(70.7s)  // The page's clock ticks twice a second, so this is safely in the 71st.
    expect desk.screen().contains("Time is up.") and not desk.is_visible("Start their time")
    desk.click("Add 5 minutes")
    expect shown(desk, "aside dd") == ["4:50"] and desk.is_visible("Start their time")

    desk.click("Close the hearing")
    expect desk.is_visible("5 people will be carried over. This can't be undone.")
    desk.click("Close it")
    expect desk.is_visible("Schedule hearing 2")
    desk.click("Conclude the matter")
    desk.click("Conclude it")
    expect chamber.sitting().stage is :concluded
  })
}

test "a clerk who is told that nobody is unheard doesn't conclude on a newcomer" with test_tabs {
  play(() => {
    chamber = Chamber()
    desk = chamber.tab(chamber.clerk, "/desk")
    desk.click("Conclude the matter")
    _ = chamber.resident("ann", :oppose)
    wait(2s)
    expect desk.is_visible("Registration will close, with 0 people unheard.")
    desk.click("Conclude it")
    expect chamber.sitting().stage is :unscheduled
  })
}

type Meanwhile = nothing | gift_taken_back | card_added | card_removed | hearing_scheduled

test "a matter is only concluded if what the clerk agreed to is still true" with test_tabs {
  play(() => {
    chamber = Chamber()
    (ann, bo) = (chamber.resident("ann", :oppose), chamber.spokesperson("bo", :oppose))
    cy = chamber.at_desk("Cy", :support)
    expect ann.give(bo) == ""
    desk = chamber.tab(chamber.clerk, "/desk")
    desk.click("Conclude the matter")
    expect desk.is_visible("Registration will close, with 3 people unheard.")

    // The change comes either while the clerk decides, or while their answer is on its way.
    has_answered = each(false, true)
    if has_answered {
      desk.set_network(:late_request(5s))
      desk.click("Conclude it")
    }

    meanwhile = Meanwhile.all[each(0..Meanwhile.all.size)]
    match meanwhile {
      :nothing => {}
      :gift_taken_back => expect ann.take_back(bo) == ""
      :card_added => _ = chamber.at_desk("Di", :neutral)
      :card_removed => chamber.remove(cy)
      :hearing_scheduled => chamber.schedule()
    }

    wait(10s)
    is_still_asking = not has_answered and meanwhile is not :hearing_scheduled
    expect desk.is_visible("Conclude it") == is_still_asking
    if is_still_asking { desk.click("Conclude it") }
    expect (chamber.sitting().stage is :concluded) == (meanwhile is :nothing | :gift_taken_back)
  })
}
