// Follows the example in README.md, step by step.
import test_tabs { open_tab, role }
import server/scenarios { wait }
import ./account { sign_in_by_form }
import ./chamber { shown }
import ./main { play }

test "a newcomer goes from signing in to carrying someone over" with scenarios, test_tabs {
  play(() => {
    tab = open_tab("/")
    tab.click("Sign in or join")
    sign_in_by_form(tab, "admin", "a-password")
    tab.click("Post a matter")
    tab.type("Title", "Mill Street")
    tab.click("Post")

    tab.click("Registrations")
    for (name, position) in [("Ann", "For"), ("Bo", "For"), ("Cy", "Against")] {
      tab.type("Their name", name)
      tab.click(role(:radio, position))
      tab.type("Their home address", "2 Desk Row")
      tab.click("Add to the list")
    }

    tab.click("Clerk's desk")
    tab.type("Starts", "2027-03-02T19:00")
    tab.type("Place", "City Hall")
    tab.click("Schedule")
    expect shown(tab, ".order strong") == ["Ann", "Cy", "Bo"]
    tab.type("Length in minutes", "6")
    tab.click("Open the hearing")
    expect shown(tab, ".order .outlook") == ["Likely", "Borderline", "Unlikely to be reached"]

    for _ in 0..2 {
      for button in ["Start their time", "End and record"] {
        wait(5s)
        tab.click(button)
      }
    }

    tab.click("Close the hearing")
    expect tab.is_visible("1 person will be carried over. This can't be undone.")
    tab.click("Close it")
    tab.click("Speakers")
    expect shown(tab, ".facts .badge, .order .speaker > *") == ["Hearing 2", "Bo", "Carried over"]
    tab.click("Record")
    expect shown(tab, ".hearing strong") == ["Ann", "Cy"]
  })
}
