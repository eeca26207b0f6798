// A clerk takes someone else off a list.
import test_tabs { BrowserTab, role }
import server/scenarios { anonymous, kill, start, stored_rows, wait }
import ./chamber { Chamber, refusal, shown }
import ./main { play }
import ./registration

with scenarios, test_tabs

const notice = "A clerk removed you from this list. That's on the public record."

fn is_told(tab: BrowserTab) -> Bool { shown(tab, "aside .standing") == [notice] }

test "a clerk's removals are on the record, and the resident is told until they register again" {
  play(() => {
    chamber = Chamber()
    (ann, bo, _) = chamber.three_residents()
    flo = chamber.at_desk("Flo", :neutral)
    bo.client.send(Server.registration.withdraw(bo.ticket))
    chamber.clerk.send(Server.registration.withdraw(ann.ticket))
    wait(1m)
    chamber.clerk.send(Server.registration.withdraw(flo))
    downloaded: List<Text> = [
      `,"Mar 1, 2027, 9:00 AM",Ann,For,,,,Removed by a clerk,`,
      `,"Mar 1, 2027, 9:01 AM",Flo,Neutral,,,,Removed by a clerk,`,
    ]

    record = chamber.tab(anonymous(), "/record")
    expect shown(record, ".strikes li > div > *, .strikes .figure") == [
      "Ann",
      "For",
      "Removed by a clerk.",
      "Mar 1, 2027, 9:00 AM",
      "Flo",
      "Neutral",
      "Removed by a clerk.",
      "Mar 1, 2027, 9:01 AM",
    ]
    expect chamber.download() == downloaded
    expect shown(record, ".shares strong") == ["0:00", "0:00", "0:00"]
    expect shown(record, ".shares small").all(it => it == "0 speeches, for 0 residents")
    expect stored_rows("addresses").size == 1

    kill()
    start([])
    own = chamber.tab(ann.client)
    expect is_told(own) and not is_told(chamber.tab(bo.client))
    own.click(role(:radio, "For"))
    own.type("Home address", "1 Elm Street")
    own.click("Register")
    expect not is_told(own) and chamber.order() == ["Cy", "Ann"]

    own.click("Withdraw")
    own.click("Leave the list")
    expect own.is_visible("Register") and not is_told(own)
    expect chamber.download() == downloaded
  })
}
