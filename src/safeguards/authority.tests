import ../../share/details { Details }
import ../rows { ClosedHearing, Matter }

test "only a clerk can set someone else's name" {
  expect broken_rule(State {}, each("ann", "clerk"), db => db.names.put("ann", "Ann")) == ""
  expect broken_rule(State {}, "bo", db => db.names.put("ann", "Ann"))
    == "only a clerk can set someone else's name"
}

test "only a clerk can post a matter" {
  matter = Matter { details: Details { title: "Mill Street" } }
  expect broken_rule(State {}, "clerk", db => db.matters.put(1, matter)) == ""
  expect broken_rule(State {}, "ann", db => db.matters.put(1, matter))
    == "only a clerk runs a hearing"
}

test "a recorded speech can't be removed, and a resident can't start one" {
  expect broken_rule(after_bo_has_spoken(), "clerk", db => db.speeches.remove(bo))
    == "the record never changes"
  expect broken_rule(second_hearing(), "bo", db => db.speeches.put(bo, speech(:oppose)))
    == "only a clerk runs a hearing"
}

test "a closed hearing can't be removed" {
  var before = State {}
  before.closed_hearings.put((1, 1), ClosedHearing { plan, closed: plan.ends() })
  expect broken_rule(before, "clerk", db => db.closed_hearings.remove((1, 1)))
    == "the record never changes"
}

test "a resident can't touch someone else's entry or address" {
  before = second_hearing()
  expect broken_rule(before, "ann", db => withdraw(edit db, ann)) == ""
  rule = "residents only change their own entries"
  expect broken_rule(before, "bo", db => db.entries.remove(ann)) == rule
  expect broken_rule(before, "bo", db => db.entries.put(4, entry("di", :neutral))) == rule
  expect broken_rule(before, "bo", db => db.addresses.remove(ann))
    == "only a clerk can erase someone else's address"
}
