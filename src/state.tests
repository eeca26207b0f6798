// These tests break each rule in `State.rules` on purpose. The mutations never do, so nothing else
// would notice if a rule were weakened or removed.
import ../share/details { Details }
import ../share/stages { Plan }

const plan = Plan { starts: Moment.epoch(), place: "City Hall", minutes: 30 }

// Returns the rule that stops `user_id` from making this edit, or "" if none does.
fn broken_rule(before: State, user_id: Str, make_edit: fn(edit State)) -> Text {
  role = if user_id == "clerk" { Role.clerk } else { Role.resident }
  var after = copy before, tx = saved_state.fake_tx(user_id, Moment.epoch(), role.rank())
  make_edit(edit after)
  saved_state.run_rules(before, after, edit tx)
  broken = tx.broken_rule else return ""
  "{broken.text()}"
}

test "only a clerk can set someone else's name" {
  expect broken_rule(State {}, each("ann", "clerk"), db => db.names.put("ann", "Ann")) == ""
  expect broken_rule(State {}, "bo", db => db.names.put("ann", "Ann"))
    == "only a clerk can set someone else's name"
}

test "only a clerk can post a matter" {
  matter = Matter { details: Details { title: "Mill Street" } }
  expect broken_rule(State {}, "clerk", db => db.matters.put(1, matter)) == ""
  expect broken_rule(State {}, "ann", db => db.matters.put(1, matter))
    == "only a clerk runs a hearing"
}

test "a closed hearing can't be removed" {
  var before = State {}
  before.closed_hearings.put((1, 1), ClosedHearing { plan, closed: plan.ends() })
  expect broken_rule(before, "clerk", db => db.closed_hearings.remove((1, 1)))
    == "the record never changes"
}
