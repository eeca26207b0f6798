// Ann has given her minutes to Bo, and repeats Cy.
const true_strike = Strike {
  resident_id: "ann",
  original: cy,
  original_name: "cy",
  spokesperson: "bo",
}

fn strike_ann(edit db: State, strike: Strike = true_strike) {
  db.incidents.put((1, 1), Incident { ..missed_call(db, ann), kind: :struck_out(strike) })
  withdraw(edit db, ann)
}

fn remove_ann(edit db: State) {
  db.incidents.put((1, 1), Incident { ..missed_call(db, ann), kind: :removed })
  db.removal_notices.put(("ann", 1), ann)
  withdraw(edit db, ann)
}

test "a missed call can't be left off the record, or changed once it's there" {
  var before = second_hearing()
  unrecorded = broken_rule(before, "clerk", db => {
    pass_over(edit db, bo)
    db.incidents.remove((1, 1))
  })

  expect unrecorded == "every missed call is on the record"
  pass_over(edit before, bo)
  rule = "the record never changes"
  expect broken_rule(before, "clerk", db => db.incidents.remove((1, 1))) == rule
  expect broken_rule(before, "clerk", db => db.incidents.put((1, 1), missed_call(db, ann))) == rule
}

test "a missed call can't be made up, or recorded wrongly" {
  before = second_hearing()
  (genuine, rule) = (missed_call(before, bo), "no incident is forged")
  expect broken_rule(before, each("ann", "clerk"), db => db.incidents.put((1, 1), genuine)) == rule
  for (key, forged) in [
    ((1, 1), Incident { ..genuine, name: "ann" }),
    ((1, 1), Incident { ..genuine, position: :support }),
    ((1, 1), Incident { ..genuine, hearing: 1 }),
    ((1, 1), Incident { ..genuine, at: genuine.at - 1m }),
    ((1, 2), copy genuine),
    ((2, 1), copy genuine),
  ] {
    broken = broken_rule(before, "clerk", db => {
      pass_over(edit db, bo)
      db.incidents.put(key, forged)
    })

    expect broken == rule
  }
}

test "a strike can't be recorded wrongly, or cover the loss of another's gift" {
  var before = second_hearing()
  give(edit before, ann, bo)
  before.entries.put(0, Entry { ..entry("cy", :oppose), matter_id: 2 })
  for forged in [
    Strike { ..true_strike, resident_id: "bo" },
    Strike { ..true_strike, original: ann, original_name: "ann" },
    Strike { ..true_strike, original: 0 },
    Strike { ..true_strike, original_name: "bo" },
    Strike { ..true_strike, spokesperson: none },
  ] {
    expect broken_rule(before, "clerk", db => strike_ann(edit db, forged))
      == "no incident is forged"
  }

  give(edit before, cy, bo)
  broken = broken_rule(before, "clerk", db => {
    strike_ann(edit db)
    withdraw(edit db, cy)
  })

  expect broken == "only their owner gives minutes or takes them back"
}

test "only a clerk's removal of someone else is recorded as one, and it can't take a gift" {
  var before = second_hearing()
  rule = "no incident is forged"
  expect broken_rule(before, "clerk", db => remove_ann(edit db)) == ""
  expect broken_rule(before, "ann", db => remove_ann(edit db)) == rule
  removal = Incident { ..missed_call(before, ann), kind: :removed }
  expect broken_rule(before, "clerk", db => db.incidents.put((1, 1), removal)) == rule

  give(edit before, ann, bo)
  expect broken_rule(before, "clerk", db => remove_ann(edit db))
    == "only their owner gives minutes or takes them back"

  before.entries.put(ann, Entry { ..entry("ann", :oppose), resident_id: "clerk" })
  expect broken_rule(before, "clerk", db => remove_ann(edit db)) == rule
}

test "a clerk can't take anyone else off a list without a trace" {
  var before = second_hearing()
  resident_id = each(some("ann"), some("clerk"), none)
  before.entries.put(ann, Entry { ..entry("ann", :oppose), resident_id })
  rule = "nobody leaves a list except by withdrawing, or on the record"
  expect broken_rule(before, "clerk", db => withdraw(edit db, ann))
    == if resident_id == "clerk" { "" } else { rule }
}

test "a notice of removal can't be left out, made up, dropped early or kept too long" {
  var before = second_hearing()
  rule = "a resident whom a clerk removes has a notice, until they register again"
  expect broken_rule(before, "clerk", db => db.removal_notices.put(("ann", 1), ann)) == rule
  untold = broken_rule(before, "clerk", db => {
    remove_ann(edit db)
    db.removal_notices.remove(("ann", 1))
  })

  expect untold == rule
  remove_ann(edit before)
  expect broken_rule(before, "clerk", db => db.removal_notices.remove(("ann", 1))) == rule
  expect broken_rule(before, "ann", db => register(edit db, "ann")) == rule
  returned = broken_rule(before, "ann", db => {
    register(edit db, "ann")
    db.removal_notices.remove(("ann", 1))
  })

  expect returned == ""
}

test "only a clerk strikes a donor out, before their minutes are spoken, and they stay off" {
  var before = second_hearing()
  give(edit before, ann, bo)
  expect broken_rule(before, "clerk", db => strike_ann(edit db)) == ""
  expect broken_rule(before, "ann", db => strike_ann(edit db)) == "no incident is forged"

  var spoken = copy before
  spoken.speeches.put(bo, speech(:oppose, ended: each(none, some(Moment.epoch()))))
  expect broken_rule(spoken, "clerk", db => strike_ann(edit db))
    == "minutes don't move once a speech has begun"

  strike_ann(edit before)
  expect broken_rule(before, "ann", db => register(edit db, "ann"))
    == "an account that's struck out stays off that list"
}
