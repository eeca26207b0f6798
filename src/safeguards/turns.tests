import ../../share/stages { Plan, Stage }

test "nobody speaks before someone of their position who was carried over" {
  before = second_hearing()
  expect broken_rule(before, "clerk", db => db.speeches.put(bo, speech(:oppose))) == ""
  expect broken_rule(before, "clerk", db => db.speeches.put(ann, speech(:oppose)))
    == "nobody speaks out of turn"
}

test "a position only gets two turns running if no other has someone waiting" {
  var before = after_bo_has_spoken()
  again = speech(:oppose, turn: 2)
  expect broken_rule(before, "clerk", db => db.speeches.put(ann, again))
    == "nobody speaks out of turn"
  before.entries.remove(cy)
  expect broken_rule(before, "clerk", db => db.speeches.put(ann, again)) == ""
}

test "within a position and a hearing, whoever registered first is heard first" {
  var before = second_hearing()
  before.entries.put(bo, entry("bo", :oppose))
  expect broken_rule(before, "clerk", db => db.speeches.put(ann, speech(:oppose))) == ""
  expect broken_rule(before, "clerk", db => db.speeches.put(bo, speech(:oppose)))
    == "nobody speaks out of turn"
}

test "the last position is that of the highest turn on this matter, at whichever hearing" {
  var before = second_hearing()
  before.entries.put(4, entry("di", :support))
  before.speeches.put(cy, Speech { ..speech(:support, ended: Moment.epoch()), hearing: 1 })
  before.speeches.put(bo, Speech { ..speech(:oppose, turn: 2, ended: Moment.epoch()), hearing: 1 })
  before.speeches.put(5, Speech { ..speech(:support, turn: 9), matter_id: 2 })
  expect broken_rule(before, "clerk", db => db.speeches.put(4, speech(:support, turn: 3))) == ""
  expect broken_rule(before, "clerk", db => db.speeches.put(ann, speech(:oppose, turn: 3)))
    == "nobody speaks out of turn"
}

test "nobody starts while another is speaking, or while they're passed over" {
  var before = after_bo_has_spoken()
  next = speech(:support, turn: 2)
  expect broken_rule(before, "clerk", db => db.speeches.put(cy, next)) == ""
  if each(true, false) {
    before.speeches.put(bo, speech(:oppose))
  } else {
    before.entries.put(cy, Entry { ..entry("cy", :support), missed_hearing: 2 })
  }

  expect broken_rule(before, "clerk", db => db.speeches.put(cy, next))
    == "nobody speaks out of turn"
}

test "only a clerk passes someone over, in their turn, while the hearing has time left" {
  var before = second_hearing()
  rule = "nobody is passed over without being called"
  expect broken_rule(before, "clerk", db => pass_over(edit db, bo)) == ""
  expect broken_rule(before, "bo", db => pass_over(edit db, bo)) == rule
  expect broken_rule(before, "clerk", db => pass_over(edit db, ann)) == rule
  expect broken_rule(before, "clerk", db => pass_over(edit db, bo, hearing: 3)) == rule

  stage = each(Stage.scheduled(plan), Stage.in_session(Plan { ..plan, starts: plan.starts - 30m }))
  _ = before.matters.update(1, matter => { matter.stage = stage })
  expect broken_rule(before, "clerk", db => pass_over(edit db, bo)) == rule
}

test "a resident can't undo their second missed call of a hearing, but a clerk can" {
  var before = second_hearing()
  before.incidents.put((1, 1), Incident { ..missed_call(before, bo), hearing: 1 })
  pass_over(edit before, ann)
  (times, user_id) = (each(1, 2, 3), each("bo", "clerk"))
  for _ in 0..times { pass_over(edit before, bo) }
  broken = broken_rule(before, user_id, db => {
    _ = db.entries.update(bo, back => { back.missed_hearing = none })
  })

  rule = "after a second missed call, only a clerk checks someone in"
  expect broken == if times == 1 or user_id == "clerk" { "" } else { rule }
}
