test "a clerk can only change the position of a card from the desk" {
  var before = second_hearing()
  expect broken_rule(before, "ann", db => turn_neutral(edit db, ann)) == ""
  expect broken_rule(before, "clerk", db => turn_neutral(edit db, ann))
    == "only a resident changes their own position"

  before.entries.put(ann, Entry { ..entry("ann", :oppose), resident_id: none })
  expect broken_rule(before, "clerk", db => turn_neutral(edit db, ann)) == ""
  expect broken_rule(before, "bo", db => turn_neutral(edit db, ann))
    == "residents only change their own entries"
}

test "a position can't be changed during its speech, or afterward" {
  var before = second_hearing()
  before.speeches.put(bo, speech(:oppose, ended: each(none, some(Moment.epoch()))))
  expect broken_rule(before, "bo", db => turn_neutral(edit db, bo))
    == "a position doesn't change once its minutes are spoken"
}

test "neither end of a gift can change position, unless the spokesperson has left" {
  var before = second_hearing()
  give(edit before, ann, bo)
  rule = "a donor and their spokesperson keep the same position"
  expect broken_rule(before, "ann", db => turn_neutral(edit db, ann)) == rule
  expect broken_rule(before, "bo", db => turn_neutral(edit db, bo)) == rule

  withdraw(edit before, bo)
  expect broken_rule(before, "ann", db => turn_neutral(edit db, ann)) == ""
}
