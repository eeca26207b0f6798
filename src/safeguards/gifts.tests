import ../../share/details { DonorLimit }

test "not even a clerk can give a resident's minutes, or take them back" {
  var before = second_hearing()
  rule = "only their owner gives minutes or takes them back"
  expect broken_rule(before, "ann", db => give(edit db, ann, bo)) == ""
  expect broken_rule(before, "clerk", db => give(edit db, ann, bo)) == rule

  give(edit before, ann, bo)
  expect broken_rule(before, "ann", db => give(edit db, ann, none)) == ""
  expect broken_rule(before, "clerk", db => give(edit db, ann, none)) == rule
  expect broken_rule(before, "clerk", db => withdraw(edit db, ann)) == rule
}

test "minutes can't move to or from a speech that has begun" {
  var before = after_bo_has_spoken()
  rule = "minutes don't move once a speech has begun"
  expect broken_rule(before, "ann", db => give(edit db, ann, bo)) == rule
  expect broken_rule(before, "bo", db => give(edit db, bo, ann)) == rule
  expect broken_rule(before, "bo", db => db.entries.remove(bo)) == rule

  give(edit before, ann, bo)
  expect broken_rule(before, "ann", db => give(edit db, ann, none)) == rule
  expect broken_rule(before, "ann", db => withdraw(edit db, ann)) == rule
}

test "minutes can't go to another position, to their own owner, or to nobody" {
  to = each(cy, ann, 99)
  expect broken_rule(second_hearing(), "ann", db => give(edit db, ann, to))
    == "minutes go to a spokesperson of the same position"
}

test "a gift can reach the limit on donors but not pass it, and a lower limit undoes none" {
  var before = second_hearing()
  before.entries.put(cy, entry("cy", :oppose))
  give(edit before, cy, bo)
  max_donors: DonorLimit = each(1, 2)
  _ = before.matters.update(1, matter => { matter.details.max_donors = max_donors })
  expect broken_rule(before, "ann", db => give(edit db, ann, bo))
    == if max_donors == 2 { "" } else { "no gift takes a spokesperson over the limit on donors" }

  give(edit before, ann, bo)
  edited = Entry { ..entry("ann", :oppose), given_to: bo, is_spokesperson: false }
  expect broken_rule(before, "ann", db => db.entries.put(ann, edited)) == ""
}

test "a chain of gifts can't be made from either end" {
  var before = second_hearing()
  before.entries.put(cy, entry("cy", :oppose))
  give(edit before, ann, bo)
  expect broken_rule(before, "bo", db => give(edit db, bo, cy)) == "minutes aren't passed on"
  expect broken_rule(before, "cy", db => give(edit db, cy, ann))
    == "minutes go to a spokesperson of the same position"
}

test "a clerk can only switch on the offer of a card from the desk, but can switch off any" {
  (resident_id, was_on) = (each(some("ann"), none), each(false, true))
  var before = second_hearing()
  before.entries.put(ann, Entry { ..entry("ann", :oppose), resident_id, is_spokesperson: was_on })
  broken = broken_rule(before, "clerk", db => {
    _ = db.entries.update(ann, listed => { listed.is_spokesperson = not was_on })
  })

  rule = "only a resident makes themselves a spokesperson"
  expect broken == if was_on or resident_id is none { "" } else { rule }
}
