import ../../share/details { Details }
import ../../share/stages { Plan, Stage }
import ../rows { ClosedHearing, Matter }

test "closing a hearing drops nobody, and edits nobody's entry" {
  is_dropped = each(true, false)
  broken = broken_rule(second_hearing(), "clerk", db => {
    _ = db.matters.update(1, matter => { matter.hearing = 3 })
    if is_dropped {
      withdraw(edit db, ann)
    } else {
      _ = db.entries.update(ann, listed => { listed.is_spokesperson = false })
    }
  })

  expect broken == "closing a hearing neither edits nor drops an entry"
}

test "nobody is dropped as a hearing is scheduled or opened, or as a matter is concluded" {
  var before = second_hearing()
  _ = before.matters.update(1, matter => { matter.stage = :unscheduled })
  stage = each(Stage.scheduled(plan), Stage.in_session(plan), Stage.concluded)
  broken = broken_rule(before, "clerk", db => {
    _ = db.matters.update(1, matter => { matter.stage = stage })
    withdraw(edit db, bo)
  })

  expect broken == "running a hearing drops nobody"
}

const numbers_rule = "a hearing's number only goes up at its close"

test "a close moves a matter on by exactly one hearing" {
  next_hearing = each(1, 2, 3, 4)
  expect broken_rule(second_hearing(), "clerk", db => close(edit db, next_hearing))
    == if next_hearing == 3 { "" } else { numbers_rule }
}

test "a hearing can't be closed before it opens, during a speech, or off the record" {
  var unopened = second_hearing(), busy = second_hearing()
  _ = unopened.matters.update(1, matter => { matter.stage = :scheduled(plan) })
  busy.speeches.put(bo, speech(:oppose))
  expect broken_rule(unopened, "clerk", db => close(edit db)) == numbers_rule
  expect broken_rule(busy, "clerk", db => close(edit db)) == numbers_rule

  unrecorded = broken_rule(second_hearing(), "clerk", db => {
    close(edit db)
    db.closed_hearings.remove((1, 2))
  })

  expect unrecorded == numbers_rule
}

test "a matter can't be renumbered in session, removed, or posted at its second hearing" {
  before = second_hearing()
  renumbered = broken_rule(before, "clerk", db => {
    _ = db.matters.update(1, matter => { matter.hearing = 3 })
  })

  expect renumbered == numbers_rule
  expect broken_rule(before, "clerk", db => db.matters.remove(1)) == numbers_rule
  late = Matter { details: Details { title: "Quarry Road" }, hearing: 2 }
  expect broken_rule(before, "clerk", db => db.matters.put(2, late)) == numbers_rule
}

test "a hearing that isn't closing can't be put on the record" {
  (number, closed) = (each(1, 2, 3), ClosedHearing { plan, closed: Moment.epoch() })
  expect broken_rule(second_hearing(), "clerk", db => db.closed_hearings.put((1, number), closed))
    == "a hearing is only recorded as it closes"
}

test "a hearing can't be backdated as it opens, and once it's open it can only be extended" {
  rule = "a hearing runs from its opening, and is never shortened"
  (stage, new_plan, expected) = each(
    (Stage.scheduled(plan), Plan { ..plan, minutes: 29 }, ""),
    (Stage.scheduled(plan), Plan { ..plan, starts: plan.starts - 1m }, rule),
    (Stage.in_session(plan), Plan { ..plan, minutes: 31 }, ""),
    (Stage.in_session(plan), Plan { ..plan, minutes: 29 }, rule),
    (Stage.in_session(plan), Plan { ..plan, starts: plan.starts + 1m }, rule),
  )

  var before = second_hearing()
  _ = before.matters.update(1, matter => { matter.stage = stage })
  broken = broken_rule(before, "clerk", db => {
    _ = db.matters.update(1, matter => { matter.stage = :in_session(new_plan) })
  })

  expect broken == expected
}
