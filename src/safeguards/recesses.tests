import ../../share/stages { Plan, Stage }

const time_rule = "a recess neither adds to a hearing's time nor takes from it"

// It began ten minutes ago, after one of two minutes.
const recess = Recess {
  started: Moment.epoch() - 10m,
  expected_end: Moment.epoch(),
  incidents_before: 0,
}

const in_recess = Recesses { finished: 1, length: 2m, current: recess }

const recess_row = FinishedRecess {
  started: recess.started,
  ended: Moment.epoch(),
  incidents_before: 0,
}

const just_called = Recess { ..recess, started: Moment.epoch() }

fn set_recesses(edit db: State, recesses: Recesses) {
  _ = db.matters.update(1, matter => { matter.recesses = recesses })
}

fn second_recess() -> State {
  var db = second_hearing()
  set_recesses(edit db, in_recess)
  db
}

fn resume(edit db: State, length: Duration = 12m) {
  set_recesses(edit db, Recesses { finished: 2, length })
  db.recesses.put((1, 2, 2), recess_row)
}

test "a recess can't be backdated, or called unless the hearing is open and has time left" {
  var before = second_hearing()
  genuine = Recesses { current: just_called }
  expect broken_rule(before, "clerk", db => set_recesses(edit db, genuine)) == ""
  for forged in [
    Recesses { current: recess },
    Recesses { current: Recess { ..just_called, incidents_before: 1 } },
    Recesses { ..genuine, length: 1m },
    Recesses { length: 1m },
  ] {
    expect broken_rule(before, "clerk", db => set_recesses(edit db, forged)) == time_rule
  }

  stage = each(Stage.scheduled(plan), Stage.in_session(Plan { ..plan, starts: plan.starts - 30m }))
  _ = before.matters.update(1, matter => { matter.stage = stage })
  expect broken_rule(before, "clerk", db => set_recesses(edit db, genuine)) == time_rule
}

test "a recess's expected end can change, but not its start" {
  (current, expected) =
    each((Recess { ..recess, expected_end: Moment.epoch() + 5m }, ""), (just_called, time_rule))

  revised = Recesses { ..in_recess, current }
  expect broken_rule(second_recess(), "clerk", db => set_recesses(edit db, revised)) == expected
}

test "a recess moves the end by exactly its length, and doesn't move the next hearing's" {
  length = each(2m, 10m, 12m - 1ms, 12m, 12m + 1ms)
  expect broken_rule(second_recess(), "clerk", db => resume(edit db, length))
    == if length == 12m { "" } else { time_rule }

  kept = each(Recesses {}, in_recess, Recesses { finished: 2, length: 12m })
  broken = broken_rule(second_recess(), "clerk", db => {
    close(edit db)
    resume(edit db)
    set_recesses(edit db, kept)
  })

  expect broken == if kept == Recesses {} { "" } else { time_rule }
}

test "a recess can't be left off the record, recorded wrongly, made up or changed" {
  var before = second_recess()
  rule = "every finished recess is on the record, and no other"
  expect broken_rule(before, "clerk", db => db.recesses.put((1, 2, 2), recess_row)) == rule
  unrecorded = broken_rule(before, "clerk", db => {
    close(edit db)
    set_recesses(edit db, Recesses {})
  })

  expect unrecorded == rule
  for (key, forged) in [
    ((1, 2, 2), FinishedRecess { ..recess_row, started: recess_row.started + 1ms }),
    ((1, 2, 2), FinishedRecess { ..recess_row, ended: recess_row.ended + 1ms }),
    ((1, 2, 2), FinishedRecess { ..recess_row, incidents_before: 1 }),
    ((1, 2, 3), copy recess_row),
    ((1, 1, 2), copy recess_row),
  ] {
    broken = broken_rule(before, "clerk", db => {
      resume(edit db)
      db.recesses.put(key, forged)
    })

    expect broken == rule
  }

  resume(edit before)
  expect broken_rule(before, "clerk", db => db.recesses.remove((1, 2, 2)))
    == "the record never changes"
}

test "a speaker's clock can't run on into a recess, or be resumed in one" {
  rule = "no speaker's clock runs in a recess"
  var before = second_hearing()
  before.speeches.put(bo, speech(:oppose))
  called = Recesses { current: just_called }
  expect broken_rule(before, "clerk", db => set_recesses(edit db, called)) == rule

  paused = Timer { pauses: 1, is_paused: true, switched: Moment.epoch() }
  before.speeches.put(bo, timed(paused))
  expect broken_rule(before, "clerk", db => set_recesses(edit db, called)) == ""
  set_recesses(edit before, called)
  resumed = timed(Timer { ..paused, is_paused: false })
  expect broken_rule(before, "clerk", db => db.speeches.put(bo, resumed)) == rule
}

test "in a recess nobody is started or passed over" {
  expect broken_rule(second_recess(), "clerk", db => db.speeches.put(bo, speech(:oppose)))
    == "a speech only starts while a hearing has time left"
  expect broken_rule(second_recess(), "clerk", db => pass_over(edit db, bo))
    == "nobody is passed over without being called"
}
