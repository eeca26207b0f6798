import ../../share/details { Details }
import ../../share/positions { Position }
import ../../share/stages { Plan, Stage }
import ../rows { Matter }

test "no speech starts before a hearing is open, or once its time is up" {
  var before = second_hearing()
  stage = each(Stage.scheduled(plan), Stage.in_session(Plan { ..plan, starts: plan.starts - 30m }))
  _ = before.matters.update(1, matter => { matter.stage = stage })
  expect broken_rule(before, "clerk", db => db.speeches.put(bo, speech(:oppose)))
    == "a speech only starts while a hearing has time left"
}

test "a speech can be removed until it has run for exactly 30 seconds" {
  var before = second_hearing()
  run = each(0s, 29_999ms, 30s, 3h)
  before.speeches.put(bo, Speech { ..speech(:oppose), started: Moment.epoch() - run })
  expect broken_rule(before, "clerk", db => db.speeches.remove(bo))
    == if run < 30s { "" } else { "a speech that has run 30 seconds is never undone" }
}

test "a donor can't speak too, and their spokesperson gets exactly both shares" {
  var before = second_hearing()
  give(edit before, bo, ann)
  rule = "a speech gets just the minutes that its speaker holds"
  expect broken_rule(before, "clerk", db => db.speeches.put(bo, speech(:oppose))) == rule

  minutes = each(3, 6, 9)
  broken =
    broken_rule(before, "clerk", db => db.speeches.put(ann, Speech { ..speech(:oppose), minutes }))
  expect broken == if minutes == 6 { "" } else { rule }
}

test "the minutes for each resident are fixed once someone has spoken" {
  has_begun = each(false, true)
  before = if has_begun { after_bo_has_spoken() } else { second_hearing() }
  broken = broken_rule(before, "clerk", db => {
    _ = db.matters.update(1, matter => { matter.details.minutes_each = 2 })
  })

  expect broken == if has_begun { "everyone gets the same minutes" } else { "" }
}

// Each of these differs from Bo's genuine speech in one field.
fn forged_speeches() -> List<Speech> {
  genuine = speech(:oppose)
  [
    Speech { ..genuine, matter_id: 2 },
    Speech { ..genuine, hearing: 1 },
    Speech { ..genuine, turn: 0 },
    Speech { ..genuine, turn: 2 },
    Speech { ..genuine, incidents_before: 1 },
    Speech { ..genuine, recesses_before: 1 },
    Speech { ..genuine, position: :support },
    Speech { ..genuine, started: genuine.started - 1m },
    Speech { ..genuine, ended: genuine.started + 1m },
  ]
}

test "a speech can't be filed wrongly, or altered while it's under way" {
  var before = second_hearing()
  details = Details { title: "Quarry Road" }
  before.matters.put(2, Matter { details, hearing: 2, stage: :in_session(plan) })
  if each(false, true) { before.speeches.put(bo, speech(:oppose)) }
  for forged in forged_speeches() {
    expect broken_rule(before, "clerk", db => db.speeches.put(bo, forged)) == "no speech is forged"
  }
}

test "recording a speech sets its end, and nothing else" {
  var before = second_hearing()
  before.speeches.put(bo, speech(:oppose))
  position = each(Position.oppose, Position.support)
  recorded = speech(position, ended: Moment.epoch())
  expect broken_rule(before, "clerk", db => db.speeches.put(bo, recorded))
    == if position is :oppose { "" } else { "no speech is forged" }
}

test "a speech can't start with time on its clock" {
  forged = Speech { ..speech(:oppose), timer: Timer { charged: 1m } }
  expect broken_rule(second_hearing(), "clerk", db => db.speeches.put(bo, forged))
    == "no speech is forged"
}

const charge_rule = "a speaker is charged for just the time that their clock ran"

test "a pause or a resumption can't be backdated, or add to the time spoken or take from it" {
  was_paused = each(false, true)
  was = Timer { pauses: 1, is_paused: was_paused, switched: Moment.epoch() - 1m, charged: 2m }
  genuine = if was_paused {
    Timer { pauses: 1, switched: Moment.epoch(), charged: 2m }
  } else {
    Timer { pauses: 2, is_paused: true, switched: Moment.epoch(), charged: 3m }
  }

  var before = second_hearing()
  before.speeches.put(bo, timed(was))
  expect broken_rule(before, "clerk", db => db.speeches.put(bo, timed(genuine))) == ""
  expect broken_rule(before, "bo", db => db.speeches.put(bo, timed(genuine)))
    == "only a clerk runs a hearing"
  for forged in [
    Timer { ..genuine, charged: genuine.charged + 1ms },
    Timer { ..genuine, charged: genuine.charged - 1ms },
    Timer { ..genuine, switched: was.switched },
    Timer { ..genuine, pauses: 0 },
    Timer { ..genuine, is_paused: was_paused },
    Timer {},
  ] {
    expect broken_rule(before, "clerk", db => db.speeches.put(bo, timed(forged))) == charge_rule
  }
}

test "a recorded speech's clock can't be restarted" {
  paused = Timer { pauses: 1, is_paused: true, switched: Moment.epoch(), charged: 2m }
  recorded = Speech { ..timed(paused), ended: Moment.epoch() }
  var before = second_hearing()
  before.speeches.put(bo, recorded)
  edited = Speech { ..recorded, timer: Timer { ..paused, is_paused: false } }
  expect broken_rule(before, "clerk", db => db.speeches.put(bo, edited))
    == "the record never changes"
}
