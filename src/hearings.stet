// How a clerk takes a matter through its hearings. Each call says what the clerk was looking at, so
// a screen that's out of date can't close the wrong hearing, or extend one twice.
import calls { Seen }
import server/backend { Now, Staff }
import ../share/stages { Length, Plan, Recess, RecessLength, Recesses, Stage, is_ordinary }
import ./access
import ./lineup
import ./rows { ClosedHearing, FinishedRecess, Matter }
import ./state { State }

pub data Sitting { matter_id: Int, hearing: Int, stage: Stage }

// The recess that's under way on a clerk's screen, or else the one that would come next.
pub data RecessId { matter_id: Int, hearing: Int, number: Int }

// This also moves a hearing that has a date already, and reopens a matter that was concluded.
export mutation schedule(_: Staff, edit db: State, now: Now, seen: Seen<Sitting>, plan: Plan) {
  matter = unchanged_matter(db, seen)
  if matter.stage is :in_session(_) { fail calls.invalid("Close the open hearing first.") }
  if plan.starts < now {
    fail calls.invalid("That time has already passed.", field: "starts")
  }

  db.matters.put(seen.value.matter_id, Matter { ..matter, stage: :scheduled(plan) })
}

export mutation open(_: Staff, edit db: State, now: Now, seen: Seen<Sitting>, minutes: Length) {
  matter = unchanged_matter(db, seen)
  :scheduled(plan) = matter.stage else fail calls.invalid("Only a scheduled hearing can be opened.")
  stage = Stage.in_session(Plan { starts: now, place: plan.place, minutes })
  db.matters.put(seen.value.matter_id, Matter { ..matter, stage })
}

export mutation extend(_: Staff, edit db: State, seen: Seen<Sitting>, extra: Length) {
  matter = unchanged_matter(db, seen)
  plan = open_plan(matter)
  minutes = Length.of(plan.minutes + extra)
    else fail calls.invalid("A hearing can't last more than 12 hours.")

  db.matters.put(seen.value.matter_id, Matter {
    ..matter,
    stage: :in_session(Plan { ..plan, minutes }),
  })
}

export mutation close(_: Staff, edit db: State, now: Now, seen: Seen<Sitting>) {
  (id, matter) = (seen.value.matter_id, unchanged_matter(db, seen))
  check_podium_is_free(db, id)
  closed = ClosedHearing { plan: open_plan(matter), closed: now }
  db.closed_hearings.insert((id, matter.hearing), closed)
  if matter.recesses.current is some(recess) { _ = record_recess(edit db, id, matter, recess, now) }
  db.matters.put(id, Matter {
    ..matter,
    hearing: matter.hearing + 1,
    stage: :unscheduled,
    recesses: Recesses {},
  })
}

// `unheard` is how many people the clerk has agreed to leave unheard.
export mutation conclude(_: Staff, edit db: State, seen: Seen<Sitting>, unheard: Int) {
  (id, matter) = (seen.value.matter_id, unchanged_matter(db, seen))
  if matter.stage is :in_session(_) { fail calls.invalid("Close the open hearing first.") }
  standings =
    lineup.entries(db, id).map(((ticket, entry)) => lineup.standing(db, matter, ticket, entry))
  if standings.count(standing => standing is not :heard) != unheard {
    fail calls.invalid("The list has just changed. Check it, and try again.")
  }

  db.matters.put(id, Matter { ..matter, stage: :concluded })
}

export mutation call_recess(
  _: Staff,
  edit db: State,
  now: Now,
  which: RecessId,
  minutes: RecessLength,
) {
  claim succeeds
    == (is_as_shown(old db, which, is_in_recess: false)
      and old db.matters.row(which.matter_id) is some(was)
      and was.stage is :in_session(plan)
      and now < plan.starts + 1m * plan.minutes + was.recesses.length)

  claim if succeeds { expected_end(db, which) == now + 1m * minutes }

  (id, matter) = (which.matter_id, matter_in_session(db, which))
  if matter.recesses.current is not none { fail calls.invalid("The hearing is already in recess.") }
  if which.number != matter.recesses.finished + 1 {
    fail calls.invalid("A recess has just been held. Check the hearing, and try again.")
  }

  check_time_is_left(matter, now)
  if lineup.at_podium(db, id) is some((ticket, speech)) {
    db.speeches.put(ticket, speech.paused(now))
  }

  recess = Recess {
    started: now,
    expected_end: now + 1m * minutes,
    incidents_before: db.incidents.count_under(id),
  }

  db.matters.put(id, Matter { ..matter, recesses: Recesses { ..matter.recesses, current: recess } })
}

// `shown_end` is when the clerk's screen expected the recess to end.
export mutation set_recess_length(
  _: Staff,
  edit db: State,
  now: Now,
  which: RecessId,
  shown_end: Moment,
  minutes: RecessLength,
) {
  claim succeeds
    == (is_as_shown(old db, which, is_in_recess: true) and expected_end(old db, which) == shown_end)
  claim if succeeds { expected_end(db, which) == now + 1m * minutes }

  (matter, recess) = recess_under_way(db, which)
  if recess.expected_end != shown_end {
    fail calls.invalid("This recess has just been given a new length. Check it, and try again.")
  }

  current = Recess { ..recess, expected_end: now + 1m * minutes }
  db.matters.put(which.matter_id, Matter {
    ..matter,
    recesses: Recesses { ..matter.recesses, current },
  })
}

// Any speech stays paused.
export mutation resume(_: Staff, edit db: State, now: Now, which: RecessId) {
  claim succeeds == is_as_shown(old db, which, is_in_recess: true)
  claim if succeeds { expected_end(db, which) is none }
  claim identical(db.speeches, old db.speeches) and identical(db.entries, old db.entries)

  // The hearing has just the time that it had left when the recess began.
  claim if succeeds
      and old db.matters.row(which.matter_id) is some(was)
      and was.stage is :in_session(plan)
      and was.recesses.current is some(recess)
      and is_ordinary(plan.starts)
      and is_ordinary(plan.starts + was.recesses.length)
      and is_ordinary(recess.started)
      and is_ordinary(now)
      and recess.started <= now {
    db.matters.row(which.matter_id) is some(resumed)
      and resumed.stage == was.stage
      and resumed.recesses.time_left(plan, now) == was.recesses.time_left(plan, recess.started)
  }

  (matter, recess) = recess_under_way(db, which)
  lasted = record_recess(edit db, which.matter_id, matter, recess, now)
  recesses = Recesses { finished: which.number, length: matter.recesses.length + lasted }
  db.matters.put(which.matter_id, Matter { ..matter, recesses })
}

pub fn check_not_concluded(matter: Matter) {
  if matter.stage is :concluded { fail calls.invalid("This matter has been concluded.") }
}

pub fn check_not_in_recess(matter: Matter) {
  if matter.recesses.current is not none {
    fail calls.invalid("The hearing is in recess. Resume it first.")
  }
}

pub fn check_time_is_left(matter: Matter, now: Moment) {
  if matter.recesses.time_left(open_plan(matter), now) <= 0s {
    fail calls.invalid("The hearing's time is up. Extend it or close it.")
  }
}

fn open_plan(matter: Matter) -> Plan {
  :in_session(plan) = matter.stage else fail calls.invalid("The hearing isn't open.")
  plan
}

pub fn check_podium_is_free(db: State, matter_id: Int) {
  if lineup.at_podium(db, matter_id) is not none {
    fail calls.invalid("Someone is speaking. Record their speech first.")
  }
}

fn unchanged_matter(db: State, seen: Seen<Sitting>) -> Matter {
  matter_id = seen.value.matter_id
  matter = access.matter(db, matter_id)
  seen.check_unchanged(
    Sitting { matter_id, hearing: matter.hearing, stage: matter.stage },
    message: "This hearing has just been changed. Check it, and try again.",
  )

  matter
}

fn matter_in_session(db: State, which: RecessId) -> Matter {
  matter = access.matter(db, which.matter_id)
  if which.hearing != matter.hearing { fail calls.invalid("That hearing has been closed.") }
  _ = open_plan(matter)
  matter
}

fn recess_under_way(db: State, which: RecessId) -> (Matter, Recess) {
  matter = matter_in_session(db, which)
  recess = matter.recesses.current else fail calls.invalid("The hearing has already resumed.")
  if which.number != matter.recesses.finished + 1 {
    fail calls.invalid("That recess is over, and another has been called.")
  }

  (matter, recess)
}

// Returns how long it lasted.
fn record_recess(edit db: State, id: Int, matter: Matter, recess: Recess, now: Moment) -> Duration {
  Recess { started, expected_end: _, incidents_before } = recess
  ended = max(now, started)  // A machine's clock can be set back.
  key = (id, matter.hearing, matter.recesses.finished + 1)
  db.recesses.insert(key, FinishedRecess { started, ended, incidents_before })
  ended - started
}

spec fn is_as_shown(db: State, which: RecessId, is_in_recess: Bool) -> Bool {
  db.matters.row(which.matter_id) is some(matter)
    and matter.stage is :in_session(_)
    and matter.hearing == which.hearing
    and matter.recesses.finished + 1 == which.number
    and (matter.recesses.current is not none) == is_in_recess
}

spec fn expected_end(db: State, which: RecessId) -> Moment? {
  db.matters.row(which.matter_id)?.recesses.current?.expected_end
}
