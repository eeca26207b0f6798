// How a clerk takes a matter through its hearings. Each call says what the clerk was looking at, so
// a screen that's out of date can't close the wrong hearing, or extend one twice.
import calls { Seen }
import server/backend { Now, Staff }
import ../share/stages { Length, Plan, Stage }
import ./access
import ./lineup
import ./rows { ClosedHearing, Matter }
import ./state { State }

pub data Sitting { matter_id: Int, hearing: Int, stage: Stage }

// This also moves a hearing that has a date already, and reopens a matter that was concluded.
export mutation schedule(_: Staff, edit db: State, now: Now, seen: Seen<Sitting>, plan: Plan) {
  matter = unchanged_matter(db, seen)
  if matter.stage is :in_session(_) { fail calls.invalid("Close the open hearing first.") }
  if plan.starts < now {
    fail calls.invalid("That time has already passed.", field: "starts")
  }

  db.matters.put(seen.value.matter_id, Matter { ..matter, stage: :scheduled(plan) })
}

export mutation open(_: Staff, edit db: State, now: Now, seen: Seen<Sitting>, minutes: Length) {
  matter = unchanged_matter(db, seen)
  :scheduled(plan) = matter.stage else fail calls.invalid("Only a scheduled hearing can be opened.")
  stage = Stage.in_session(Plan { starts: now, place: plan.place, minutes })
  db.matters.put(seen.value.matter_id, Matter { ..matter, stage })
}

export mutation extend(_: Staff, edit db: State, seen: Seen<Sitting>, extra: Length) {
  matter = unchanged_matter(db, seen)
  plan = open_plan(matter)
  minutes = Length.of(plan.minutes + extra)
    else fail calls.invalid("A hearing can't last more than 12 hours.")

  db.matters.put(seen.value.matter_id, Matter {
    ..matter,
    stage: :in_session(Plan { ..plan, minutes }),
  })
}

export mutation close(_: Staff, edit db: State, now: Now, seen: Seen<Sitting>) {
  (id, matter) = (seen.value.matter_id, unchanged_matter(db, seen))
  check_podium_is_free(db, id)
  closed = ClosedHearing { plan: open_plan(matter), closed: now }
  db.closed_hearings.insert((id, matter.hearing), closed)
  db.matters.put(id, Matter { ..matter, hearing: matter.hearing + 1, stage: :unscheduled })
}

// `unheard` is how many people the clerk has agreed to leave unheard.
export mutation conclude(_: Staff, edit db: State, seen: Seen<Sitting>, unheard: Int) {
  (id, matter) = (seen.value.matter_id, unchanged_matter(db, seen))
  if matter.stage is :in_session(_) { fail calls.invalid("Close the open hearing first.") }
  standings =
    lineup.entries(db, id).map(((ticket, entry)) => lineup.standing(db, matter, ticket, entry))
  if standings.count(standing => standing is not :heard) != unheard {
    fail calls.invalid("The list has just changed. Check it, and try again.")
  }

  db.matters.put(id, Matter { ..matter, stage: :concluded })
}

pub fn open_plan(matter: Matter) -> Plan {
  :in_session(plan) = matter.stage else fail calls.invalid("The hearing isn't open.")
  plan
}

pub fn check_podium_is_free(db: State, matter_id: Int) {
  if lineup.at_podium(db, matter_id) is not none {
    fail calls.invalid("Someone is speaking. Record their speech first.")
  }
}

fn unchanged_matter(db: State, seen: Seen<Sitting>) -> Matter {
  matter_id = seen.value.matter_id
  matter = access.matter(db, matter_id)
  seen.check_unchanged(
    Sitting { matter_id, hearing: matter.hearing, stage: matter.stage },
    message: "This hearing has just been changed. Check it, and try again.",
  )

  matter
}
