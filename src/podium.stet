// How a clerk calls speakers, stops and restarts their clocks, and records their speeches.
import calls { Seen }
import server/backend { Staff, Tx }
import ../share/false_starts
import ../share/timers { Timer }
import ./access
import ./hearings
import ./incidents
import ./lineup
import ./rotation
import ./rows { Entry, Matter, Speech }
import ./state { State }

export mutation start(_: Staff, edit db: State, edit tx: Tx, called: Seen<Int>) {
  claim succeeds == is_due(old db, called.value, tx.now)
  claim if succeeds { db.speeches.row(called.value) is not none }

  ticket = called.value
  (matter, entry) = call(db, ticket, tx.now)
  db.speeches.insert(ticket, Speech {
    matter_id: entry.matter_id,
    hearing: matter.hearing,
    turn: (lineup.latest_speech(db, entry.matter_id)?.turn else 0) + 1,
    position: entry.position,
    minutes: lineup.pooled_minutes(db, matter, ticket),
    started: tx.now,
    incidents_before: db.incidents.count_under(entry.matter_id),
    recesses_before: matter.recesses.finished,
    timer: Timer {},
  })
}

export mutation pass_over(_: Staff, edit db: State, edit tx: Tx, called: Seen<Int>) {
  claim succeeds == is_due(old db, called.value, tx.now)

  ticket = called.value
  (matter, entry) = call(db, ticket, tx.now)
  db.entries.put(ticket, Entry { ..entry, missed_hearing: matter.hearing })
  incidents.add_missed_call(edit db, ticket, entry, tx.now)
}

// `pauses` is how many the clerk's screen knew of, so a press that's late can't undo a newer one.
export mutation pause(
  _: Staff,
  edit db: State,
  edit tx: Tx,
  ticket: Int,
  started: Moment,
  pauses: Int,
) {
  claim succeeds == is_as_shown(old db, ticket, started, pauses, is_paused: false)
  claim if succeeds { db.speeches.row(ticket)?.timer.is_paused == true }

  speech = speech_under_way(db, ticket, started)
  if speech.timer.is_paused { fail calls.invalid("That speech is already paused.") }
  if speech.timer.pauses != pauses {
    fail calls.invalid("That speech has just been paused and resumed. Check it, and try again.")
  }

  db.speeches.put(ticket, speech.paused(tx.now))
}

export mutation resume(
  _: Staff,
  edit db: State,
  edit tx: Tx,
  ticket: Int,
  started: Moment,
  pauses: Int,
) {
  claim succeeds
    == (is_as_shown(old db, ticket, started, pauses, is_paused: true)
      and old db.speeches.row(ticket) is some(paused)
      and old db.matters.row(paused.matter_id) is some(matter)
      and matter.recesses.current is none)

  claim if succeeds { db.speeches.row(ticket)?.timer.is_paused == false }

  speech = speech_under_way(db, ticket, started)
  if not speech.timer.is_paused { fail calls.invalid("That speech has already been resumed.") }
  if speech.timer.pauses != pauses {
    fail calls.invalid("That pause is over, and the speech has been paused again.")
  }

  hearings.check_not_in_recess(access.matter(db, speech.matter_id))
  db.speeches.put(ticket, Speech { ..speech, timer: speech.timer.resumed(started, tx.now) })
}

export mutation record(_: Staff, edit db: State, edit tx: Tx, ticket: Int, started: Moment) {
  speech = speech_under_way(db, ticket, started)
  db.speeches.put(ticket, Speech { ..speech, ended: speech.timer.step_time(started, tx.now) })
}

// For a timer that was started by mistake.
export mutation cancel(_: Staff, edit db: State, edit tx: Tx, ticket: Int, started: Moment) {
  claim succeeds
    == (old db.speeches.row(ticket) is some(speech)
      and speech.started == started
      and speech.ended is none
      and tx.now - started < 30s)

  _ = speech_under_way(db, ticket, started)
  if not false_starts.can_be_undone(started, tx.now) {
    fail calls.invalid("That speech has run for 30 seconds, so it can only be recorded.")
  }

  db.speeches.remove(ticket)
}

// The clerk names whom they're calling, so a screen that's behind can't start someone else's time.
fn call(db: State, ticket: Int, now: Moment) -> (Matter, Entry) {
  entry = db.entries.get(ticket) else fail calls.invalid("That person has left the list.")
  hearings.check_podium_is_free(db, entry.matter_id)
  matter = access.matter(db, entry.matter_id)
  hearings.check_not_in_recess(matter)
  hearings.check_time_is_left(matter, now)

  waiting = lineup.waiting(db, entry.matter_id)
  next = rotation.next_up(waiting, lineup.last_position(db, entry.matter_id))
  if next is some(index) and waiting[index] == lineup.candidate(ticket, entry) {
    return (matter, entry)
  }

  fail calls.invalid("It isn't {entry.name}'s turn. The running order may have changed.")
}

// `started` tells this speech from an earlier start of the same person's that was canceled.
fn speech_under_way(db: State, ticket: Int, started: Moment) -> Speech {
  if db.speeches.get(ticket) is some(speech) and speech.started == started {
    if speech.ended is not none { fail calls.invalid("That speech has already been recorded.") }
    return speech
  }

  fail calls.invalid("That speech was canceled.")
}

spec fn is_due(db: State, ticket: Int, now: Moment) -> Bool {
  matter_id = db.entries.row(ticket)?.matter_id else return false
  matter = db.matters.row(matter_id) else return false
  matter.stage is :in_session(plan)
    and matter.recesses.current is none
    and now < plan.starts + 1m * plan.minutes + matter.recesses.length
    and db.speeches.count_by(it => it.podium, matter_id) == 0
    and lineup.is_next(db, matter_id, ticket)
}

spec fn is_as_shown(db: State, ticket: Int, started: Moment, pauses: Int, is_paused: Bool) -> Bool {
  db.speeches.row(ticket) is some(speech)
    and speech.started == started
    and speech.ended is none
    and speech.timer.pauses == pauses
    and speech.timer.is_paused == is_paused
}
