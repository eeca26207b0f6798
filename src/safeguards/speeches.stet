// When a speech may start or be undone, the minutes that it gets, and the time that it's charged.
part of safeguards

pub fn enforce_speeches(before: State, after: State, edit tx: Tx) {
  kept_starts_in_time = tx.keeps_rule(
    "a speech only starts while a hearing has time left",
    speeches_start_in_time(before, after, tx.now),
  )
  proved require kept_starts_in_time

  kept_undo_limit = tx.keeps_rule(
    "a speech that has run 30 seconds is never undone",
    only_false_starts_are_undone(before, after, tx.now),
  )
  proved require kept_undo_limit

  kept_pooled_minutes = tx.keeps_rule(
    "a speech gets just the minutes that its speaker holds",
    speeches_get_their_minutes(before, after),
  )
  proved require kept_pooled_minutes

  kept_equal_minutes =
    tx.keeps_rule("everyone gets the same minutes", minutes_stay_equal(before, after))
  proved require kept_equal_minutes

  kept_speeches_genuine =
    tx.keeps_rule("no speech is forged", speeches_are_genuine(before, after, tx.now))
  proved require kept_speeches_genuine

  kept_exact_charges = tx.keeps_rule(
    "a speaker is charged for just the time that their clock ran",
    speakers_are_charged_exactly(before, after, tx.now),
  )
  proved require kept_exact_charges
}

fn speeches_start_in_time(before: State, after: State, now: Moment) -> Bool {
  after.speeches.all_new_values(
    before.speeches,
    speech => speech.matter_id,
    matter_id => has_time_left(before, matter_id, now),
  )
}

// `spoken_minutes_stay` lets minutes move again if their speech is removed, and this limits that.
fn only_false_starts_are_undone(before: State, after: State, now: Moment) -> Bool {
  after.speeches.all_changes(before.speeches, (_, old_speech, new_speech) => {
    (some(was), none) = (old_speech, new_speech) else return true
    now - was.started < 30s
  })
}

fn speeches_get_their_minutes(before: State, after: State) -> Bool {
  after.speeches.all_changes(before.speeches, (ticket, old_speech, new_speech) => {
    speech = new_speech else return true
    if old_speech is some(was) { return was.minutes == speech.minutes }
    speaker = after.entries.get(ticket) else return false
    matter = after.matters.get(speaker.matter_id) else return false
    residents = 1 + after.entries.count_by(it => it.given_to, ticket)
    speaker.given_to is none and speech.minutes == matter.details.minutes_each * residents
  })
}

fn minutes_stay_equal(before: State, after: State) -> Bool {
  after.matters.all_changes(before.matters, (id, old_matter, new_matter) => {
    was = old_matter else return true
    new_matter?.details.minutes_each == was.details.minutes_each
      or before.speeches.count_by(it => it.matter, id) == 0
  })
}

// A new speech is filed under its speaker's matter and position, as the next turn of the hearing
// that's open. After that, the only edits are to work its timer and to end it.
fn speeches_are_genuine(before: State, after: State, now: Moment) -> Bool {
  after.speeches.all_changes(before.speeches, (ticket, old_speech, new_speech) => {
    speech = new_speech else return true
    if old_speech is some(was) {
      ended = speech.ended.map(_ => max(now, last_switched(was)))
      return speech == Speech { ..was, timer: speech.timer, ended }
    }

    speaker = before.entries.get(ticket) else return false
    speech.matter_id == speaker.matter_id
      and speech.position == speaker.position
      and before.matters.get(speaker.matter_id)?.hearing == speech.hearing
      and speech.turn == (lineup.latest_speech(before, speaker.matter_id)?.turn else 0) + 1
      and speech.incidents_before == before.incidents.count_under(speaker.matter_id)
      and before.matters.get(speaker.matter_id)?.recesses.finished == speech.recesses_before
      and speech.started == now
      and speech.ended is none
      and speech.timer == Timer {}
  })
}

// A timer is only switched at the present moment, and reads the same just before and just after.
// So nothing adds to a speaker's time but the time that passes while it runs.
fn speakers_are_charged_exactly(before: State, after: State, now: Moment) -> Bool {
  after.speeches.all_changes(before.speeches, (_, old_speech, new_speech) => {
    (some(was), some(speech)) = (old_speech, new_speech) else return true
    if speech.timer == was.timer { return true }
    at = max(now, last_switched(was))
    run = if was.timer.is_paused { 0s } else { at - last_switched(was) }
    speech.timer == Timer {
      pauses: was.timer.pauses + (if was.timer.is_paused { 0 } else { 1 }),
      is_paused: not was.timer.is_paused,
      switched: at,
      charged: was.timer.charged + run,
    }
  })
}

// This is the harm that the rule above prevents: a charge for more than the whole speech, or for
// less than nothing.
pub spec fn speeches_add_up(before: State, after: State) -> Bool {
  every ticket: Int {
    if after.speeches.row(ticket) is some(speech) {
      speech.adds_up() or (before.speeches.row(ticket) is some(was) and not was.adds_up())
    }
  }
}

fn last_switched(speech: Speech) -> Moment { speech.timer.switched else speech.started }
