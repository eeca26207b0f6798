// What a recess does to the hearing's clock, to the record and to a speaker's clock.
part of safeguards

pub fn enforce_recesses(before: State, after: State, edit tx: Tx) {
  kept_hearing_length = tx.keeps_rule(
    "a recess neither adds to a hearing's time nor takes from it",
    recesses_just_stop_the_clock(before, after, tx.now),
  )
  proved require kept_hearing_length

  kept_recesses_recorded = tx.keeps_rule(
    "every finished recess is on the record, and no other",
    recesses_are_recorded(before, after, tx.now),
  )
  proved require kept_recesses_recorded

  kept_recesses_silent =
    tx.keeps_rule("no speaker's clock runs in a recess", recesses_are_silent(before, after))
  proved require kept_recesses_silent
}

// A hearing's end only moves for a recess as that finishes, and by just as long as it lasted. Each
// hearing starts with none.
fn recesses_just_stop_the_clock(before: State, after: State, now: Moment) -> Bool {
  after.matters.all_changes(before.matters, (id, old_matter, new_matter) => {
    matter = new_matter else return true
    if old_matter?.hearing != matter.hearing { return matter.recesses == Recesses {} }
    was = old_matter?.recesses else return false
    match (was.current, matter.recesses.current) {
      (none, none) => matter.recesses == was
      (none, some(recess)) => has_time_left(before, id, now)
        and recess.started == now
        and recess.incidents_before == before.incidents.count_under(id)
        and matter.recesses == Recesses { ..was, current: recess }
      (some(recess), some(revised)) => matter.recesses
        == Recesses { ..was, current: Recess { ..recess, expected_end: revised.expected_end } }
      (some(recess), none) => matter.recesses == Recesses {
        finished: was.finished + 1,
        length: was.length + max(0s, now - recess.started),
      }
    }
  })
}

fn recesses_are_recorded(before: State, after: State, now: Moment) -> Bool {
  has_each = after.matters.all_changes(before.matters, (id, old_matter, new_matter) => {
    was = old_matter else return true
    recess = was.recesses.current else return true
    new_matter?.recesses.current is not none
      or after.recesses.get((id, was.hearing, was.recesses.finished + 1)) == FinishedRecess {
        started: recess.started,
        ended: max(now, recess.started),
        incidents_before: recess.incidents_before,
      }
  })

  has_no_other = after.recesses.all_changes(before.recesses, ((id, hearing, number), _, _) => {
    was = before.matters.get(id) else return false
    was.recesses.current is not none
      and not is_in_recess(after, id)
      and hearing == was.hearing
      and number == was.recesses.finished + 1
  })

  has_each and has_no_other
}

// A recess stops any clock that's running, and none is started until it's over.
fn recesses_are_silent(before: State, after: State) -> Bool {
  after.matters.all_changes(before.matters, (id, _, _) => {
    is_new_recess = is_in_recess(after, id) and not is_in_recess(before, id)
    not is_new_recess or lineup.at_podium(after, id)?.1.timer.is_paused != false
  })
    and after.speeches.all_changes(before.speeches, (_, _, new_speech) => {
      speech = new_speech else return true
      speech.ended is not none
        or speech.timer.is_paused
        or not is_in_recess(after, speech.matter_id)
    })
}

fn is_in_recess(db: State, matter_id: Int) -> Bool {
  db.matters.get(matter_id)?.recesses.current is not none
}
