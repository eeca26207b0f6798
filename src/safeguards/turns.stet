// Who may be called to the podium, passed over, or checked in again.
part of safeguards

pub fn enforce_turns(before: State, after: State, edit tx: Tx) {
  kept_fair_turns = tx.keeps_rule("nobody speaks out of turn", turns_are_fair(before, after))
  proved require kept_fair_turns

  kept_passes_in_turn = tx.keeps_rule(
    "nobody is passed over without being called",
    only_the_called_are_passed_over(before, after, is_by_clerk(tx), tx.now),
  )
  proved require kept_passes_in_turn

  kept_check_ins = tx.keeps_rule(
    "after a second missed call, only a clerk checks someone in",
    is_by_clerk(tx) or only_first_absences_end(before, after),
  )
  proved require kept_check_ins
}

fn turns_are_fair(before: State, after: State) -> Bool {
  after.speeches.all_changes(before.speeches, (ticket, old_speech, _) => {
    old_speech is not none or may_be_called(before, ticket)
  })
}

// Someone who is passed over stops counting as waiting, so that would be a way round the turns.
fn only_the_called_are_passed_over(
  before: State,
  after: State,
  is_clerk: Bool,
  now: Moment,
) -> Bool {
  after.entries.all_changes(before.entries, (ticket, old_entry, new_entry) => {
    entry = new_entry else return true
    missed = entry.missed_hearing else return true
    if old_entry?.missed_hearing == missed { return true }
    matter = before.matters.get(entry.matter_id) else return false
    is_clerk
      and has_time_left(before, entry.matter_id, now)
      and missed == matter.hearing
      and may_be_called(before, ticket)
  })
}

// Whoever is checked in may be next again at once, so they could hold up the list.
fn only_first_absences_end(before: State, after: State) -> Bool {
  after.entries.all_changes(before.entries, (ticket, old_entry, new_entry) => {
    (some(was), some(entry)) = (old_entry, new_entry) else return true
    missed = was.missed_hearing else return true
    entry.missed_hearing == missed
      or before.matters.get(was.matter_id)?.hearing != missed
      or before.incidents.count_by(it => it.missed, (ticket, missed)) <= 1
  })
}

// This is the brief's rule, written without reference to the rotation that's meant to keep it. The
// claims on `waiting` and `latest_speech` say exactly which rows those find.
fn may_be_called(db: State, ticket: Int) -> Bool {
  speaker = db.entries.get(ticket) else return false
  waiting = lineup.waiting(db, speaker.matter_id)
  is_repeat = lineup.latest_speech(db, speaker.matter_id)?.position == speaker.position
  db.speeches.count_by(it => it.podium, speaker.matter_id) == 0
    and waiting.any(person => person.ticket == ticket)
    and waiting.all(other => {
      if other.position == speaker.position {
        (speaker.first_hearing, ticket) <= (other.first_hearing, other.ticket)
      } else {
        not is_repeat
      }
    })
}
