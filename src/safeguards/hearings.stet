// Opening and closing a hearing, and carrying people over to the next.
part of safeguards

pub fn enforce_hearings(before: State, after: State, edit tx: Tx) {
  kept_entries_untouched = tx.keeps_rule(
    "closing a hearing neither edits nor drops an entry",
    closing_touches_no_entry(before, after),
  )
  proved require kept_entries_untouched

  kept_nobody_dropped =
    tx.keeps_rule("running a hearing drops nobody", proceedings_drop_nobody(before, after))
  proved require kept_nobody_dropped

  kept_hearing_numbers =
    tx.keeps_rule("a hearing's number only goes up at its close", hearings_count_up(before, after))
  proved require kept_hearing_numbers

  kept_closes_genuine = tx.keeps_rule(
    "a hearing is only recorded as it closes",
    only_closes_are_recorded(before, after),
  )
  proved require kept_closes_genuine

  kept_sessions = tx.keeps_rule(
    "a hearing runs from its opening, and is never shortened",
    sessions_run_from_opening(before, after, tx.now),
  )
  proved require kept_sessions
}

// People are carried over with no edit, so a close has no reason to make one. The next rule covers
// more than a close, but allows edits.
fn closing_touches_no_entry(before: State, after: State) -> Bool {
  after.entries.all_old_rows(before.entries, entry => {
    after.matters.get(entry.matter_id)?.hearing == before.matters.get(entry.matter_id)?.hearing
  })
}

// Carrying people over would be no use if the next hearing's opening could clear the list.
fn proceedings_drop_nobody(before: State, after: State) -> Bool {
  after.entries.all_changes(before.entries, (_, _, new_entry) => new_entry is not none)
    or proceedings_are_untouched(before, after)
}

// Being carried over rests on a matter's hearing number. It starts at 1, and goes up by one exactly
// when a session ends, which needs a free podium and puts that hearing on the record.
fn hearings_count_up(before: State, after: State) -> Bool {
  after.matters.all_changes(before.matters, (id, old_matter, new_matter) => {
    matter = new_matter else return false
    was = old_matter else return matter.hearing == 1
    if was.stage is :in_session(plan) and matter.stage is not :in_session(_) {
      matter.hearing == was.hearing + 1
        and after.speeches.count_by(it => it.podium, id) == 0
        and after.closed_hearings.get((id, was.hearing))?.plan == plan
    } else {
      matter.hearing == was.hearing
    }
  })
}

fn only_closes_are_recorded(before: State, after: State) -> Bool {
  after.closed_hearings.all_changes(before.closed_hearings, ((id, number), _, _) => {
    before.matters.get(id)?.hearing == number and after.matters.get(id)?.hearing != number
  })
}

// The rule that a speech starts in time relies on this one.
fn sessions_run_from_opening(before: State, after: State, now: Moment) -> Bool {
  after.matters.all_changes(before.matters, (_, old_matter, new_matter) => {
    some(:in_session(plan)) = new_matter?.stage else return true
    some(:in_session(was)) = old_matter?.stage else return plan.starts == now
    plan.starts == was.starts and plan.minutes >= was.minutes
  })
}
