// Changing position. `places_are_genuine` also stops such a change from editing anything else.
part of safeguards

pub fn enforce_positions(before: State, after: State, edit tx: Tx) {
  kept_own_positions = tx.keeps_rule(
    "only a resident changes their own position",
    only_owners_change_position(before, after, tx.user_id),
  )
  proved require kept_own_positions

  kept_spoken_positions = tx.keeps_rule(
    "a position doesn't change once its minutes are spoken",
    speakers_keep_their_position(before, after),
  )
  proved require kept_spoken_positions

  kept_allies_together = tx.keeps_rule(
    "a donor and their spokesperson keep the same position",
    gifts_stay_with_allies(before, after),
  )
  proved require kept_allies_together
}

fn only_owners_change_position(before: State, after: State, user_id: Str) -> Bool {
  after.entries.all_changes(before.entries, (_, old_entry, new_entry) => {
    (some(was), some(entry)) = (old_entry, new_entry) else return true
    was.position == entry.position or was.resident_id is none or was.resident_id == user_id
  })
}

fn speakers_keep_their_position(before: State, after: State) -> Bool {
  after.entries.all_changes(before.entries, (ticket, old_entry, new_entry) => {
    (some(was), some(entry)) = (old_entry, new_entry) else return true
    was.position == entry.position or not after.speeches.has(entry.given_to else ticket)
  })
}

// `gifts_go_to_allies` only tests a gift as it's made.
fn gifts_stay_with_allies(before: State, after: State) -> Bool {
  after.entries.all_changes(before.entries, (ticket, old_entry, new_entry) => {
    (some(was), some(entry)) = (old_entry, new_entry) else return true
    if was.position == entry.position { return true }
    has_spokesperson = entry.given_to is some(to) and after.entries.has(to)
    not has_spokesperson and after.entries.count_by(it => it.given_to, ticket) == 0
  })
}

// This is the harm that those two rules prevent: minutes that would be spoken for another position
// than their donor's.
pub spec fn no_gift_crosses_sides(before: State, after: State) -> Bool {
  every ticket: Int {
    is_given_across(before, ticket) or not is_given_across(after, ticket)
  }
}

spec fn is_given_across(db: State, ticket: Int) -> Bool {
  db.entries.row(ticket) is some(donor)
    and donor.given_to is some(to)
    and db.entries.row(to) is some(holder)
    and holder.position != donor.position
}

// Whenever anyone's position changes, everyone keeps their ticket, and has been carried over as
// many times as before.
pub spec fn positions_change_no_wait(before: State, after: State) -> Bool {
  every changer: Int {
    every ticket: Int {
      if before.entries.row(changer) is some(was)
          and after.entries.row(changer) is some(entry)
          and was.position != entry.position {
        hearings_waited(before, ticket) == hearings_waited(after, ticket)
      }
    }
  }
}

spec fn hearings_waited(db: State, ticket: Int) -> Int? {
  entry = try db.entries.row(ticket)
  (try db.matters.row(entry.matter_id)).hearing - entry.first_hearing
}
