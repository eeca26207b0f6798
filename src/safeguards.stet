// The conditions behind `State.rules`. Each compares the data before a change with the data after.
import ./state { State }

pub fn proceedings_are_untouched(before: State, after: State) -> Bool {
  after.matters.all_changes(before.matters, (_, _, _) => false)
    and after.closed_hearings.all_changes(before.closed_hearings, (_, _, _) => false)
}

pub fn record_is_final(before: State, after: State) -> Bool {
  after.closed_hearings.all_old_rows(before.closed_hearings, _ => false)
}

// ## The list

pub fn only_own_entries_change(before: State, after: State, user_id: Str) -> Bool {
  after.entries.all_old_rows(before.entries, entry => entry.resident_id == user_id)
    and after.entries.all_new_values(
      before.entries,
      entry => entry.resident_id,
      id => id == user_id,
    )
}

// A new entry is for the current hearing, and nothing that decides its place is ever edited.
pub fn places_are_genuine(before: State, after: State) -> Bool {
  after.entries.all_changes(before.entries, (_, old_entry, new_entry) => {
    entry = new_entry else return true
    was = old_entry else return before.matters.get(entry.matter_id)?.hearing == entry.first_hearing
    was.matter_id == entry.matter_id
      and was.resident_id == entry.resident_id
      and was.position == entry.position
      and was.first_hearing == entry.first_hearing
  })
}

pub fn closing_keeps_the_list(before: State, after: State) -> Bool {
  after.entries.all_old_rows(before.entries, entry => {
    after.matters.get(entry.matter_id)?.hearing == before.matters.get(entry.matter_id)?.hearing
  })
}
