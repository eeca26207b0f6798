// Who may change which rows, and which rows nobody may change.
part of safeguards

pub fn enforce_authority(before: State, after: State, edit tx: Tx) {
  only_own_name =
    after.names.all_changes(before.names, (member_id, _, _) => member_id == tx.user_id)
  tx.guard_rule("only a clerk can set someone else's name", only_own_name or is_by_clerk(tx))

  only_own_address = after.addresses.all_old_rows(before.addresses, row => row.owner == tx.user_id)
  tx.guard_rule(
    "only a clerk can erase someone else's address",
    only_own_address or is_by_clerk(tx),
  )

  kept_clerks = tx.keeps_rule(
    "only a clerk runs a hearing",
    is_by_clerk(tx) or proceedings_are_untouched(before, after),
  )
  proved require kept_clerks

  kept_record = tx.keeps_rule("the record never changes", record_is_final(before, after))
  proved require kept_record

  kept_owners = tx.keeps_rule(
    "residents only change their own entries",
    is_by_clerk(tx) or only_own_entries_change(before, after, tx.user_id),
  )
  proved require kept_owners
}

fn record_is_final(before: State, after: State) -> Bool {
  after.closed_hearings.all_old_rows(before.closed_hearings, _ => false)
    and after.recesses.all_old_rows(before.recesses, _ => false)
    and after.incidents.all_old_rows(before.incidents, _ => false)
    and after.speeches.all_old_rows(before.speeches, speech => speech.ended is none)
}

fn only_own_entries_change(before: State, after: State, user_id: Str) -> Bool {
  after.entries.all_old_rows(before.entries, entry => entry.resident_id == user_id)
    and after.entries.all_new_values(
      before.entries,
      entry => entry.resident_id,
      id => id == user_id,
    )
}
