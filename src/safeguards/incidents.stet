// Missed calls, strikes and removals, which go on the record as they happen.
part of safeguards

pub fn enforce_incidents(before: State, after: State, edit tx: Tx) {
  kept_missed_calls_recorded =
    tx.keeps_rule("every missed call is on the record", missed_calls_are_recorded(before, after))
  proved require kept_missed_calls_recorded

  kept_incidents_genuine = tx.keeps_rule(
    "no incident is forged",
    incidents_are_genuine(before, after, is_by_clerk(tx), tx.user_id, tx.now),
  )
  proved require kept_incidents_genuine

  kept_departures_recorded = tx.keeps_rule(
    "nobody leaves a list except by withdrawing, or on the record",
    departures_are_recorded(before, after, tx.user_id),
  )
  proved require kept_departures_recorded

  kept_notices = tx.keeps_rule(
    "a resident whom a clerk removes has a notice, until they register again",
    notices_follow_removals(before, after),
  )
  proved require kept_notices

  kept_struck_off = tx.keeps_rule(
    "an account that's struck out stays off that list",
    struck_accounts_stay_off(before, after),
  )
  proved require kept_struck_off
}

fn missed_calls_are_recorded(before: State, after: State) -> Bool {
  after.entries.all_changes(before.entries, (ticket, old_entry, new_entry) => {
    entry = new_entry else return true
    if entry.missed_hearing is none or entry.missed_hearing == old_entry?.missed_hearing {
      return true
    }

    new_incident(before, after, entry.matter_id)?.ticket == ticket
  })
}

// An incident takes its matter's next number, and says just what happened in this change.
fn incidents_are_genuine(
  before: State,
  after: State,
  is_clerk: Bool,
  user_id: Str,
  now: Moment,
) -> Bool {
  after.incidents.all_changes(before.incidents, ((matter_id, number), _, new_row) => {
    incident = new_row else return false
    entry = before.entries.get(incident.ticket) else return false
    matter = before.matters.get(matter_id) else return false
    open_hearing = if matter.stage is :in_session(_) { some(matter.hearing) } else { none }
    has_happened = match incident.kind {
      :missed_call => entry.missed_hearing != matter.hearing
        and after.entries.get(incident.ticket)?.missed_hearing == matter.hearing
      :struck_out(strike) =>
        not after.entries.has(incident.ticket) and is_true_of(before, after, entry, strike)
      :removed => not after.entries.has(incident.ticket) and entry.resident_id != user_id
    }

    is_clerk
      and has_happened
      and number == before.incidents.count_under(matter_id) + 1
      and entry.matter_id == matter_id
      and incident.name == entry.name
      and incident.position == entry.position
      and incident.hearing == open_hearing
      and incident.at == now
  })
}

fn is_true_of(before: State, after: State, struck: Entry, strike: Strike) -> Bool {
  original = after.entries.get(strike.original) else return false
  holder = if struck.given_to is some(to) { before.entries.get(to) } else { none }
  original.matter_id == struck.matter_id
    and strike.original_name == original.name
    and strike.resident_id == struck.resident_id
    and strike.spokesperson == holder?.name
}

// A card from the desk is nobody's own, so it always leaves on the record.
fn departures_are_recorded(before: State, after: State, user_id: Str) -> Bool {
  after.entries.all_changes(before.entries, (ticket, old_entry, new_entry) => {
    (some(was), none) = (old_entry, new_entry) else return true
    was.resident_id == user_id or new_incident(before, after, was.matter_id)?.ticket == ticket
  })
}

fn notices_follow_removals(before: State, after: State) -> Bool {
  has_each = after.entries.all_changes(before.entries, (ticket, old_entry, new_entry) => {
    match (old_entry, new_entry) {
      (some(was), none) if was.resident_id is some(id) and is_removal(before, after, ticket, was) =>
        after.removal_notices.get((id, was.matter_id)) == ticket
      (none, some(entry)) if entry.resident_id is some(id) =>
        not after.removal_notices.has((id, entry.matter_id))
      else => true
    }
  })

  has_no_other = after.removal_notices.all_changes(before.removal_notices, (key, _, new_notice) => {
    ticket = new_notice else return after.entries.count_by(it => it.resident, key) > 0
    was = before.entries.get(ticket) else return false
    was.resident_id == key.0 and was.matter_id == key.1 and is_removal(before, after, ticket, was)
  })

  has_each and has_no_other
}

fn is_removal(before: State, after: State, ticket: Int, was: Entry) -> Bool {
  new_incident(before, after, was.matter_id) is some(incident)
    and incident.ticket == ticket
    and incident.kind is :removed
}

fn struck_accounts_stay_off(before: State, after: State) -> Bool {
  after.entries.all_changes(before.entries, (_, old_entry, new_entry) => {
    (none, some(entry)) = (old_entry, new_entry) else return true
    id = entry.resident_id else return true
    after.incidents.count_by(it => it.struck, (id, entry.matter_id)) == 0
  })
}
