// Giving minutes, and taking them back. An entry's minutes belong to one ticket at a time, and a
// ticket has at most one speech. So if they can't move to or from a speech that has begun, they're
// used only once. positions.stet keeps a gift with an ally after it's made.
part of safeguards

pub fn enforce_gifts(before: State, after: State, edit tx: Tx) {
  kept_own_minutes = tx.keeps_rule(
    "only their owner gives minutes or takes them back",
    only_owners_move_minutes(before, after, tx.user_id),
  )
  proved require kept_own_minutes

  kept_spoken_minutes =
    tx.keeps_rule("minutes don't move once a speech has begun", spoken_minutes_stay(before, after))
  proved require kept_spoken_minutes

  kept_gifts_to_allies = tx.keeps_rule(
    "minutes go to a spokesperson of the same position",
    gifts_go_to_allies(before, after),
  )
  proved require kept_gifts_to_allies

  kept_donor_limit = tx.keeps_rule(
    "no gift takes a spokesperson over the limit on donors",
    donors_are_limited(before, after),
  )
  proved require kept_donor_limit

  kept_no_chains =
    tx.keeps_rule("minutes aren't passed on", minutes_are_not_passed_on(before, after))
  proved require kept_no_chains

  kept_own_offers = tx.keeps_rule(
    "only a resident makes themselves a spokesperson",
    only_owners_offer(before, after, tx.user_id),
  )
  proved require kept_own_offers
}

// The one exception is a donor who is struck out on the record.
fn only_owners_move_minutes(before: State, after: State, user_id: Str) -> Bool {
  after.entries.all_changes(before.entries, (ticket, old_entry, new_entry) => {
    if old_entry?.given_to == new_entry?.given_to or old_entry?.resident_id == user_id {
      return true
    }

    (some(was), none) = (old_entry, new_entry) else return false
    incident = new_incident(before, after, was.matter_id) else return false
    incident.ticket == ticket and incident.kind is :struck_out(_)
  })
}

fn spoken_minutes_stay(before: State, after: State) -> Bool {
  after.entries.all_changes(before.entries, (ticket, old_entry, new_entry) => {
    was = old_entry else return true
    holder = was.given_to else ticket
    entry = new_entry else return not before.speeches.has(holder)
    new_holder = entry.given_to else ticket
    new_holder == holder or not (before.speeches.has(holder) or after.speeches.has(new_holder))
  })
}

fn gifts_go_to_allies(before: State, after: State) -> Bool {
  after.entries.all_changes(before.entries, (_, old_entry, new_entry) => {
    donor = new_entry else return true
    to = donor.given_to else return true
    if old_entry?.given_to == to { return true }
    after.entries.get(to) is some(receiver)
      and receiver.is_spokesperson
      and receiver.given_to is none
      and receiver.matter_id == donor.matter_id
      and receiver.position == donor.position
  })
}

// Only a new gift is tested, since lowering the limit undoes none.
fn donors_are_limited(before: State, after: State) -> Bool {
  after.entries.all_changes(before.entries, (_, old_entry, new_entry) => {
    donor = new_entry else return true
    to = donor.given_to else return true
    if old_entry?.given_to == to { return true }
    after.matters.get(donor.matter_id) is some(matter)
      and after.entries.count_by(it => it.given_to, to) <= matter.details.max_donors
  })
}

// A chain could also form by a gift to a donor, which `gifts_go_to_allies` rules out.
fn minutes_are_not_passed_on(before: State, after: State) -> Bool {
  after.entries.all_changes(before.entries, (ticket, old_entry, new_entry) => {
    to = new_entry?.given_to else return true
    old_entry?.given_to == to or after.entries.count_by(it => it.given_to, ticket) == 0
  })
}

// One gift stops a spokesperson from giving their own minutes, so nobody is made one unasked. A
// card from the desk can't give its minutes anyway.
fn only_owners_offer(before: State, after: State, user_id: Str) -> Bool {
  after.entries.all_changes(before.entries, (_, old_entry, new_entry) => {
    entry = new_entry else return true
    is_new_offer = entry.is_spokesperson and old_entry?.is_spokesperson != true
    not is_new_offer or entry.resident_id is none or entry.resident_id == user_id
  })
}
