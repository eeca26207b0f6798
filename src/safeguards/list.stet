// Who gets on a list, in which place, and what is kept about them.
part of safeguards

pub fn enforce_list(before: State, after: State, edit tx: Tx) {
  are_legible = new_names_are_legible(before, after)
  tx.guard_rule("no new name is blank or disguised", are_legible)

  kept_places = tx.keeps_rule("nobody's place is forged", places_are_genuine(before, after))
  proved require kept_places

  kept_one_entry_each =
    tx.keeps_rule("a resident is on a list only once", residents_register_once(before, after))
  proved require kept_one_entry_each

  kept_desk_names = tx.keeps_rule(
    "a card from the desk shares its name with nobody on its list",
    desk_names_are_unique(before, after),
  )
  proved require kept_desk_names

  kept_concluded_shut = tx.keeps_rule(
    "a concluded matter takes no registration, gift or change of position",
    concluded_lists_are_shut(before, after),
  )
  proved require kept_concluded_shut

  kept_tickets = tx.keeps_rule("tickets count up", tickets_count_up(before, after))
  proved require kept_tickets

  kept_addresses = tx.keeps_rule(
    "an address is kept for its entry's resident, and only while they're listed",
    addresses_follow_entries(before, after),
  )
  proved require kept_addresses
}

// An account's entry takes the account's name, which may have been saved before this rule.
fn new_names_are_legible(before: State, after: State) -> Bool {
  after.names.all_new_values(before.names, name => copy name, name => names.is_legible(name))
    and after.entries.all_changes(before.entries, (_, old_entry, new_entry) => {
      (none, some(entry)) = (old_entry, new_entry) else return true
      entry.resident_id is not none or names.is_legible(entry.name)
    })
}

// A new entry is for the current hearing. Nothing that decides its place is ever edited, and nor is
// its name, which the record shows. A change of position edits nothing else.
fn places_are_genuine(before: State, after: State) -> Bool {
  after.entries.all_changes(before.entries, (_, old_entry, new_entry) => {
    entry = new_entry else return true
    was = old_entry else return before.matters.get(entry.matter_id)?.hearing == entry.first_hearing
    was.matter_id == entry.matter_id
      and was.resident_id == entry.resident_id
      and was.name == entry.name
      and was.first_hearing == entry.first_hearing
      and (was.position == entry.position or entry == Entry { ..was, position: entry.position })
  })
}

fn residents_register_once(before: State, after: State) -> Bool {
  after.entries.all_changes(before.entries, (_, old_entry, new_entry) => {
    (none, some(entry)) = (old_entry, new_entry) else return true
    id = entry.resident_id else return true
    after.entries.count_by(it => it.resident, (id, entry.matter_id)) == 1
  })
}

// Two accounts may share a name, or else anyone could keep an opponent off a list by taking theirs.
fn desk_names_are_unique(before: State, after: State) -> Bool {
  after.entries.all_changes(before.entries, (_, old_entry, new_entry) => {
    (none, some(entry)) = (old_entry, new_entry) else return true
    name_key = names.key_of(entry.name)
    lineup.entries(before, entry.matter_id).all(((_, other)) => {
      (entry.resident_id is not none and other.resident_id is not none)
        or names.key_of(other.name) != name_key
    })
  })
}

fn concluded_lists_are_shut(before: State, after: State) -> Bool {
  after.entries.all_changes(before.entries, (_, old_entry, new_entry) => {
    entry = new_entry else return true
    if before.matters.get(entry.matter_id)?.stage is not some(:concluded) { return true }
    old_entry is some(was)
      and entry.position == was.position
      and (entry.given_to is none or entry.given_to == was.given_to)
  })
}

fn tickets_count_up(before: State, after: State) -> Bool {
  before.last_ticket <= after.last_ticket
    and after.entries.all_changes(before.entries, (ticket, old_entry, _) => {
      old_entry is not none or before.last_ticket < ticket
    })
}

// This is the harm that tickets prevent. A newcomer goes behind everyone on the list, and doesn't
// inherit the gifts that were made to someone who left.
pub spec fn newcomers_go_last(before: State, after: State) -> Bool {
  every newcomer: Int {
    every ticket: Int {
      if before.entries.row(newcomer) is none
          and after.entries.row(newcomer) is not none
          and before.entries.row(ticket) is some(entry) {
        ticket < newcomer and entry.given_to != newcomer
      }
    }
  }
}

// An address comes and goes with its entry. Its owner, who may read it, is that entry's resident.
fn addresses_follow_entries(before: State, after: State) -> Bool {
  after.entries.all_changes(before.entries, (ticket, old_entry, new_entry) => {
    (old_entry is none) == (new_entry is none) or address_matches(after, ticket)
  })
    and after.addresses.all_changes(
      before.addresses,
      (ticket, _, _) => address_matches(after, ticket),
    )
}

fn address_matches(db: State, ticket: Int) -> Bool {
  entry = db.entries.get(ticket) else return not db.addresses.has(ticket)
  db.addresses.get(ticket) is some(address) and address.owner == (entry.resident_id else "")
}

// ## For `State.invariants`

pub fn tickets_were_issued(before: State, after: State) -> Bool {
  after.entries.all_changes(before.entries, (ticket, _, new_entry) => {
    entry = new_entry else return true
    ticket <= after.last_ticket and (entry.given_to else ticket) <= after.last_ticket
  })
}

// A start is a change from no rows at all, and this walk lets the proof see each of them.
pub fn stored_tickets_were_issued(db: State) -> Bool {
  claim if result { all_tickets_were_issued(db) }

  db.entries.all().to_list().all(((ticket, entry)) => {
    ticket <= db.last_ticket and (entry.given_to else ticket) <= db.last_ticket
  })
}

// This says the same of every row, and not just of those that a change touches.
pub spec fn all_tickets_were_issued(db: State) -> Bool {
  every ticket: Int {
    if db.entries.row(ticket) is some(entry) {
      ticket <= db.last_ticket and (entry.given_to else ticket) <= db.last_ticket
    }
  }
}
