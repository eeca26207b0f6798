// Getting on a matter's list, changing position there, and getting off it again.
import calls
import server/backend { Staff, Tx, User }
import server/private_rows { Private }
import ../share/positions { Position }
import ./access
import ./gifts
import ./hearings
import ./incidents
import ./lineup { Standing }
import ./names
import ./roles { Role }
import ./rows { Address, Entry, UserName }
import ./state { State }

// Whom someone has given their minutes to. There's no name once that person has left the list.
pub data Gift { ticket: Int, name: Text? }

// An entry as its resident and the clerks see it.
pub data Registration {
  key ticket: Int,
  name: Text,
  address: Text,
  position: Position,
  standing: Standing,
  is_carried_over: Bool,
  is_from_desk: Bool,
  is_own: Bool,
  is_spokesperson: Bool,
  donors: List<Text>,
  gift: Gift?,
  may_check_in: Bool,
  may_offer: Bool,
}

export query mine(user: User?, db: State, matter_id: Int) -> Registration? by anyone {
  resident = try user
  describe(db, resident, try access.own_ticket(db, resident, matter_id))
}

export query was_removed(user: User?, db: State, matter_id: Int) -> Bool by anyone {
  user is some(resident) and access.was_removed(db, resident, matter_id)
}

// Returns the ids of the matters that the user has registered on.
export query my_matters(user: User?, db: State) -> List<Int> by anyone {
  resident = user else return []
  db.matters.all().keys().filter(id => access.own_ticket(db, resident, id) is not none)
}

export query everyone(clerk: Staff, db: State, matter_id: Int) -> List<Registration> {
  user = User.of_staff(clerk)
  db.entries
    .all_with_key(it => it.matter, matter_id)
    .keys()
    .map(ticket => describe(db, user, ticket))
}

// Returns their ticket.
export mutation register(
  user: User,
  edit db: State,
  matter_id: Int,
  position: Position,
  address: Address,
) -> Int {
  if access.own_ticket(db, user, matter_id) is not none {
    fail calls.invalid("You've already registered on this matter.")
  }

  if access.was_struck_out(db, user, matter_id) {
    fail calls.invalid(
      "Your registration on this matter was struck out as a duplicate. See a clerk."
    )
  }

  name = db.names.get(user.id) else panic("joining saves a name")
  if namesakes(db, matter_id, name).any(entry => entry.resident_id is none) {
    fail calls.invalid(
      "Someone with your name has registered at the desk. If that wasn't you, see a clerk."
    )
  }

  db.removal_notices.remove((user.id, matter_id))
  add_entry(edit db, matter_id, user.id, name, position, address)
}

// For someone who comes to the desk without an account.
export mutation register_at_desk(
  _: Staff,
  edit db: State,
  matter_id: Int,
  name: UserName,
  position: Position,
  address: Address,
) -> Int {
  names.check_legible(name)
  if not namesakes(db, matter_id, name).is_empty() {
    fail calls.invalid(
      "That name is on the list. If this is someone else, add an initial.",
      field: "name",
    )
  }

  add_entry(edit db, matter_id, none, name, position, address)
}

// A clerk can also do this to someone else, which goes on the record as a removal.
export mutation withdraw(user: User, edit db: State, edit tx: Tx, ticket: Int) {
  entry = access.managed_entry(db, user, ticket)
  gifts.check_unspoken(db, entry.voice(ticket))
  if entry.given_to is not none {
    fail calls.invalid(
      "Those minutes have been given away. Their owner has to take them back first."
    )
  }

  if not access.is_own(user, entry) { incidents.add_removal(edit db, ticket, entry, tx.now) }
  db.erase_entry(ticket)
}

// A place rests on the ticket and the first hearing, so it goes with them to the new position.
export mutation change_position(user: User, edit db: State, ticket: Int, position: Position) {
  // A server that refused every change would keep `State.rules` too.
  claim succeeds == is_fair_change(old db, user, ticket, position)
  claim if succeeds {
    old db.entries.row(ticket) is some(was) and db.entries.row(ticket) == Entry { ..was, position }
  }

  // Nobody else's registration changes, and nor does any hearing or the record.
  claim db.entries.differs_only_at(old db.entries, ticket)
  claim identical(db, State { ..old db, entries: db.entries })

  entry = access.managed_entry(db, user, ticket)
  if not access.may_choose_for(user, entry) {
    fail calls.forbidden("Only that resident can change their position.")
  }

  if position == entry.position { return }
  gifts.check_unspoken(db, entry.voice(ticket))
  hearings.check_not_concluded(access.matter(db, entry.matter_id))
  gifts.check_unpooled(db, ticket, entry)
  db.entries.put(ticket, Entry { ..entry, position })
}

// Puts someone who missed their call back in the running order.
export mutation check_in(user: User, edit db: State, ticket: Int) {
  entry = access.managed_entry(db, user, ticket)
  if not access.may_check_in(db, user, ticket, entry) {
    fail calls.invalid("You've missed your call more than once, so only a clerk can check you in.")
  }

  db.entries.put(ticket, Entry { ..entry, missed_hearing: none })
}

fn namesakes(db: State, matter_id: Int, name: Str) -> List<Entry> {
  name_key = names.key_of(name)
  lineup.entries(db, matter_id).filter_map(((_, entry)) => {
    if names.key_of(entry.name) == name_key { some(copy entry) } else { none }
  })
}

fn add_entry(
  edit db: State,
  matter_id: Int,
  resident_id: Text?,
  name: UserName,
  position: Position,
  address: Address,
) -> Int {
  matter = access.matter(db, matter_id)
  hearings.check_not_concluded(matter)

  db.last_ticket += 1
  ticket = db.last_ticket
  db.addresses.insert(ticket, Private(resident_id else "", address))
  db.entries.insert(ticket, Entry {
    matter_id,
    resident_id,
    name,
    position,
    first_hearing: matter.hearing,
  })

  ticket
}

fn describe(db: State, user: User, ticket: Int) -> Registration {
  entry = access.managed_entry(db, user, ticket)
  matter = access.matter(db, entry.matter_id)
  stored = db.addresses.get(ticket) else panic("every entry has an address")
  Registration {
    ticket,
    name: entry.name,
    address: access.private_row(user, stored) else fail calls.not_found(),
    position: entry.position,
    standing: lineup.standing(db, matter, ticket, entry),
    is_carried_over: entry.is_carried_over(matter),
    is_from_desk: entry.resident_id is none,
    is_own: access.is_own(user, entry),
    is_spokesperson: entry.is_spokesperson,
    donors: lineup.donor_names(db, ticket),
    gift: entry.given_to.map(to => Gift { ticket: to, name: db.entries.get(to)?.name }),
    may_check_in: access.may_check_in(db, user, ticket, entry),
    may_offer: access.may_choose_for(user, entry),
  }
}

spec fn is_fair_change(db: State, user: User, ticket: Int, position: Position) -> Bool {
  entry = db.entries.row(ticket) else return false
  is_theirs_to_change = match entry.resident_id {
    some(id) => id == user.id
    none => user.role >= Role.clerk.rank()
  }

  is_in_time = db.speeches.row(entry.given_to else ticket) is none
    and db.matters.row(entry.matter_id) is some(matter)
    and matter.stage is not :concluded

  is_pooled = db.entries.count_by(it => it.given_to, ticket) > 0
    or (entry.given_to is some(to) and db.entries.row(to) is not none)

  is_theirs_to_change and (position == entry.position or (is_in_time and not is_pooled))
}
