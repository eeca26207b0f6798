// Who may see and do what. Queries and mutations get their rows from these functions, and don't
// test the user themselves. An export that's only for clerks says so by taking `Staff`.
import calls
import server/backend { User }
import server/private_rows { Private }
import ./roles { Role }
import ./rows { Entry, Matter }
import ./state { State }

pub fn is_clerk(user: User) -> Bool { user.role >= Role.clerk.rank() }

// Every matter is public.
pub fn matter(db: State, id: Int) -> Matter {
  db.matters.get(id) else fail calls.not_found("There's no such matter.")
}

pub fn own_ticket(db: State, user: User, matter_id: Int) -> Int? {
  db.entries.find(it => it.resident, (user.id, matter_id))?.0
}

pub fn was_struck_out(db: State, user: User, matter_id: Int) -> Bool {
  db.incidents.count_by(it => it.struck, (user.id, matter_id)) > 0
}

// Whether a clerk has removed them from this list since they last registered.
pub fn was_removed(db: State, user: User, matter_id: Int) -> Bool {
  db.removal_notices.has((user.id, matter_id))
}

pub fn is_own(user: User, entry: Entry) -> Bool { entry.resident_id == user.id }

fn listed_entry(db: State, ticket: Int) -> Entry {
  db.entries.get(ticket) else fail calls.not_found("That registration has been withdrawn.")
}

// Returns the entry if it's the user's own, or if they're a clerk.
pub fn managed_entry(db: State, user: User, ticket: Int) -> Entry {
  entry = listed_entry(db, ticket)
  if not is_own(user, entry) and not is_clerk(user) {
    fail calls.forbidden("That isn't your registration.")
  }

  entry
}

// Returns the entry only if it's the user's own. Being a clerk doesn't help.
pub fn own_entry(db: State, user: User, ticket: Int) -> Entry {
  entry = listed_entry(db, ticket)
  if not is_own(user, entry) {
    fail calls.forbidden(
      "Only the resident whose minutes they are can give them or take them back."
    )
  }

  entry
}

// Given an entry that the user manages, says whether they can put it back in the running order.
pub fn may_check_in(db: State, user: User, ticket: Int, entry: Entry) -> Bool {
  current = matter(db, entry.matter_id)
  is_clerk(user)
    or not entry.is_passed_over(current)
    or db.incidents.count_by(it => it.missed, (ticket, current.hearing)) < 2
}

// Given an entry that the user manages, says whether they can change its position or make it a
// spokesperson. Those are the resident's own choices, which a clerk only makes for a card.
pub fn may_choose_for(user: User, entry: Entry) -> Bool {
  entry.resident_id is none or is_own(user, entry)
}

// Returns none unless the row is the user's own, or they're a clerk.
pub fn private_row<T>(user: User, stored: Private<T>) -> read T? {
  from stored

  claim if result is not none { stored.owner == user.id or user.role >= Role.clerk.rank() }

  if stored.owner != user.id and not is_clerk(user) { return none }
  stored.read(private_rows.read_as(stored.owner))
}
