// Striking out a registration that repeats another.
import calls
import server/backend { Staff, Tx, User }
import ./access
import ./gifts
import ./incidents
import ./state { State }

// Its minutes go to nobody, and any gifts that it held stay given.
export mutation strike_out(_: Staff, edit db: State, edit tx: Tx, ticket: Int, original: Int) {
  claim succeeds == can_be_struck(old db, ticket, original)
  claim if succeeds {
    db.entries.row(ticket) is none and db.addresses.row(ticket) is none
  }

  claim db.entries.differs_only_at(old db.entries, ticket)

  entry = db.entries.get(ticket) else fail calls.invalid("That person has left the list.")
  gifts.check_unspoken(db, entry.voice(ticket))
  repeated = db.entries.get(original)
    else fail calls.invalid("The registration that it repeats has left the list.")

  if original == ticket or repeated.matter_id != entry.matter_id {
    fail calls.invalid("Choose another registration on this matter.")
  }

  incidents.add_strike(edit db, ticket, entry, original, repeated, tx.now)
  db.erase_entry(ticket)
}

export query was_struck_out(user: User?, db: State, matter_id: Int) -> Bool by anyone {
  user is some(resident) and access.was_struck_out(db, resident, matter_id)
}

spec fn can_be_struck(db: State, ticket: Int, original: Int) -> Bool {
  (some(entry), some(other)) = (db.entries.row(ticket), db.entries.row(original)) else return false
  ticket != original
    and entry.matter_id == other.matter_id
    and db.matters.row(entry.matter_id) is not none
    and db.speeches.row(entry.given_to else ticket) is none
}
