// Giving minutes to a spokesperson, and taking them back. A donor stays on the list, so their place
// is still there if they change their mind.
import calls
import server/backend { User }
import ./access
import ./hearings
import ./lineup
import ./rows { Entry }
import ./state { State }

// Switching this off stops new gifts, and leaves those that have been made.
export mutation set_spokesperson(user: User, edit db: State, ticket: Int, is_spokesperson: Bool) {
  entry = access.managed_entry(db, user, ticket)
  check_unspoken(db, entry.voice(ticket))
  if is_spokesperson and not access.may_choose_for(user, entry) {
    fail calls.forbidden("Only that resident can offer to be a spokesperson.")
  }

  db.entries.put(ticket, Entry { ..entry, is_spokesperson })
}

export mutation give(user: User, edit db: State, ticket: Int, spokesperson: Int) {
  // A server that refused every gift would keep `State.rules` too.
  claim succeeds == is_fair_gift(old db, user.id, ticket, spokesperson)
  claim if succeeds { db.entries.row(ticket)?.given_to == spokesperson }

  donor = access.own_entry(db, user, ticket)
  check_unspoken(db, donor.voice(ticket))
  if donor.given_to is not none {
    fail calls.invalid("You've already given your minutes away.")
  }

  if spokesperson == ticket {
    fail calls.invalid("You can't give your minutes to yourself.")
  }

  if lineup.donor_count(db, ticket) > 0 {
    fail calls.invalid("Others have given you their minutes, so you can't give yours away.")
  }

  check_can_receive(db, spokesperson, donor)
  db.entries.put(ticket, Entry { ..donor, given_to: spokesperson })
}

// Naming the spokesperson stops a screen that's behind from undoing a later gift to someone else.
export mutation take_back(user: User, edit db: State, ticket: Int, spokesperson: Int) {
  // Until they're spoken, nothing stops a resident from getting their minutes back.
  claim succeeds
    == (old db.entries.row(ticket) is some(entry)
      and entry.resident_id == user.id
      and entry.given_to == spokesperson
      and old db.speeches.row(ticket) is none
      and old db.speeches.row(spokesperson) is none)

  claim if succeeds {
    db.entries.row(ticket) is some(entry) and entry.given_to is none
  }

  donor = access.own_entry(db, user, ticket)
  check_unspoken(db, ticket)
  if donor.given_to != spokesperson { fail calls.invalid("They don't have your minutes.") }
  check_unspoken(db, spokesperson)
  db.entries.put(ticket, Entry { ..donor, given_to: none })
}

pub fn check_unspoken(db: State, ticket: Int) {
  speech = db.speeches.get(ticket) else return
  if speech.ended is none {
    fail calls.invalid("Those minutes are being spoken right now.")
  }

  fail calls.invalid("Those minutes have already been used.")
}

// A gift holds both people to their position, since minutes only go to an ally, and only their
// donor can take them back. It stops doing so if the spokesperson leaves the list.
pub fn check_unpooled(db: State, ticket: Int, entry: Entry) {
  if entry.given_to is some(to) and db.entries.get(to) is some(holder) {
    fail calls.invalid("You've given your minutes to {holder.name}. Take them back first.")
  }

  if lineup.donor_count(db, ticket) > 0 {
    fail calls.invalid(
      "Others gave their minutes for this position. They have to take them back first."
    )
  }
}

fn check_can_receive(db: State, ticket: Int, donor: Entry) {
  matter = access.matter(db, donor.matter_id)
  hearings.check_not_concluded(matter)

  receiver = db.entries.get(ticket) else fail calls.invalid("That person has left the list.")
  if receiver.matter_id != donor.matter_id or receiver.position != donor.position {
    fail calls.invalid("Choose someone who shares your position on this matter.")
  }

  if db.speeches.has(ticket) {
    fail calls.invalid("{receiver.name} has already been called.")
  }

  if not receiver.is_spokesperson or receiver.given_to is not none {
    fail calls.invalid("{receiver.name} isn't taking other people's minutes.")
  }

  if lineup.donor_count(db, ticket) >= matter.details.max_donors {
    fail calls.invalid("{receiver.name} already has as many donors as are allowed.")
  }
}

spec fn is_fair_gift(db: State, user_id: Str, from: Int, to: Int) -> Bool {
  (some(donor), some(receiver)) = (db.entries.row(from), db.entries.row(to)) else return false
  matter = db.matters.row(donor.matter_id) else return false
  are_allies =
    from != to and donor.matter_id == receiver.matter_id and donor.position == receiver.position
  both_hold_minutes = donor.given_to is none
    and receiver.given_to is none
    and db.speeches.row(from) is none
    and db.speeches.row(to) is none

  donor.resident_id == user_id
    and are_allies
    and both_hold_minutes
    and receiver.is_spokesperson
    and matter.stage is not :concluded
    and db.entries.count_by(it => it.given_to, from) == 0
    and db.entries.count_by(it => it.given_to, to) < matter.details.max_donors
}
