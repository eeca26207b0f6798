// What the tests in safeguards/ share. They break each rule on purpose. The mutations never do, so
// nothing else would notice if a rule were weakened or removed.
import server/private_rows { Private }
import server/saved_state
import ../share/details { Details }
import ../share/positions { Position }
import ../share/stages { Plan }
import ./rows { Address, ClosedHearing, Matter, UserName }

const plan = Plan { starts: Moment.epoch(), place: "City Hall", minutes: 30 }

// These are their tickets.
const ann = 1
const bo = 2
const cy = 3

fn entry(name: UserName, position: Position, first_hearing: Int = 2) -> Entry {
  Entry { matter_id: 1, resident_id: name, name, position, first_hearing, is_spokesperson: true }
}

// The second hearing is open. Ann and Bo are against, and Bo was carried over. Cy is for.
fn second_hearing() -> State {
  var db = State { last_ticket: 3 }
  details = Details { title: "Mill Street" }
  db.matters.put(1, Matter { details, hearing: 2, stage: :in_session(plan) })
  db.entries.put(ann, entry("ann", :oppose))
  db.entries.put(bo, entry("bo", :oppose, first_hearing: 1))
  db.entries.put(cy, entry("cy", :support))
  db.addresses.put(ann, Private<Address>("ann", "1 Elm Street"))
  db
}

fn speech(position: Position, turn: Int = 1, ended: Moment? = none) -> Speech {
  Speech { matter_id: 1, hearing: 2, turn, position, minutes: 3, started: Moment.epoch(), ended }
}

fn after_bo_has_spoken() -> State {
  var db = second_hearing()
  db.speeches.put(bo, speech(:oppose, ended: Moment.epoch()))
  db
}

fn give(edit db: State, ticket: Int, to: Int?) {
  _ = db.entries.update(ticket, donor => { donor.given_to = to })
}

fn register(edit db: State, name: UserName, ticket: Int = 4) {
  db.last_ticket = 4
  db.entries.put(ticket, entry(name, :oppose))
  db.addresses.put(ticket, Private<Address>(name, "4 Elm Street"))
}

fn withdraw(edit db: State, ticket: Int) {
  db.entries.remove(ticket)
  db.addresses.remove(ticket)
}

// Returns the first rule that stops `user_id` from making this edit, or "" if none does.
fn broken_rule(before: State, user_id: Str, make_edit: fn(edit State)) -> Text {
  role = if user_id == "clerk" { Role.clerk } else { Role.resident }
  var after = copy before, tx = saved_state.fake_tx(user_id, Moment.epoch(), role.rank())
  make_edit(edit after)
  saved_state.run_rules(before, after, edit tx)
  broken = tx.broken_rule else return ""
  "{broken.text()}"
}

fn turn_neutral(edit db: State, ticket: Int) {
  _ = db.entries.update(ticket, listed => { listed.position = :neutral })
}

fn close(edit db: State, next_hearing: Int = 3) {
  db.closed_hearings.put((1, 2), ClosedHearing { plan, closed: Moment.epoch() })
  _ = db.matters.update(1, matter => {
    matter.hearing = next_hearing
    matter.stage = :unscheduled
  })
}

fn missed_call(db: State, ticket: Int) -> Incident {
  listed = db.entries.get(ticket) else panic("they're on the list")
  Incident {
    ticket,
    name: listed.name,
    position: listed.position,
    hearing: 2,
    at: Moment.epoch(),
    kind: :missed_call,
  }
}

fn pass_over(edit db: State, ticket: Int, hearing: Int = 2) {
  db.incidents.put((1, db.incidents.size() + 1), missed_call(db, ticket))
  _ = db.entries.update(ticket, missing => { missing.missed_hearing = hearing })
}

// It started five minutes ago.
fn timed(timer: Timer) -> Speech {
  Speech { ..speech(:oppose), started: Moment.epoch() - 5m, timer }
}
