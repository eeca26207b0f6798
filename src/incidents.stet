// Puts missed calls, strikes and removals on the record as they happen. record.stet reads them.
import ./access
import ./rows { Entry, Incident, IncidentKind, Strike }
import ./state { State }

pub fn add_missed_call(edit db: State, ticket: Int, entry: Entry, now: Moment) {
  add(edit db, ticket, entry, :missed_call, now)
}

// `repeated` is the entry under the ticket `original`.
pub fn add_strike(
  edit db: State,
  ticket: Int,
  entry: Entry,
  original: Int,
  repeated: Entry,
  now: Moment,
) {
  strike = Strike {
    resident_id: entry.resident_id,
    original,
    original_name: repeated.name,
    spokesperson: if entry.given_to is some(to) { db.entries.get(to)?.name } else { none },
  }

  add(edit db, ticket, entry, :struck_out(strike), now)
}

// This also leaves the resident a notice, if they have an account.
pub fn add_removal(edit db: State, ticket: Int, entry: Entry, now: Moment) {
  add(edit db, ticket, entry, :removed, now)
  if entry.resident_id is some(id) { db.removal_notices.put((id, entry.matter_id), ticket) }
}

fn add(edit db: State, ticket: Int, entry: Entry, take kind: IncidentKind, now: Moment) {
  number = db.incidents.count_under(entry.matter_id) + 1
  db.incidents.insert((entry.matter_id, number), Incident {
    ticket,
    name: entry.name,
    position: entry.position,
    hearing: access.matter(db, entry.matter_id).open_hearing(),
    at: now,
    kind,
  })
}
