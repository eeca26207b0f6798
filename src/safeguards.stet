// The rules that `State.rules` puts every change through, in a file for each subject. A file names
// its rules at the top, and then gives their conditions in that order. Each compares the data
// before a change with the data after. The tests beside it break them, in the same order.
//
// `guard_rule` and `keeps_rule` both refuse to save a change that breaks the rule. With the
// `proved require` after a `keeps_rule`, `stet prove` also shows that no mutation can break it.
// A `spec fn` says what harm the rules prevent, and `State.rules` has that proved too.
part safeguards/authority
part safeguards/list
part safeguards/hearings
part safeguards/gifts
part safeguards/positions
part safeguards/speeches
part safeguards/recesses
part safeguards/turns
part safeguards/incidents

import server/saved_state { Tx }
import ../share/stages { Recess, Recesses }
import ../share/timers { Timer }
import ./lineup
import ./names
import ./roles { Role }
import ./rows { Entry, FinishedRecess, Incident, Speech, Strike }
import ./state { State }

// ## What several subjects share

fn is_by_clerk(tx: Tx) -> Bool { tx.role >= Role.clerk.rank() }

fn proceedings_are_untouched(before: State, after: State) -> Bool {
  after.matters.all_changes(before.matters, (_, _, _) => false)
    and after.closed_hearings.all_changes(before.closed_hearings, (_, _, _) => false)
    and after.recesses.all_changes(before.recesses, (_, _, _) => false)
    and after.speeches.all_changes(before.speeches, (_, _, _) => false)
}

// Whether the hearing's clock is running, and hasn't run out.
fn has_time_left(db: State, matter_id: Int, now: Moment) -> Bool {
  matter = db.matters.get(matter_id) else return false
  matter.stage is :in_session(plan)
    and matter.recesses.current is none
    and now < plan.ends() + matter.recesses.length
}

// Returns the incident that this change adds to a matter, if it adds one.
fn new_incident(before: State, after: State, matter_id: Int) -> Incident? {
  key = (matter_id, before.incidents.count_under(matter_id) + 1)
  if before.incidents.has(key) { none } else { after.incidents.get(key) }
}
