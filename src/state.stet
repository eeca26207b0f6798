// What the server saves, and the rules that it follows. Rows are held in memory, and each change is
// synced to a log on disk before the reply is sent.
import server/members
import server/private_rows { Private }
import server/saved_state
import server/store
import ./roles { Role }
import ./rows {
  Address, ClosedHearing, Entry, EntryIndexes, FinishedRecess, Incident, IncidentIndexes, Matter,
  Speech, SpeechIndexes, UserName,
}
import ./safeguards

pub type State {
  // By user id. Show these to others, and not email addresses.
  pub names: store.Table<Text, UserName> = store.Table(),
  pub matters: store.Table<Int, Matter> = store.Table(),  // numbered from 1
  // By the matter and the hearing's number.
  pub closed_hearings: store.Table<(Int, Int), ClosedHearing> = store.Table(),
  // By the matter, the hearing and a number, which counts that hearing's recesses from 1.
  pub recesses: store.Table<(Int, Int, Int), FinishedRecess> = store.Table(),
  // By the matter and a number, which counts that matter's incidents from 1.
  pub incidents: store.Table<(Int, Int), Incident, store.InMemory, IncidentIndexes> = store.Table(),
  // By the account and the matter, from a clerk's removal until that resident registers again. The
  // row is the ticket that they lost.
  pub removal_notices: store.Table<(Text, Int), Int> = store.Table(),

  // Each registration takes the next ticket, which is its key in the tables below.
  pub last_ticket: Int = 0,
  pub entries: store.Table<Int, Entry, store.InMemory, EntryIndexes> = store.Table(),
  pub addresses: store.Table<Int, Private<Address>> = store.Table(),
  pub speeches: store.Table<Int, Speech, store.InMemory, SpeechIndexes> = store.Table(),
}

pub State is store.Tables

// A home address is only kept while its resident is on the list.
pub fn State.erase_entry(edit self, ticket: Int) {
  @entries.remove(ticket)
  @addresses.remove(ticket)
}

pub const database = saved_state.Database<State>.new()

// Users sign in with an email address that they've shown is theirs. Their session is in a cookie.
pub const store_options: saved_state.Options = saved_state.Options {
  members: members.Options {
    token_transport: :cookie,
    names: :confirmed_emails,
    // So that an admin who leaves can be removed by another.
    top_role: Role.admin.rank(),
  },
}

pub State is saved_state.Stored {
  keeps_members = true
  keeps_jobs = true
  staff_role = Role.clerk.rank()  // The lowest rank for an export that takes `Staff`.

  // This runs after every change, and if a rule is broken, nothing is saved. Each subject's rules
  // are in a file in safeguards/.
  fn rules(before: State, after: State, edit tx: saved_state.Tx) {
    // A new table won't compile until it's listed here, which is the time to give it a rule.
    State {
      names: _,
      matters: _,
      closed_hearings: _,
      recesses: _,
      incidents: _,
      removal_notices: _,
      last_ticket: _,
      entries: _,
      addresses: _,
      speeches: _,
    } = after

    safeguards.enforce_authority(before, after, edit tx)
    safeguards.enforce_list(before, after, edit tx)
    safeguards.enforce_hearings(before, after, edit tx)
    safeguards.enforce_gifts(before, after, edit tx)
    safeguards.enforce_positions(before, after, edit tx)
    safeguards.enforce_speeches(before, after, edit tx)
    safeguards.enforce_recesses(before, after, edit tx)
    safeguards.enforce_turns(before, after, edit tx)
    safeguards.enforce_incidents(before, after, edit tx)

    // These four never run. They prove that the rules above prevent the harm that they're meant to.
    // The `if` excuses the tests that break rules on purpose, as `keeps_rule` does by itself, and
    // package.stet forbids the server to skip a proof. Keep at least one `proved require` here,
    // since the subjects' own only pass on to each mutation through a function that has one.
    if not tx.skips_proof {
      proved require safeguards.positions_change_no_wait(before, after)
      proved require safeguards.speeches_add_up(before, after)
      proved require if safeguards.all_tickets_were_issued(before) {
        safeguards.newcomers_go_last(before, after)
      }

      proved require if safeguards.all_tickets_were_issued(before) {
        safeguards.no_gift_crosses_sides(before, after)
      }
    }
  }

  // This runs after every change too, and a new release runs it on all the rows before it starts.
  fn invariants(before: State, after: State, edit checks: saved_state.Checks) {
    were_issued = safeguards.tickets_were_issued(before, after)
      and (before.entries.size() > 0 or safeguards.stored_tickets_were_issued(after))

    checks.guard_rule("every ticket has been issued", were_issued)
    proved require if safeguards.all_tickets_were_issued(before) and checks.have_passed() {
      safeguards.all_tickets_were_issued(after)
    }
  }
}

pub proof fn new_state_is_valid() { claim safeguards.all_tickets_were_issued(State {}) }
