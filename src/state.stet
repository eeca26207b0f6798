// What the server saves, and the rules that it follows. Rows are held in memory, and each change is
// synced to a log on disk before the reply is sent.
import server/members
import server/saved_state
import server/store
import ./roles { Role }
import ./rows { ClosedHearing, Matter, UserName }

pub type State {
  // By user id. Show these to others, and not email addresses.
  pub names: store.Table<Text, UserName> = store.Table(),
  pub matters: store.Table<Int, Matter> = store.Table(),  // numbered from 1
  // By the matter and the hearing's number.
  pub closed_hearings: store.Table<(Int, Int), ClosedHearing> = store.Table(),
}

pub State is store.Tables

pub const database = saved_state.Database<State>.new()

// Users sign in with an email address that they've shown is theirs. Their session is in a cookie.
pub const store_options: saved_state.Options = saved_state.Options {
  members: members.Options {
    token_transport: :cookie,
    names: :confirmed_emails,
    // So that an admin who leaves can be removed by another. Any admin can then demote or disable
    // the rest, so say that in your README.
    top_role: Role.admin.rank(),
  },
}

pub State is saved_state.Stored {
  keeps_members = true
  keeps_jobs = true
  staff_role = Role.clerk.rank()  // The lowest rank for an export that takes `Staff`.

  // This runs after every change, whichever mutation, job or sign-up made it. If a rule is broken,
  // nothing is saved. To add a rule, copy one of these, and test it in state.tests.
  fn rules(before: State, after: State, edit tx: saved_state.Tx) {
    // A new table won't compile until it's listed here. Give it a rule, or write `name: _`.
    State { names, matters, closed_hearings } = after
    is_clerk = tx.role >= Role.clerk.rank()

    only_own_name = names.all_changes(before.names, (member_id, _, _) => member_id == tx.user_id)
    tx.guard_rule("only a clerk can set someone else's name", only_own_name or is_clerk)

    clerks_only = is_clerk
      or (matters.all_changes(before.matters, (_, _, _) => false)
        and closed_hearings.all_changes(before.closed_hearings, (_, _, _) => false))
    kept_clerks_only = tx.keeps_rule("only a clerk runs a hearing", clerks_only)
    proved require kept_clerks_only

    record_is_final = closed_hearings.all_old_rows(before.closed_hearings, _ => false)
    kept_record = tx.keeps_rule("the record never changes", record_is_final)
    proved require kept_record
  }
}
