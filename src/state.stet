// What the server saves. Rows are held in memory, and each change is synced to a log on disk before
// the reply is sent.
import server/members
import server/saved_state
import server/store
import ./colleague { Colleague }
import ./roles { Role }

pub type State {
  pub colleagues: store.Table<Text, Colleague> = store.Table(),  // by account id
}

pub State is store.Tables

pub const database = saved_state.Database<State>.new()

// People sign in with an email address that they've shown is theirs. Their session is in a cookie.
pub const store_options: saved_state.Options = saved_state.Options {
  members: members.Options {
    token_transport: :cookie,
    names: :confirmed_emails,
    top_role: Role.registrar.rank(),  // A registrar who leaves can be disabled by her successor.
  },
}

pub State is saved_state.Stored {
  keeps_members = true
  keeps_jobs = true
  staff_role = Role.registrar.rank()

  // This runs after every change. If a rule is broken, nothing is saved.
  fn rules(before: State, after: State, edit tx: saved_state.Tx) {
    State { colleagues } = after
    is_registrar = tx.role >= Role.registrar.rank()

    // The server adds the first registrar to an empty State, before it takes any requests.
    tx.guard_rule(
      "only the registrar changes the staff list",
      is_registrar
        or before.colleagues.size() == 0
        or colleagues.all_changes(before.colleagues, (_, was, now) => was?.profile == now?.profile),
    )
  }
}
