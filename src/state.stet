// What the server saves. Rows are held in memory, and each change is synced to a log on disk before
// the reply is sent.
import server/members
import server/saved_state
import server/store
import ./records { Method, Point, UserName }
import ./roles { Role }

// Each table is keyed by an id.
pub type State {
  pub names: store.Table<Text, UserName> = store.Table(),
  pub points: store.Table<Text, Point> = store.Table(),
  pub methods: store.Table<Text, Method> = store.Table(),
}

pub State is store.Tables

pub const database = saved_state.Database<State>.new()

// Users sign in with an email address that they've shown is theirs. Their session is in a cookie.
pub const store_options: saved_state.Options = saved_state.Options {
  members: members.Options {
    token_transport: :cookie,
    names: :confirmed_emails,
    top_role: Role.manager.rank(),  // This lets one manager remove another who has left.
  },
}

pub State is saved_state.Stored {
  keeps_members = true
  keeps_jobs = true
  staff_role = Role.chemist.rank()

  // This runs after every change, whichever mutation made it. If a rule is broken, nothing is
  // saved.
  fn rules(before: State, after: State, edit tx: saved_state.Tx) {
    State { names, points, methods } = after
    is_lab = roles.is_in_lab(tx.role)

    only_own_name = names.all_changes(before.names, (member_id, _, _) => member_id == tx.user_id)
    tx.guard_rule("only the laboratory can set someone else's name", only_own_name or is_lab)

    lab_keeps_lists = points.all_changes(
      before.points,
      (_, _, point) => is_lab and point is not none,
    ) and methods.all_changes(before.methods, (_, _, method) => is_lab and method is not none)
    tx.guard_rule("only the laboratory changes its lists, and nothing is removed", lab_keeps_lists)
  }
}
