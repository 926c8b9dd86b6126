// What the server saves. Rows are held in memory, and each change is synced to a log on disk before
// the reply is sent.
import server/members
import server/saved_state
import server/store
import ./names
import ./records { Bottle, Entry, Method, Point, UserName }
import ./roles { Role }

pub data BottleIndexes {
  label: store.Index<Text>,
  kept: store.Index<Moment>,
  discarded: store.Index<Moment>,
}

pub BottleIndexes is store.Indexes<Text, Bottle> {
  fn add_keys(edit self, _id: Text, bottle: Bottle) {
    @label.add_unique(names.key_of(bottle.label))
    if bottle.is_discarded {
      @discarded.add(bottle.collected_at)
    } else {
      @kept.add(bottle.collected_at)
    }
  }
}

// Each table is keyed by an id. The history's key begins with that of its bottle or request.
pub type State {
  pub names: store.Table<Text, UserName> = store.Table(),
  pub points: store.Table<Text, Point> = store.Table(),
  pub methods: store.Table<Text, Method> = store.Table(),
  pub bottles: store.Table<Text, Bottle, store.InMemory, BottleIndexes> = store.Table(),
  pub history: store.Table<(Text, Text), Entry> = store.Table(),
}

pub State is store.Tables

// These are for an id that's in a saved row. Nothing is ever removed, so its row is there.
pub fn State.point(self, id: Str) -> Point { @points.get(id) else panic("a point is missing") }

pub const database = saved_state.Database<State>.new()

// Users sign in with an email address that they've shown is theirs. Their session is in a cookie.
pub const store_options: saved_state.Options = saved_state.Options {
  members: members.Options {
    token_transport: :cookie,
    names: :confirmed_emails,
    top_role: Role.manager.rank(),  // This lets one manager remove another who has left.
  },
}

pub State is saved_state.Stored {
  keeps_members = true
  keeps_jobs = true
  staff_role = Role.chemist.rank()

  // This runs after every change, whichever mutation made it. If a rule is broken, nothing is
  // saved.
  fn rules(before: State, after: State, edit tx: saved_state.Tx) {
    State { names: user_names, points, methods, bottles, history } = after
    is_lab = roles.is_in_lab(tx.role)

    only_own_name =
      user_names.all_changes(before.names, (member_id, _, _) => member_id == tx.user_id)
    tx.guard_rule("only the laboratory can set someone else's name", only_own_name or is_lab)

    lab_keeps_lists = points.all_changes(
      before.points,
      (_, _, point) => is_lab and point is not none,
    ) and methods.all_changes(before.methods, (_, _, method) => is_lab and method is not none)
    tx.guard_rule("only the laboratory changes its lists, and nothing is removed", lab_keeps_lists)

    lab_keeps_bottles =
      bottles.all_changes(before.bottles, (_, _, bottle) => is_lab and bottle is not none)
    tx.guard_rule("only the laboratory changes a bottle, and none is removed", lab_keeps_bottles)

    history_grows = history.all_old_rows(before.history, _ => false)
    tx.guard_rule("history is only added to", history_grows)
  }
}
