// The kinds of bottle, which the laboratory keeps a list of.
import calls { Edit }
import fields
import text_search
import server/backend { Staff, Tx }
import ./access
import ./history { Parts, ShownEntry }
import ./names
import ./records { Kind, Limits, Name }
import ./state { State }

pub data KindDetails { name: Name, is_retired: Bool = false }
pub data ListedKind { key id: Text, details: KindDetails }

pub ListedKind is fields.Fields

pub data ShownLimit { key kind: Text, max_age_hours: Int }

// Gives a test's limits under the kinds' present names, in the order of those.
pub fn shown_limits(db: State, limits: Limits) -> List<ShownLimit> {
  var shown = limits.map((id, hours) => ShownLimit { kind: db.kind(id).name, max_age_hours: hours })
  shown.sort_by(it => (text_search.fold(it.kind), copy it.kind))
  shown
}

fn details_of(kind: Kind) -> KindDetails {
  KindDetails { name: kind.name, is_retired: kind.is_retired }
}

fn parts_of(details: KindDetails) -> Parts {
  KindDetails { name, is_retired } = details
  [("name", "“{name}”"), ("status", if is_retired { "retired" } else { "in use" })]
}

export query list(_: Staff, db: State) -> List<ListedKind> {
  db.kind_ids().map(id => ListedKind { id, details: details_of(db.kind(id)) })
}

export query changes(_: Staff, db: State, id: Text) -> List<ShownEntry> {
  _ = access.kind(db, id)
  history.of(db, id)
}

export mutation add(_: Staff, edit db: State, edit tx: Tx, details: KindDetails) -> Text {
  id = tx.new_id()
  save(edit db, id, details)
  history.add(edit db, edit tx, id, history.describe_new(parts_of(details)))
  id
}

export mutation update(
  _: Staff,
  edit db: State,
  edit tx: Tx,
  id: Text,
  change: Edit<KindDetails>,
) -> KindDetails {
  was = details_of(access.kind(db, id))
  details = change.over(was)
  if details == was { return details }
  save(edit db, id, details)
  history.add(edit db, edit tx, id, history.describe_changes(parts_of(was), parts_of(details)))
  details
}

fn save(edit db: State, id: Str, details: KindDetails) {
  KindDetails { name, is_retired } = details
  check_name_is_free(db, id, name)
  db.kinds.put(id, Kind { name, is_retired })
}

// A kind may keep its name, even if it has a twin.
fn check_name_is_free(db: State, id: Str, name: Str) {
  claim succeeds
    == (db.find_kind(id)?.name == name or every other_id: Text {
      if other_id != id and db.find_kind(other_id) is some(other) {
        names.key_of(other.name) != names.key_of(name)
      }
    })

  if db.find_kind(id)?.name == name { return }
  for other_id in db.kind_ids() {
    if other_id != id and names.key_of(db.kind(other_id).name) == names.key_of(name) {
      fail calls.invalid("There's already a kind of bottle with that name.", field: "name")
    }
  }
}
