// The kinds of bottle, which the laboratory keeps a list of.
import calls { Edit }
import fields
import text_search
import server/backend { Staff, Tx }
import ./access
import ./history { Parts, ShownEntry }
import ./records { Kind, Limits, Name }
import ./state { State }
import ./twins

pub data KindDetails { name: Name, is_retired: Bool = false }
pub data ListedKind { key id: Text, details: KindDetails }

pub ListedKind is fields.Fields

pub data ShownLimit { key kind: Text, max_age_hours: Int }

// Gives a test's limits under the kinds' present names, in the order of those.
pub fn shown_limits(db: State, limits: Limits) -> List<ShownLimit> {
  var shown = limits.map((id, hours) => ShownLimit { kind: db.kind(id).name, max_age_hours: hours })
  shown.sort_by(it => (text_search.fold(it.kind), copy it.kind))
  shown
}

fn details_of(kind: Kind) -> KindDetails {
  KindDetails { name: kind.name, is_retired: kind.is_retired }
}

fn parts_of(details: KindDetails) -> Parts {
  KindDetails { name, is_retired } = details
  [("name", "“{name}”"), ("status", if is_retired { "retired" } else { "in use" })]
}

export query list(_: Staff, db: State) -> List<ListedKind> {
  db.kind_ids().map(id => ListedKind { id, details: details_of(db.kind(id)) })
}

export query changes(_: Staff, db: State, id: Text) -> List<ShownEntry> {
  _ = access.kind(db, id)
  history.of(db, id)
}

export mutation add(_: Staff, edit db: State, edit tx: Tx, details: KindDetails) -> Text {
  id = tx.new_id()
  save(edit db, id, details)
  history.add(edit db, edit tx, id, history.describe_new(parts_of(details)))
  id
}

export mutation update(
  _: Staff,
  edit db: State,
  edit tx: Tx,
  id: Text,
  change: Edit<KindDetails>,
) -> KindDetails {
  was = details_of(access.kind(db, id))
  details = change.over(was)
  if details == was { return details }
  save(edit db, id, details)
  history.add(edit db, edit tx, id, history.describe_changes(parts_of(was), parts_of(details)))
  details
}

fn save(edit db: State, id: Str, details: KindDetails) {
  KindDetails { name, is_retired } = details
  twins.check_is_free(db, :kind, id, name)
  db.kinds.put(id, Kind { name, is_retired })
}
