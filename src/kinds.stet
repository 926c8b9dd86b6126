// The kinds of bottle, which the laboratory keeps a list of.
import calls { Edit }
import fields
import text_search
import server/backend { Staff, Tx }
import ./access
import ./catalog
import ./history { Parts, ShownEntry }
import ./records { Kind, Limits, Name }
import ./state { State }
import ./twins

pub data KindDetails { name: Name, is_retired: Bool = false }
pub data ListedKind { key id: Text, details: KindDetails }

pub ListedKind is fields.Fields

pub data ShownLimit { key kind: Text, max_age_hours: Int }

// Gives a test's limits under the kinds' present names, in the order of those.
pub fn shown_limits(db: State, limits: Limits) -> List<ShownLimit> {
  var shown = limits.map((id, hours) => ShownLimit { kind: db.kind(id).name, max_age_hours: hours })
  shown.sort_by(it => (text_search.fold(it.kind), copy it.kind))
  shown
}

fn details_of(kind: Kind) -> KindDetails {
  KindDetails { name: kind.name, is_retired: kind.is_retired }
}

KindDetails is catalog.Details {
  fn parts(self) -> Parts {
    KindDetails { name, is_retired } = self
    [("name", "“{name}”"), ("status", if is_retired { "retired" } else { "in use" })]
  }

  fn save(self, edit db: State, id: Str) {
    KindDetails { name, is_retired } = self
    twins.check_is_free(db, :kind, id, name)
    db.kinds.put(id, Kind { name, is_retired })
  }
}

export query list(_: Staff, db: State) -> List<ListedKind> {
  db.kind_ids().map(id => ListedKind { id, details: details_of(db.kind(id)) })
}

export query changes(_: Staff, db: State, id: Text) -> List<ShownEntry> {
  _ = access.kind(db, id)
  history.of(db, id)
}

export mutation add(_: Staff, edit db: State, edit tx: Tx, details: KindDetails) -> Text {
  catalog.add(edit db, edit tx, details)
}

export mutation update(
  _: Staff,
  edit db: State,
  edit tx: Tx,
  id: Text,
  change: Edit<KindDetails>,
) -> KindDetails {
  catalog.update(edit db, edit tx, id, details_of(access.kind(db, id)), change)
}
