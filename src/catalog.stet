// Adding and editing a sampling point or a kind of bottle. Their exports stay in points.stet and
// kinds.stet, since an export's address comes from its file. A test has rules that these don't, so
// methods.stet does this for itself.
import calls { Edit }
import server/backend { Tx }
import ./history { Parts }
import ./state { State }

// What a chemist enters for one row.
pub trait Details {
  parts(self) -> Parts
  save(self, edit db: State, id: Str) fails calls.CallError
}

pub fn add<D: Details>(edit db: State, edit tx: Tx, details: D) -> Text {
  id = tx.new_id()
  details.save(edit db, id)
  history.add(edit db, edit tx, id, history.describe_new(details.parts()))
  id
}

pub fn update<D: Details + Owned + Copy + Equal>(
  edit db: State,
  edit tx: Tx,
  id: Str,
  was: D,
  change: Edit<D>,
) -> D {
  details = change.over(was)
  if details == was { return details }
  details.save(edit db, id)
  history.add(edit db, edit tx, id, history.describe_changes(was.parts(), details.parts()))
  details
}
