// Refuses a label or a name that another row of its sort has. rules.stet has its own test of this.
import calls
import ./names
import ./state { Sort, State }

table refusal(sort: Sort) -> Str {
  :bottle => "Another bottle has that label."
  :point  => "There's already a sampling point with that name."
  :method => "There's already a test with that name."
  :kind   => "There's already a kind of bottle with that name."
}

// A row may keep what it's called, even if it has a twin.
pub fn check_is_free(db: State, sort: Sort, id: Str, name: Str) {
  claim succeeds == (db.name_in(sort, id) == name or db.is_free(sort, id, name))

  if present_name(db, sort, id) == name { return }
  if has_twin(db, sort, id, name) {
    fail calls.invalid(refusal(sort), field: if sort is :bottle { "label" } else { "name" })
  }
}

fn present_name(db: State, sort: Sort, id: Str) -> Text? {
  match sort {
    :bottle => db.bottles.get(id)?.label
    :point => db.points.get(id)?.name
    :method => db.methods.get(id)?.name
    :kind => db.find_kind(id)?.name
  }
}

// The loops are written out since the prover can't follow `any` over a table's walk, and looking
// each row up by its key is slower.
fn has_twin(db: State, sort: Sort, id: Str, name: Str) -> Bool {
  claim result == not db.is_free(sort, id, name)

  key = names.key_of(name)
  match sort {
    :bottle => db.bottles.all_with_key(it => it.label, key).keys().any(other => other != id)
    :point => {
      for row in db.points.all() {
        if row.key() != id and names.key_of(row.value().name) == key { return true }
      }

      false
    }
    :method => {
      for row in db.methods.all() {
        if row.key() != id and names.key_of(row.value().name) == key { return true }
      }

      false
    }
    :kind => db.kind_ids().any(other => other != id and names.key_of(db.kind(other).name) == key)
  }
}
